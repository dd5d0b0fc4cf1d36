# Notes

## Open questions about the spec
- **Which columns may be published besides age, start and branch?** The spec names no others, and an
  unblurred one, such as an end time, can give a visitor away. So the rest are dropped unless the
  operator names them with `--keep`, and the rules below don't cover what a kept column reveals.
- **May groups go out in the order that they form?** The spec describes a filter, so they do. But
  when the input is in time order, a group's position hints at when its oldest session began, even
  if its band is a day wide. README.md tells the operator to sort the rows before publishing.
- **Does everyone who shares a description go out, or only as many as are needed?** The spec says
  "those records go out together", so everyone in the window does. The blurring is then the least
  that the oldest record needs, and a younger one might have needed less in its own turn.
- **Which is the lesser blur, a wider age or a wider place?** The spec doesn't say. Each step up a
  ladder counts the same. In a tie, the place is kept narrow first, and then the start time.

## Rules that must always hold
1. Nobody is published in a group of fewer different people than were asked for, however many
   sessions one person had.
2. A published age band, time band and place always include the session's true ones.
3. Every record that's read is released once or withheld, and the counts add up.
4. No card number is ever printed, not even in an error message.
5. A group is blurred no further than its oldest record needs, and a readable record is withheld only
   if nothing on the ladders gives it enough company in the window.
6. No more records are held than the window allows.

## Other rules
