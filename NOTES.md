# Notes

## Rules that must always hold
1. Nobody is published in a group of fewer different people than were asked for, however many
   sessions one person had. A placeholder never counts toward them, however it's spelled. A barcode of
   six or more digits is one person, with or without its start and stop letters.
2. A published age band, time band, place and length band always include the session's true ones. A
   session of unknown length is never published in a length band, or with one whose length is known.
3. In a run that finishes, every record that's read is released once or withheld, and the counts add up.
4. No card number is ever printed, not even in an error message. In kept cells the rule has a limit:
   none that's published holds its own session's card, if that has six or more letters and digits after
   its leading zeros. Shorter cards, and another visitor's card, aren't looked for.
5. A group is blurred no further than its oldest record needs, and a readable record is withheld only
   if nothing on the ladders gives it enough company in the window.
6. No more records are held than the window allows.
7. With `--minutes` or `--end`, nothing of a session's length or end is published but its group's band.
   Changing readable lengths within their narrowest bands never changes the release.
8. `--hours` changes nothing but `start_from` and `start_before`. The same rows go out in the same groups
   and order, with the same counts and exit code.
9. No record that follows a header that differs from the first is ever published.

Apart from rule 4, these don't cover what a kept column reveals.

## Other rules
- A card with no ASCII letter or digit, such as an empty one, can't be read.
- A barcode's letters are looked for once its punctuation and leading zeros are gone, and only digits may be
  between them. So `0d-0021004170-c` is `21004170`, but `A012345B` isn't `12345`, and `A000000B` isn't `0`.
- A placeholder matches a whole card as one card matches another, so `n/a`, `000`, `N` and `ref` are
  placeholders, and `GUEST7` is an ordinary card.
- A card counts as rewritten if it's a number with an exponent, or with only zeros after its last point or
  comma, as in `2,100,000`. That holds even if the whole file is written that way. `12E34` is an ordinary card.
- A kept cell holds a card if the card's ASCII letters and digits, without leading zeros, appear in a
  row among the cell's, ignoring case. So `00A21004` is found in "lost a-21 0045". Each kept cell is searched
  by itself.
- A length from an end time is rounded down before its limit applies, so 24 hours and 59 seconds is accepted.
  Fractions of a second count, to the millisecond, even in deciding that an end is before its start.
- Column names ignore ASCII case, and branch names don't. Spaces around a column name, an age, a start,
  a branch, minutes, an end or a place's name on the ladders are ignored, so a length of only spaces is unknown.
- A byte-order mark with nothing after it is a blank line before the first header, and an unreadable
  record after it. An input of only blank lines has no header.
- A later header needs three different names, each as a whole cell, and is a header even if it could be
  read as a record. A line that isn't UTF-8 CSV can be one too, and then it always differs. If its quotes are
  wrong, its cells are taken to be what's between its commas, without any quotes. So a damaged record with
  three of the names there ends the run too.
- An unreadable record counts as read and withheld, and takes no room in the window. Blank lines and headers
  aren't counted.
- "Oldest" means first in the input, whatever the start times are.
- Each step up a ladder counts the same, and an unknown length takes none. In a tie, the place is kept narrow
  first, then the start time, and then the length.
- Time bands are counted from 0001-01-01T00:00, a Monday, on the wall clock, with no clock changes. A
  width that doesn't divide a day or a week begins at different times on different days.
- With `--hours`, a session in one of the nights within a band doesn't stop the trimming, since the trimmed
  band still includes it.
- The places have to form a tree: a wider place can't have a branch's name, and always widens the same
  way. Branches may have ladders of different lengths.
- `lengths` on the ladders is checked even if it isn't used, and can't be `null` or `[]`. Its bands may begin
  above 1440.
- `--window` can't be less than `--people`. `--keep` can't name the card, age, start or branch, or give the
  release two columns with one name.
- The rows of a group are sorted by their kept cells. Groups have no numbers, which would preserve
  their order, and two groups may have the same description.
- A cell that a spreadsheet would run as a formula gets a `'` in front of it.
