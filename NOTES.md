# Notes

## Rules that must always hold
1. Nobody is published in a group of fewer different people than were asked for, however many
   sessions one person had. A placeholder never counts toward them, however it's spelled. A barcode of
   six or more digits is one person, with or without its start and stop letters.
2. A published age band, time band, place and length band always include the session's true ones. A
   session of unknown length is never published in a length band, or with one whose length is known.
3. In a run that finishes, every record that's read is released once or withheld, and the counts add up.
4. No card number is ever printed, not even in an error message. In kept cells the rule has a limit:
   none that's published holds its own session's card, if that has six or more letters and digits after
   its leading zeros. Shorter cards, and another visitor's card, aren't looked for.
5. A group is blurred no further than its oldest record needs, and a readable record is withheld only
   if nothing on the ladders gives it enough company in the window.
6. No more records are held than the window allows.
7. With `--minutes` or `--end`, nothing of a session's length or end is published but its group's band.
   Changing readable lengths within their narrowest bands never changes the release.
8. `--hours` changes nothing but `start_from` and `start_before`. The same rows go out in the same groups
   and order, with the same counts and exit code.
9. No record that follows a header that differs from the first is ever published.

## Other rules
- Columns besides age, start, branch and the one that gives the length are published only by `--keep`,
  and aren't blurred. Apart from rule 4, the rules above don't cover what they reveal.
- Two cards are one person if they differ only in case, leading zeros, or characters other than ASCII
  letters and digits. A record with no such letter or digit in its card, such as an empty one, is
  unreadable.
- If what's left of a card is a letter from A to D, only digits and a letter from A to D, it's the same card
  as those digits, if there are six or more after their own leading zeros. So `0d-0021004170-c` is
  `21004170`, but `A012345B` isn't `12345`, and `A000000B` isn't `0`.
- A placeholder matches a whole card by those same rules, so `n/a`, `000`, `N` and `ref` are placeholders,
  and `GUEST7` is an ordinary card.
- A record is also unreadable if its card is a number with an exponent, as in `2.10042E+13`, or with
  only zeros after its last point or comma, as in `2100417.0` or `2,100,000`. That holds even if the whole
  file is written that way. `12E34` is an ordinary card.
- A last card that's cut short with the file can't be told from a real one, and counts as a person.
- A kept cell holds a card if the card's ASCII letters and digits, without leading zeros, appear in a
  row among the cell's, ignoring case. So `00A21004` is found in "lost a-21 0045". For a barcode, its
  digits are enough. Each kept cell is searched by itself, and columns that aren't kept don't matter.
- A length is a whole number of minutes from 0 to 1440. From an end time, it's rounded down before that
  limit applies, so 24 hours and 59 seconds is accepted. Fractions of a second count, to the
  millisecond, and an end that's before its start by any of them is unreadable.
- A length from an end time is measured on the wall clock, so it's off if the clocks changed during
  the session.
- A length is unknown if its cell is empty or has only spaces. It takes no steps up the length ladder.
- `lengths` on the ladders is checked even if it isn't used. It may be left out, but can't be `null` or
  `[]`. Its bands may begin above 1440.
- An unreadable record is reported by its line number and reason, counts as read and withheld, and
  takes no room in the window. A blank line isn't a record.
- A byte-order mark with nothing after it is a blank line before the first header, and an unreadable
  record after it. An input of only blank lines has no header.
- A quoted cell can't span lines. Each line is read as a record of its own, even a line of a note that
  looks like a whole record.
- A later header needs three different names, each as a whole cell, and is a header even if it could be
  read as a record. A line that isn't UTF-8 CSV can be one too, and then it always differs. If its quotes are
  wrong, its cells are taken to be what's between its commas, without any quotes. So a damaged record with
  three of the names there ends the run too.
- The records that are still in the window at a differing header aren't published, even if they have company.
- Column names ignore ASCII case, and branch names don't. Spaces around a column name, an age, a start,
  a branch, minutes or an end are ignored, and so are those around a place's name on the ladders.
- "Oldest" means first in the input. Records that are out of time order are accepted.
- The window is limited, and has no index, so each search goes through all of it.
- Everyone in the window who shares the oldest record's description goes out with it, even one who
  would have needed less blurring in their own turn.
- Each step up a ladder counts the same. In a tie, the place is kept narrow first, then the start time,
  and then the length.
- Groups go out as they form, so a group's position hints at when its oldest session began. README.md
  tells the operator to sort the rows before publishing.
- Time bands are counted from 0001-01-01T00:00, a Monday, on the wall clock, with no clock changes. A
  width that doesn't divide a day or a week begins at different times on different days.
- With `--hours`, a session that starts in closed hours isn't withheld. The end of its group's band that
  would cut it off stays untrimmed, and the other end is still trimmed.
- With `--hours`, a band that has no open minute is published whole. A session in one of the nights
  within a band doesn't stop the trimming, since the trimmed band still includes it. Nothing is reported
  about sessions outside the hours.
- The places have to form a tree: a wider place can't have a branch's name, and always widens the same
  way. Branches may have ladders of different lengths.
- `--window` can't be less than `--people`, and `--keep` can't give the release two columns with one
  name. So `minutes_from` and `minutes_to` can be kept only without `--minutes` and `--end`.
- The column that gives the length can't be kept, and can't be the card, age, start or branch.
- The rows of a group are sorted by their kept cells. Groups have no numbers, which would preserve
  their order, and two groups may have the same description.
- A cell that a spreadsheet would run as a formula gets a `'` in front of it.
- After exit code 2 no counts are printed, and any output is incomplete.
