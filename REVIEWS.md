# Reviews

## 2027-01-07, at 059babb
No bug was found.

### What was tried
All of it was on the built program.
- 4,000 drawn runs, with drawn ladders, windows, lengths and hours, against a separate model that was
  written for this review. Every row and count matched. They included ties, the edges of bands and of the
  hours, leap days and New Year.
- Odd text: byte-order marks, CR and CR LF, UTF-16, Latin-1, stray quotes, formulas, 12 MB cells, odd dates,
  rewritten cards, wrong hours, broken ladders and the widest time band that's allowed.
- Files: links, pipes, the two files swapped, the same records twice, a release fed back in, and a file
  that's cut short, replaced or emptied during the run. No message showed a card.
- A year of 292,000 records in time order, reversed and by branch. Each took under 2 seconds. In time
  order it took 4 with lengths, and 9 with a window of 10,000.

### For the owner to decide
README.md or NOTES.md names each of these gaps, or the rule that leaves it, so none counts as a bug. Each
was seen, and the worst is first. Runs use example/ladders.json and `--people 2`, and exit with 0 unless
it says otherwise.

1. **One visitor can be published as a group, if their card has two forms.** Card `2100417` is company for
   `\N`, which database exports write for an empty cell, and for `#VALUE!`, `(blank)` and `undefined`.
   `21004170` is company for `A21004170B`, the same barcode with its start and stop letters.
   `2100417000123456` is company for `2100417000123450`, which is how a spreadsheet saves it.
   `--not-a-card` helps only with the placeholders. Should `\N` and spreadsheet errors be on the built-in
   list, and should a library be able to say what its cards look like?
2. **A kept cell can publish a card.** With `--keep note`, card 2100417's note "with 2100982" goes out,
   though 2100982 is in the same group. So does card `0012345`'s "renewed 0012345", since it has only five
   digits after its zeros. Should the group's other cards be looked for, and a card as it's written?
3. **A file that's cut short in its last cell is read without warning.** If `card` is the last column,
   `2100417` cut to `21004` is company for its owner. If `age` is, 34 cut to `3` is published as 0 to 12,
   which NOTES.md doesn't mention. 120 minutes cut to `12` are published as 0 to 14. Should a last line
   with no line ending be reported?
4. **The order of the groups gives away a blurred time.** A group that was blurred to the whole day came
   out between two groups of 10:00 to 10:30, so its oldest session began in that half hour. Only the
   operator's own sorting hides that. Should the program have an option to sort?
5. **`--hours` can show that someone came while the library was closed.** With 09:00-21:00, starts at 08:55
   and 15:00 go out as 00:00 to 21:00. With 08:31-21:00, starts at 08:30 and 08:59 go out as 08:30 to 09:00,
   which gives one visitor's exact minute. This is the open question in NOTES.md.
6. **`--keep` can undo the blurring of lengths.** `--minutes minutes --keep end` publishes each exact end
   time, with no warning. Should a kept column that holds times be refused or reported?
7. **A file that's out of order is mostly withheld, and only the counts show it.** Sorted by card, the year
   lost 71,711 records with `--people 5`, against 485 in time order. With `--people 10` and lengths it lost
   289,864, and took 67 seconds. Should the program say that the records are out of order?
8. **A line of a note can count as a person.** A quoted note of three lines, whose second looks like a
   record with another card, gave a lone visitor company. The other two lines were reported, and the exit
   code was 1.
9. **`--end` is an hour off when the clocks change.** On the night that they go forward, 01:50 to 03:00 is
   ten minutes, and is published as 60 and over. That matters only to a library that's open then.
