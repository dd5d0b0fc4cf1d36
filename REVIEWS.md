# Reviews

## 2027-01-07, at 059babb
No bug was found.

### What was tried
All of it was on the built program.
- 4,000 drawn runs, with drawn ladders, windows, lengths and hours, against a separate model that was
  written for this review. Every row and count matched. They included ties, the edges of bands and of the
  hours, leap days and New Year.
- Odd text: byte-order marks, CR and CR LF, UTF-16, Latin-1, stray quotes, formulas, 12 MB cells, odd dates,
  rewritten cards, wrong hours, broken ladders and the widest time band that's allowed.
- Files: links, pipes, the two files swapped, the same records twice, a release fed back in, and a file
  that's cut short, replaced or emptied during the run. No message showed a card.
- A year of 292,000 records in time order, reversed and by branch. Each took under 2 seconds. In time
  order it took 4 with lengths, and 9 with a window of 10,000.

### For the owner to decide
README.md or NOTES.md names each of these gaps, or the rule that leaves it, so none counts as a bug. Each
was seen, and the worst is first. Runs use example/ladders.json and `--people 2`, and exit with 0 unless
it says otherwise.

1. **One visitor can be published as a group, if their card has two forms.** Card `2100417` is company for
   `\N`, which database exports write for an empty cell, and for `#VALUE!`, `(blank)` and `undefined`.
   `21004170` is company for `A21004170B`, the same barcode with its start and stop letters.
   `2100417000123456` is company for `2100417000123450`, which is how a spreadsheet saves it.
   `--not-a-card` helps only with the placeholders. Should `\N` and spreadsheet errors be on the built-in
   list, and should a library be able to say what its cards look like?
2. **A kept cell can publish a card.** With `--keep note`, card 2100417's note "with 2100982" goes out,
   though 2100982 is in the same group. So does card `0012345`'s "renewed 0012345", since it has only five
   digits after its zeros. Should the group's other cards be looked for, and a card as it's written?
3. **A file that's cut short in its last cell is read without warning.** If `card` is the last column,
   `2100417` cut to `21004` is company for its owner. If `age` is, 34 cut to `3` is published as 0 to 12,
   which NOTES.md doesn't mention. 120 minutes cut to `12` are published as 0 to 14. Should a last line
   with no line ending be reported?
4. **The order of the groups gives away a blurred time.** A group that was blurred to the whole day came
   out between two groups of 10:00 to 10:30, so its oldest session began in that half hour. Only the
   operator's own sorting hides that. Should the program have an option to sort?
5. **`--hours` can show that someone came while the library was closed.** With 09:00-21:00, starts at 08:55
   and 15:00 go out as 00:00 to 21:00. With 08:31-21:00, starts at 08:30 and 08:59 go out as 08:30 to 09:00,
   which gives one visitor's exact minute. This is the open question in NOTES.md.
6. **`--keep` can undo the blurring of lengths.** `--minutes minutes --keep end` publishes each exact end
   time, with no warning. Should a kept column that holds times be refused or reported?
7. **A file that's out of order is mostly withheld, and only the counts show it.** Sorted by card, the year
   lost 71,711 records with `--people 5`, against 485 in time order. With `--people 10` and lengths it lost
   289,864, and took 67 seconds. Should the program say that the records are out of order?
8. **A line of a note can count as a person.** A quoted note of three lines, whose second looks like a
   record with another card, gave a lone visitor company. The other two lines were reported, and the exit
   code was 1.
9. **`--end` is an hour off when the clocks change.** On the night that they go forward, 01:50 to 03:00 is
   ten minutes, and is published as 60 and over. That matters only to a library that's open then.

## 2027-01-07, at a349f2c
No bug was found. This review looked where the one above didn't, and its nine questions are still open.

### What was tried
All of it was on the built program.
- The command line: options that are repeated, empty or lack a value, odd and huge numbers, odd file
  names, and README.md's examples and its way to sort.
- Streams: signals while waiting and while busy, closed streams, pipes that don't block, input a byte at
  a time, output that fails near its end, a file that grows, and output appended to the input.
- 1,500 drawn files with shuffled columns and odd kept cells, read back by another CSV reader. Every cell
  came back, apart from added `'` marks, and shuffling a group's records never changed the release.
- 6,000 runs with damaged sessions or ladders. None panicked or showed a card, and the counts added up.
  Cards in a file that was given as the ladders weren't shown either.
- Exports joined into one, dates from the year 0 to 9999, times with zones, and a year in which one card
  has 90% of the sessions.
- Ten years, or 2.9 million records, took 14 seconds and under 2 MB.

### For the owner to decide
Each was seen, and the worst is first. None counts as a bug: the first is input that README.md doesn't
provide for, and an owner could fairly want the rest. Runs are as in the review above.

1. **Joined exports whose columns are in different orders can publish cards.** The program takes one file,
   so months are likely to be joined with `cat`. Every line is then read by the first header. With
   `--keep activity`, this publishes one visitor as a group, with 2100982 in both rows:

       card,age,start,branch,activity
       2100417,30,2027-01-31T10:05,Central,web
       activity,age,start,branch,card
       web,30,2027-02-01T10:05,Central,2100982
       printing,30,2027-02-01T10:15,Central,2100982

   If `name` and `activity` change places, names are published. The exit code is 1, but the only report
   is that line 3's age isn't a whole number, which a harmless repeated header gets too. Should a second
   header that differs from the first end the run?
2. **A list in `--not-a-card` is taken for one placeholder.** With `--not-a-card 9999999,8888888`, card
   9999999 still counts as a person, and gave a lone visitor company. Should a comma be refused there?
3. **The last of a repeated option wins, with no warning.** `-k 10 -k 2` publishes groups of two. A library
   that closes for lunch might give `--hours 09:00-12:00 --hours 13:00-17:00`. Starts at 10:05 and 15:00
   then go out as 00:00 to 17:00. Should a repeat be refused?
4. **A frequent visitor's kept cells can be worked out.** With `--people 3 --keep note`, one visitor's six
   "legal aid" sessions went out with two other people's "web". Anyone who knows that they had six learns
   what they did. README.md warns only of a group whose cells are all the same. Should it warn of this?
5. **An age of 0 is taken as true.** If an export writes 0 for "unknown", two such adults are published as
   0 to 12. Likewise, stand-in starts such as `1899-12-30 00:00` are published as real ones. Should a
   library be able to name those, as it can its placeholder cards?
6. **README.md's advice on the window is slow for a large library.** A million records from 40 branches,
   with six time rungs up to `1w` and `--people 10`, took 8 seconds with the default window. With 20,000,
   which holds a week as advised, they took 56, and 190 with lengths. Without lengths, the wider window
   saved only 96 more records from being withheld. Should the advice be to try the default first?
7. **A file that's still being written is read only as far as it went at the start.** An export that grew
   from 100,000 records to 292,000 during the run gave `read 100000`. Should README.md say so?
