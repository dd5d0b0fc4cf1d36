# blur-sessions

Releases a library's computer session records in look-alike groups. It drops card numbers, and widens
ages, start times, branches and, if you ask for them, lengths until enough different people share one
description.

Build it with `stet release -o out/blur-sessions`, and put out/ on your PATH. Then:

    $ blur-sessions --ladders example/ladders.json --people 3 --keep activity example/sessions.csv
    age_from,age_to,start_from,start_before,place,activity
    25,34,2027-01-04T09:00,2027-01-04T09:30,Central,printing
    25,34,2027-01-04T09:00,2027-01-04T09:30,Central,web
    25,34,2027-01-04T09:00,2027-01-04T09:30,Central,web
    65,,2027-01-04T10:00,2027-01-04T11:00,Northside,catalog
    65,,2027-01-04T10:00,2027-01-04T11:00,Northside,printing
    65,,2027-01-04T10:00,2027-01-04T11:00,Northside,web
    65,,2027-01-04T10:00,2027-01-04T11:00,Northside,web
    65,,2027-01-04T10:00,2027-01-04T11:00,Northside,web
    blur-sessions: read 9, released 8, withheld 1

Three of the last five sessions are one person's, so that group was widened until it had two more
people. The only teenager was withheld. The counts go to standard error.

| Option | Meaning |
|-|-|
| `-l`, `--ladders FILE` | How values may be widened. Required. |
| `-k`, `--people N` | The fewest different people in a group, at least 2. Required. |
| `-w`, `--window N` | The most records to hold, 1000 by default. |
| `--keep COLUMN` | Another column to publish, unblurred. It can be repeated. All others are dropped. |
| `--not-a-card TEXT` | A placeholder of your own, such as `9999999`. It needs an ASCII letter or digit, and can't have a comma. Repeat the option for each one. |
| `--minutes COLUMN` | Publishes how long sessions last, blurred, from a column of whole minutes. |
| `--end COLUMN` | The same, from a column of end times. Give just one of the two. |
| `--hours OPEN-CLOSE` | Trims the published time bands to your opening hours, such as `09:00-21:00`. |

Only `--keep` and `--not-a-card` can be repeated. Any other repeat is refused, even with the same value.

When the window is full, and at the end of the input, the oldest record gets the description with the
fewest steps up the ladders that enough people in the window share. Every record there that shares it
goes out with it. If there's no such description, the oldest is withheld.

Give the records in time order. A wide window is slow, so try the default first: 292,000 records took
2 seconds with the default, 10 with 10,000, and 10 minutes with all of them in it. Sort a file that's out
of order, and don't widen the window for it.

The exit code is 0 for success, and 1 if the release is complete but some records were unreadable and
so withheld. It's 2 if the options, the ladders or a header are wrong, or reading or writing failed.

## Input
The sessions are UTF-8 CSV, from a file or standard input, with one record on each line. The header
names the columns `card`, `age` (whole years), `start` and `branch`. A start is a local time with no
zone, such as `2027-01-04T09:02` or `2027-01-04 09:02:30`. Blank lines are skipped, even before the header,
but they count in line numbers.

Exports can be joined into one file. A later line is a header if its cells have at least three of those
four names. If it has just the first header's names, in the same order, it's skipped. Otherwise the run
ends there, with exit code 2 and the line's number. Groups that have gone out stay, but nothing more is
published, and no counts are printed. A later header with fewer than three of the names isn't recognized.

Export the cards as text. A record whose card was rewritten as a number, such as `2100417.0` or
`2.10042E+13`, is reported and withheld, since its owner could otherwise count as two people. A long card
that a spreadsheet rounded, as from `2100417000123456` to `2100417000123450`, counts as another person.

A barcode of six or more digits, after their leading zeros, is the same card with or without its start and
stop letters, which run from A to D. So `A21004170B` is `21004170`, as a person, as a placeholder and when
it's looked for in a kept cell.

A placeholder isn't a person, so a record whose card is `GUEST`, `VISITOR`, `N/A`, `NaN`, `NULL`, `NONE`,
`UNKNOWN` or `0` is reported and withheld too. So is one with `\N`, `NIL`, `undefined`, `(blank)`, `#VALUE!`,
`#REF!`, `#NAME?`, `#NUM!`, `#DIV/0!` or `#ERROR!`. Add your library's own with `--not-a-card`.

A record with an age over 120, such as 999 for "unknown" or a year of birth, is also reported and
withheld. The limit doesn't apply to the ladders.

Any last cell that's cut short is read as it stands, even an age. So are an age of 0 and a stand-in date,
such as `1899-12-30 00:00`. A file that's still being written may be read only in part.

The ladders are JSON, as in [example/ladders.json](example/ladders.json). Each goes from narrow to
wide, and nothing is widened past its last rung.
- `ages`: each rung lists the ages at which its bands begin, from 0. It merges bands of the rung
  before. The last band has no end, and is published with an empty `age_to`.
- `starts`: each rung is a width in `m`, `h`, `d` or `w`, and a multiple of the one before.
- `branches`: each branch's name, and then the ever wider places that it's in.
- `lengths`: in minutes, written just as `ages` is. Only `--minutes` and `--end` need it.

## Lengths
With `--minutes` or `--end`, a session's length is a fourth part of its description:

    $ blur-sessions --ladders example/ladders.json --people 3 --minutes minutes example/sessions.csv
    age_from,age_to,start_from,start_before,place,minutes_from,minutes_to
    25,34,2027-01-04T09:00,2027-01-04T09:30,Central,15,29
    25,34,2027-01-04T09:00,2027-01-04T09:30,Central,15,29
    25,34,2027-01-04T09:00,2027-01-04T09:30,Central,15,29
    65,,2027-01-04T10:00,2027-01-04T11:00,Northside,0,29
    65,,2027-01-04T10:00,2027-01-04T11:00,Northside,0,29
    65,,2027-01-04T10:00,2027-01-04T11:00,Northside,0,29
    65,,2027-01-04T10:00,2027-01-04T11:00,Northside,0,29
    blur-sessions: read 9, released 7, withheld 2

`minutes_from` and `minutes_to` are the band's first and last minutes, and `minutes_to` is empty for the
last band. Any kept columns follow them.

An empty cell, as a computer that crashed leaves, is an unknown length. Such sessions are company only
for each other, and go out with both cells empty. The example has just one, so it was withheld too.

An end is written as a start is, with its date. The length is the time between them, rounded down to
whole minutes, so 09:02:30 to 09:32:10 is 29. A record is reported and withheld if its cell can't be
read, its end is before its start, or its length is over 1440 minutes.

The column can't be `card`, `age`, `start` or `branch`. It can't be kept, and nor can one named
`minutes_from` or `minutes_to`. With the example's three rungs, a run takes about three times as long.

## Opening hours
With `--hours`, each group's time band is trimmed as it's published, to run from its first open minute
to the minute after its last. Without it, this group's band would be midnight to midnight:

    $ blur-sessions --ladders example/ladders.json --people 7 --hours 09:00-21:00 example/sessions.csv | uniq
    blur-sessions: read 9, released 9, withheld 0
    age_from,age_to,start_from,start_before,place
    0,,2027-01-04T09:00,2027-01-04T21:00,Whole city

Likewise 08:00 to 10:00 becomes 09:00 to 10:00, and a week runs from Monday at 09:00 to Sunday at 21:00.
Only `start_from` and `start_before` change. The same rows go out in the same groups and order.

The hours are the same for every day and branch. The opening minute is open, and the closing minute isn't.
Each time is `HH:MM`, from `00:00` to `23:59`. The closing time has to be later than the opening time,
and may also be `24:00`, which is published as 00:00 of the next day.

A band always includes its sessions' true starts, so an end that would cut one off isn't trimmed. If
one of a day's group started at 08:55, that day is published as 00:00 to 21:00. A band with no open
minute is published whole.

## Before you publish
- A kept column isn't blurred. Keep a category such as the activity, and never a name or an end time.
  Even a category reveals something if everyone in a group has the same one.
- A frequent visitor's kept cells can be worked out from their number. If six rows of a group say "legal
  aid", anyone who knows that one visitor had six sessions learns what they did.
- Publishing lengths blurs the other parts more, and more records are withheld, since company has to
  share the length's band too. In a simulated year, the rows that named their branch fell from 74% to 51%.
- Keeping any other column that gives away the length or the end, such as a logout time or a charge by
  the minute, undoes the blurring. The program can't tell which columns do.
- A record is reported and withheld if one of its kept cells holds its own card, as in "renewed card
  2100417". That takes a card with six or more letters and digits after its leading zeros. Shorter
  cards, and another visitor's card, aren't looked for, and would be published.
- With `--hours`, an end that wasn't trimmed shows that someone in the group started in the closed time
  that it would have lost, which may be just a few minutes. It doesn't show which row is theirs. To avoid
  that, give hours that cover every start.
- Groups come out in the order that they form, which hints at when their sessions began. Sort them:

      blur-sessions -l example/ladders.json -k 3 example/sessions.csv > groups.csv
      (head -n 1 groups.csv; tail -n +2 groups.csv | sort) > release.csv

- Publish the same records only once. Two releases with different settings can be compared.
- A person is a card. Someone who has two cards counts as two people. A placeholder of your own
  counts as a person too, unless you name it with `--not-a-card`.

## What's proved, and what's tested
The proofs hold for any input. They begin with the options, ladders and cells as they were read, and end
with the groups, rows and counts that are ready to print. Reading and printing those is only tested.

Proved about who's hidden:
- Every group has at least `--people` different cards, however many sessions each had. Two spellings are
  one card just when they differ only in case, leading zeros, characters other than ASCII letters and
  digits, or the start and stop letters of a barcode of six or more digits.
- No published session has a placeholder for its card, however it's spelled. That covers each
  `--not-a-card` and the program's own list.
- No published kept cell holds its own session's card, whatever its case or punctuation there, if the
  card has six or more ASCII letters and digits after its leading zeros. Nor does it hold such a barcode's
  digits alone.
- A group has a row for each session, with the group's description and that session's kept cells. Two
  groups with the same description, after any trimming, and the same kept cells get the same rows in the
  same order, whoever is in them.
- With any other length in the same narrowest band, a session could be blurred in just the same ways, and
  would be company for the same sessions.
- The release's header is printed once, before any group, and takes nothing from the input. A message
  that refuses the input's header names only a required column or one from an option.

Proved about the blurring:
- A group's age band, time band, place and any length band include those of each of its sessions. Each
  is exactly what a rung of its ladder gives, unless `--hours` trims the time band.
- `age_from` and `age_to` are the band's first and last ages, and likewise `minutes_from` and `minutes_to`.
  Rows have those last two just when you ask for lengths, and both are empty just when the length is unknown.
- The oldest session waits until the window is full or the input has ended. It then goes out with the
  fewest steps up the ladders that give it enough people in the window, and is withheld only if none do.
- Everyone in the window who shares that description goes out with it, even if they needed less blurring.
- A step up the age, start or length ladder only merges bands.
- `--hours` changes only a group's time band, which never grows, and loses no open minute and no session's
  start. It begins at its first open minute and ends after its last. But an end stays where it was if
  trimming it would cut off a session, or the band has no open minute. Without `--hours`, nothing is trimmed.

Proved about the records:
- The first header is the first line that isn't blank.
- Once a later line is recognized as a header that differs, nothing more is published, and no counts are
  printed. Its line's number is the right one. A header that's recognized as the same doesn't end the run.
- If the run finishes, each group was published once, and the counts are true: `read` is the number of
  lines after the first header that aren't blank or headers, `released` is the number of sessions in those
  groups, and `withheld` is the rest.
- The window never holds more than `--window` records, and always uses the ladders that you gave.
- A session's card, age, start, branch and kept cells each come from the one column with that name. Its
  length comes from the column that you named. The card, age, start, branch and length columns are never kept.
- A length is its cell's minutes, or the whole minutes from the start to the end. It's unknown just when
  the cell is blank.
- No published session has an age over 120, or a length over 1440 minutes.
- A record is unreadable only for one of these reasons:
  - It isn't CSV, or has the wrong number of cells.
  - Its card, age, start, branch or length can't be read.
  - Its age is over 120, its length is over 1440, or its end is before its start.
  - Its card is a placeholder, looks like a rewritten number or is in one of its kept cells.

The compiler checks that only the header, groups and the help are printed, that the report of an unreadable
record has only a line number and a fixed reason, and that a card can't be printed once it's been read. At
run time, the program can read only standard input and the two files that you name.

These jobs are only tested:
- Reading the options and the ladder file, refusing options that clash or are repeated, refusing a comma in
  `--not-a-card`, checking that the places form a tree, and accepting every valid header and ladder file.
- Recognizing a blank line or a later header, and deciding whether that header differs from the first.
- Splitting a line into cells, deciding whether two column names match, and reading ages and times.
- Recognizing a card that was rewritten as a number, and having all of the placeholders above on the
  program's list. The proofs count cards, so they can't tell when one visitor has two.
- Breaking ties between equally blurred descriptions, and keeping the whole release the same when lengths
  change within their narrowest bands.
- Printing the release: that the CSV has every row with all of its cells, that the header has the right
  names, and that the dates are the right ones for each time band.
- The messages and the exit code: that each unreadable record is reported with the right line and reason,
  that each count is printed under its own name, and that no other message that ends the run shows a card.

It isn't proved that a run finishes without a panic, and nothing checks what else a kept column holds.

The whole command, with its messages, is compared with a plain model on generated records and ladders.
Those have bands that are weeks wide, cross midnight or don't divide a day, and are run with `--minutes`,
with `--end` and with neither, and with `--hours` and without. Blank lines and later headers are drawn among
the records too.

test/year.py audits the release of a year's sessions, with lengths and without. It checks that unreadable
records among them don't change it, and nor do a header for each month or other lengths in the same narrowest
bands. It also checks that `--hours` changes only its two columns, and that a header that differs ends the run.
