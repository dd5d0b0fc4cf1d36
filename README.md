# blur-sessions

blur-sessions lets a public library publish how its computers are used without exposing any visitor. It
reads session records, drops the card numbers, and widens each age, start time and branch until enough
different people share one description. Those records go out together, and any that find no company are
withheld.

## A first run
Build the program, and run it on the example:

    $ stet release -o out/blur-sessions
    $ out/blur-sessions --ladders example/ladders.json --people 3 --keep activity example/sessions.csv
    age_from,age_to,start_from,start_before,place,activity
    25,34,2027-01-04T09:00,2027-01-04T09:30,Central,printing
    25,34,2027-01-04T09:00,2027-01-04T09:30,Central,web
    25,34,2027-01-04T09:00,2027-01-04T09:30,Central,web
    65,,2027-01-04T10:00,2027-01-04T11:00,Northside,catalog
    65,,2027-01-04T10:00,2027-01-04T11:00,Northside,printing
    65,,2027-01-04T10:00,2027-01-04T11:00,Northside,web
    65,,2027-01-04T10:00,2027-01-04T11:00,Northside,web
    65,,2027-01-04T10:00,2027-01-04T11:00,Northside,web
    blur-sessions: read 9, released 8, withheld 1

Three of the last five sessions are one person's, so that group was widened until it had two more
people. The only teenager was withheld. The release goes to standard output, and the counts and any other
messages go to standard error.

For your own library, write the ladders, export the sessions, and read [Before you publish](#before-you-publish).

## The ladders
The ladders say how each value may be widened. They're a JSON file like this one, and
[example/ladders.json](example/ladders.json) is a longer one.

    {
      "ages": [[0, 13, 18, 65], [0, 18], [0]],
      "starts": ["30m", "1h", "1d"],
      "branches": [["Central", "Downtown", "Whole city"], ["Bookmobile", "Whole city"]],
      "lengths": [[0, 15, 30, 60], [0, 30], [0]]
    }

Each ladder goes from narrow to wide, and nothing is widened past its last rung.
- Each rung of `ages` lists the ages at which its bands begin, from 0, and merges bands of the rung before.
  The last band has no end, and is published with an empty `age_to`.
- Each rung of `starts` is a width in `m`, `h`, `d` or `w`, and a multiple of the one before.
- Each list in `branches` has a branch's name, and then the ever wider places that it's in.
- `lengths` is in minutes, and is written just as `ages` is. Only `--minutes` and `--end` need it.

## The sessions
The sessions are UTF-8 CSV, from a file or standard input, with one record on each line. The header
names the columns `card`, `age` (whole years), `start` and `branch`. A start is a local time with no
zone, such as `2027-01-04T09:02` or `2027-01-04 09:02:30`. Export the cards as text, and not as numbers.

Give the records in time order. A file that's out of time order can lose many records, and only the counts
show it. In one trial, a year that was sorted by card lost 71,711 records, against 485 in time order.

A record that can't be read is withheld, and reported by its line number and the reason.
[Unusual input](#unusual-input) says which records those are, and which mistakes go unnoticed.

## The options
| Option | Meaning |
|-|-|
| `-l`, `--ladders FILE` | Names the ladders. It's required. |
| `-k`, `--people N` | Sets the fewest different people in a group, which is at least 2. It's required. |
| `-w`, `--window N` | Sets the most records to hold, which is 1000 by default. |
| `--keep COLUMN` | Publishes another column, unblurred. All columns that aren't kept are dropped. |
| `--not-a-card TEXT` | Names a placeholder of your own, such as `9999999`, which then isn't a person. |
| `--minutes COLUMN` | Publishes how long sessions last, blurred, from a column of whole minutes. |
| `--end COLUMN` | Does the same from a column of end times. Give just one of the two. |
| `--hours OPEN-CLOSE` | Trims the published time bands to your opening hours, such as `09:00-21:00`. |

Only `--keep` and `--not-a-card` can be repeated. Any other repeat is refused, even with the same value.

Give `--not-a-card` once for each placeholder. Its value needs an ASCII letter or digit, and can't have a
comma. A value with spaces or semicolons is one placeholder, so `101;102` stands for `101102`, and the cards
`101` and `102` still count as people.

The exit code is 0 for success, and 1 if the release is complete but some records were unreadable and
so withheld. It's 2 if the options, the ladders or a header are wrong, or if reading a file or writing the
release failed. Then no counts are printed, and any output is incomplete. If standard error can't be
written, the messages and counts are lost, and the exit code doesn't show it.

### The window
Records wait for company in a window. When it's full, and at the end of the input, the oldest record gets
the description with the fewest steps up the ladders that enough people in the window share. Every record
there that shares it goes out with it, even one that needed less blurring. If there's no such description,
the oldest is withheld.

A wide window is slow, so try the default first: 292,000 records took 2 seconds with the default, 10 with
10,000, and 10 minutes with all of them in it. Sort a file that's out of order, and don't widen the window
for it.

### Lengths
With `--minutes` or `--end`, a session's length is a fourth part of its description:

    $ out/blur-sessions --ladders example/ladders.json --people 3 --minutes minutes example/sessions.csv
    age_from,age_to,start_from,start_before,place,minutes_from,minutes_to
    25,34,2027-01-04T09:00,2027-01-04T09:30,Central,15,29
    25,34,2027-01-04T09:00,2027-01-04T09:30,Central,15,29
    25,34,2027-01-04T09:00,2027-01-04T09:30,Central,15,29
    65,,2027-01-04T10:00,2027-01-04T11:00,Northside,0,29
    65,,2027-01-04T10:00,2027-01-04T11:00,Northside,0,29
    65,,2027-01-04T10:00,2027-01-04T11:00,Northside,0,29
    65,,2027-01-04T10:00,2027-01-04T11:00,Northside,0,29
    blur-sessions: read 9, released 7, withheld 2

`minutes_from` and `minutes_to` are the band's first and last minutes, and `minutes_to` is empty for the
last band. Any kept columns follow them.

An empty cell, as a computer that crashed leaves, is an unknown length. Such sessions are company only
for each other, and go out with both cells empty. The example has just one, so it was withheld too.

An end is written as a start is, with its date. The length is the time between them, rounded down to
whole minutes, so 09:02:30 to 09:32:10 is 29. It's measured on the wall clock, so it's an hour off if the
clocks changed during the session.

The column can't be `card`, `age`, `start` or `branch`. It can't be kept, and nor can one named
`minutes_from` or `minutes_to`. With the example's three rungs, a run takes about three times as long.

### Opening hours
With `--hours`, each group's time band is trimmed as it's published, to run from its first open minute
to the minute after its last. Without it, this group's band would be midnight to midnight:

    $ out/blur-sessions --ladders example/ladders.json --people 7 --hours 09:00-21:00 example/sessions.csv 2>&1 | uniq
    age_from,age_to,start_from,start_before,place
    0,,2027-01-04T09:00,2027-01-04T21:00,Whole city
    blur-sessions: read 9, released 9, withheld 0

Likewise 08:00 to 10:00 becomes 09:00 to 10:00, and a week runs from Monday at 09:00 to Sunday at 21:00.
Only `start_from` and `start_before` change. The same rows go out in the same groups and order.

The hours are the same for every day and branch. The opening minute is open, and the closing minute isn't.
Each time is `HH:MM`, from `00:00` to `23:59`. The closing time has to be later than the opening time,
and may also be `24:00`, which is published as 00:00 of the next day.

A session that starts outside the hours isn't withheld or reported. A band always includes its sessions'
true starts, so an end that would cut one off isn't trimmed. If one of a day's group started at 08:55, that
day is published as 00:00 to 21:00. A band with no open minute is published whole.

## Before you publish
- Groups come out in the order that they form, which hints at when their sessions began. Sort them:

      out/blur-sessions -l example/ladders.json -k 3 example/sessions.csv > groups.csv
      (head -n 1 groups.csv; tail -n +2 groups.csv | sort) > release.csv

- Publish the same records only once. Two releases with different settings can be compared.
- A person is a card. Someone who has two cards counts as two people. A placeholder of your own
  counts as a person too, unless you name it with `--not-a-card`.
- A kept column isn't blurred. Keep a category such as the activity, and never a name or an end time.
  Even a category reveals something if everyone in a group has the same one.
- A frequent visitor's kept cells can be worked out from their number. If six rows of a group say "legal
  aid", anyone who knows that one visitor had six sessions learns what they did.
- A record is reported and withheld if one of its kept cells holds its own card, as in "renewed card
  2100417". That takes a card with six or more letters and digits after its leading zeros. Shorter
  cards, and another visitor's card, aren't looked for, and would be published.
- Publishing lengths blurs the other parts more, and more records are withheld, since company has to
  share the length's band too. In a simulated year, the rows that named their branch fell from 74% to 51%.
- Keeping any other column that gives away the length or the end, such as a logout time or a charge by
  the minute, undoes the blurring. The program can't tell which columns do.
- With `--hours`, an end that wasn't trimmed shows that someone in the group started in the closed time
  that it would have lost, which may be a single minute. It doesn't show which row is theirs. To avoid
  that, give hours that cover every start.

## Unusual input
**Two spellings of a card are one person** if they differ only in case, leading zeros, or characters other
than ASCII letters and digits. A barcode of six or more digits, after their leading zeros, is the same card
with or without its start and stop letters, which run from A to D. So `A21004170B` is `21004170`, as a
person, as a placeholder and when it's looked for in a kept cell.

**A record is unreadable** if it isn't CSV, has the wrong number of cells, or has a card, age, start, branch
or length that can't be read. It's also reported and withheld in these cases:
- Its card is a placeholder, which isn't a person. Besides your own, those are `GUEST`, `VISITOR`, `N/A`,
  `NaN`, `NULL`, `NONE`, `UNKNOWN`, `0`, `\N`, `NIL`, `undefined`, `(blank)`, `#VALUE!`, `#REF!`, `#NAME?`,
  `#NUM!`, `#DIV/0!` and `#ERROR!`.
- Its card was rewritten as a number, such as `2100417.0` or `2.10042E+13`. Its owner could otherwise count
  as two people.
- Its card is in one of its kept cells.
- Its age is over 120, such as 999 for "unknown" or a year of birth. The limit doesn't apply to the ladders.
- Its end is before its start, or its length is over 1440 minutes.

**Blank lines are skipped,** even before the header, but they count in line numbers.

**Exports can be joined** into one file. A later line is a header if its cells have at least three of the four
required names. If it has just the first header's names, in the same order, it's skipped. Otherwise the run
ends there, with exit code 2 and the line's number. Groups that have gone out stay, but nothing more is
published.

**Some mistakes go unnoticed:**
- A later header with fewer than three of the names isn't recognized.
- A long card that a spreadsheet rounded, as from `2100417000123456` to `2100417000123450`, counts as
  another person.
- A last cell that's cut short is read as it stands, even an age or a length. A card that's cut short
  counts as another person.
- A quoted cell can't span lines. If one line of a note looks like a whole record, it's read as one, and
  its card counts as a person.
- An age of 0 and a stand-in date, such as `1899-12-30 00:00`, are taken as true.
- A file that's still being written may be read only in part.

## What's proved, and what's tested
The proofs hold for any input. They begin with the options, ladders and cells as they were read, and end
with the groups, rows and counts that are ready to print. These are the main things that they show, and
`stet prove --list-claims` lists them all.
- **Everyone has company.** Every group has at least `--people` different cards, however many sessions each
  had and however those cards are spelled. None of them is a placeholder.
- **Rows tell nothing more.** A group's rows depend only on its description and its kept cells. No kept cell
  holds its own session's card, if that card is long enough to be looked for.
- **Blurred values are true.** A group's bands and place include those of each of its sessions. `--hours`
  changes only the time band, which loses no open minute and no session's start.
- **Blurring goes no further than it has to.** The oldest session goes out with the fewest steps that give it
  enough people in the window, and is withheld only if none do. The window holds at most `--window` records.
- **The counts add up.** In a run that finishes, each group is published once, and each record is counted as
  released or withheld. A record is unreadable only for the reasons above.
- **A header that differs ends the run.** Once one is recognized, nothing more is published.

The compiler also checks that only the header, groups and the help go to standard output, that the report of
an unreadable record has only a line number and a fixed reason, and that a card can't be printed once it's
been read. At run time, the program can read only standard input and the two files that you name.

These jobs are only tested:
- Reading the options and the ladder file is tested, including which of them are accepted and refused, and
  that the places form a tree.
- Recognizing blank lines, later headers and rewritten cards is tested, and so are splitting a line into cells,
  matching column names, reading ages and times, accepting every valid header, and having all of the
  placeholders above on the program's list.
- Breaking ties between equally blurred descriptions is tested, and so is keeping the whole release the same
  when lengths change within their narrowest bands.
- Printing is tested: the CSV with its column names and dates, the messages, the counts' labels and the exit
  code. That includes that no message that ends the run shows a card.

It isn't proved that a run finishes without a panic, and nothing checks what else a kept column holds. The
proofs count cards, so they can't tell when one visitor has two.

The tests in src/end_to_end/ run the whole command, and compare it with a plain model on generated records and
ladders. test/year.py audits the built program's release of a year's sessions. To check everything, run
`stet prove --thorough` and `stet test --thorough --scripts`.
