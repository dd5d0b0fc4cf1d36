#!/usr/bin/env python3
"""Runs a large library's year through the built program, and audits the release against the input."""
import collections
import csv
import datetime
import itertools
import json
import os
import pathlib
import random
import subprocess
import sys

DAYS, SESSIONS_A_DAY, PEOPLE = 365, 800, 5
LADDERS = {
    "ages": [[0, 13, 18, 25, 35, 45, 55, 65], [0, 18, 35, 55], [0, 18]],
    "starts": ["30m", "1h", "3h", "1d"],
    "branches": [[f"Branch {n}", f"District {n // 4}", "City"] for n in range(12)],
    "lengths": [[0, 15, 30, 60], [0, 30], [0]],
}
HEADER = "card,age,start,branch,number"

# `places` is the branch's ladder, and `number` shows which sessions were released.
Session = collections.namedtuple("Session", "card age places start number")


def make_sessions():
    rng = random.Random(1)
    visitors = [(f"C{n}X", rng.randrange(6, 95), rng.choice(LADDERS["branches"])) for n in range(20000)]
    # A few regulars have many sessions a day.
    visitors += visitors[:20] * 200
    sessions = []
    for day in range(DAYS):
        opening = datetime.datetime(2027, 1, 1, 9) + datetime.timedelta(days=day)
        for second in sorted(rng.randrange(11 * 3600) for _ in range(SESSIONS_A_DAY)):
            start = opening + datetime.timedelta(seconds=second)
            sessions.append(Session(*rng.choice(visitors), start.isoformat(), len(sessions)))
    return sessions


def record(session):
    return f"{session.card},{session.age},{session.start},{session.places[0]},{session.number}"


def export(sessions):
    return [HEADER, *map(record, sessions)]


def run(lines, *options, exit_code=0, from_file=False):
    """Gives the program these lines, on standard input or in a file, and checks its exit code."""
    pathlib.Path("ladders.json").write_text(json.dumps(LADDERS))
    command = [os.environ["PROGRAM"], "-l", "ladders.json", "-k", str(PEOPLE), "--keep", "number", *options]
    text = "\n".join(lines)
    if from_file:
        pathlib.Path("sessions.csv").write_text(text + "\n", encoding="utf-8")
        command, text = command + ["sessions.csv"], ""
    done = subprocess.run(command, input=text, capture_output=True, encoding="utf-8")
    assert done.returncode == exit_code, done.stderr[-1000:]
    return done


def audit_length(minutes_from, minutes_to, stay):
    if stay is None:
        assert minutes_from == minutes_to == ""
    else:
        assert int(minutes_from) <= stay // 60 and (minutes_to == "" or stay // 60 <= int(minutes_to))


def audit(sessions, done, stays=None):
    header, *rows = csv.reader(done.stdout.splitlines())
    length_columns = ["minutes_from", "minutes_to"] if stays else []
    assert header == ["age_from", "age_to", "start_from", "start_before", "place", *length_columns, "number"]

    cards = collections.defaultdict(set)
    for row in rows:
        age_from, age_to, start_from, start_before, place, *length_cells, number = row
        assert len(row) == len(header), row
        card, age, places, start, _ = sessions[int(number)]
        assert int(age_from) <= age and (age_to == "" or age <= int(age_to)), row
        assert start_from + ":00" <= start < start_before + ":00", row
        assert place in places, row
        if stays:
            audit_length(*length_cells, stays[int(number)])
        cards[tuple(row[:-1])].add(card)

    assert min(map(len, cards.values())) >= PEOPLE
    assert len({row[-1] for row in rows}) == len(rows), "a session was released twice"
    withheld = len(sessions) - len(rows)
    assert done.stderr == f"blur-sessions: read {len(sessions)}, released {len(rows)}, withheld {withheld}\n"
    assert withheld < len(sessions) / 100, "nearly everyone here has company"


def unreadable_records(session):
    """Returns look-alikes of a session that mustn't be published, each with its reason."""
    changes = [
        (dict(card="Guest"), "the card is a placeholder"),
        (dict(card="999-9999"), "the card is a placeholder"),
        (dict(card="2100417", number="card 210 0417"), "a kept cell holds its card number"),
        (dict(age=999), "the age is over 120"),
    ]
    return [(record(session._replace(**change)), reason) for change, reason in changes]


def check_unreadable_records_change_nothing(sessions, plain):
    lines, messages = [HEADER], []
    for session in sessions:
        lines.append(record(session))
        if session.number % 100 == 0:
            for line, reason in unreadable_records(session):
                lines.append(line)
                messages.append(f"line {len(lines)} is withheld: {reason}")

    read, released = len(lines) - 1, len(plain.stdout.splitlines()) - 1
    messages.append(f"read {read}, released {released}, withheld {read - released}")
    done = run(lines, "--not-a-card", "9999999", exit_code=1)
    assert done.stdout == plain.stdout
    assert done.stderr == "".join(f"blur-sessions: {message}\n" for message in messages)


def check_joined_months(sessions, plain):
    lines = ["\ufeff"]
    for _, month in itertools.groupby(sessions, lambda session: session.start[:7]):
        last_header = len(lines) + 1
        lines += ["\ufeff" + HEADER, *map(record, month)]

    done = run(lines)
    assert (done.stdout, done.stderr) == (plain.stdout, plain.stderr)

    # With other columns in December, what went out before it stays, and none of December follows.
    lines[last_header - 1] = "number,age,start,branch,card"
    done = run(lines, exit_code=2)
    assert done.stderr == (
        f"blur-sessions: line {last_header} is a header that differs from the first, so the run ends there\n"
    )
    assert plain.stdout.startswith(done.stdout)
    assert max(row.split(",")[2] for row in done.stdout.splitlines()[1:])[:7] == "2027-11"


def length_cell(session, stay, column):
    if stay is None:
        return ""
    if column == "minutes":
        return stay // 60
    return (datetime.datetime.fromisoformat(session.start) + datetime.timedelta(seconds=stay)).isoformat()


def export_with_lengths(sessions, stays, column):
    """Each stay is in seconds, or None if the computer crashed. `column` is minutes or end."""
    cells = [column, *(length_cell(session, stay, column) for session, stay in zip(sessions, stays))]
    return [f"{line},{cell}" for line, cell in zip(export(sessions), cells)]


def check_lengths(sessions):
    rng = random.Random(2)
    edges = [60 * minutes for minutes in LADDERS["lengths"][0] + [1441]]
    bands = [None if rng.random() < 0.1 else rng.choice(list(zip(edges, edges[1:]))) for _ in sessions]
    stays, other_stays = ([band and rng.randrange(*band) for band in bands] for _ in range(2))

    done = run(export_with_lengths(sessions, stays, "minutes"), "--minutes", "minutes")
    sys.stderr.write(done.stderr)
    audit(sessions, done, stays)

    # Other lengths in the same narrowest bands give the same release, even as end times.
    other = run(export_with_lengths(sessions, other_stays, "end"), "--end", "end")
    assert (other.stdout, other.stderr) == (done.stdout, done.stderr)


def check_hours(sessions, plain, opening, closing):
    """Returns how many rows have a time outside the hours."""
    done = run(export(sessions), "--hours", f"{opening}-{closing}", from_file=True)
    audit(sessions, done)
    assert done.stderr == plain.stderr

    rows, plain_rows = (list(csv.reader(each.stdout.splitlines()))[1:] for each in (done, plain))
    assert [row[:2] + row[4:] for row in rows] == [row[:2] + row[4:] for row in plain_rows]

    # Each end is the ladder's or the hours', so none gives away a session's own minute.
    for row, plain_row in zip(rows, plain_rows):
        day = plain_row[2][:10]
        assert row[2] in (plain_row[2], max(plain_row[2], f"{day}T{opening}")), row
        assert row[3] in (plain_row[3], min(plain_row[3], f"{day}T{closing}")), row
    return sum(not opening <= row[2][11:] < row[3][11:] <= closing for row in rows)


def main():
    sessions = make_sessions()

    # The checks compare their runs with this one, on the year as one export with no more options.
    plain = run(export(sessions), from_file=True)
    sys.stderr.write(plain.stderr)
    audit(sessions, plain)

    check_unreadable_records_change_nothing(sessions, plain)
    check_joined_months(sessions, plain)
    check_lengths(sessions)

    # The sessions start from 09:00 to 19:59, so the second hours leave some of them outside.
    assert check_hours(sessions, plain, "09:00", "20:00") == 0
    assert check_hours(sessions, plain, "09:10", "19:50") > 0


main()
