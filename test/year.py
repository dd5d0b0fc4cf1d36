#!/usr/bin/env python3
"""Runs a large library's year through the built program, and audits the release against the input."""
import collections
import csv
import datetime
import json
import os
import random
import subprocess
import sys

DAYS, SESSIONS_A_DAY, PEOPLE = 365, 800, 5
LADDERS = {
    "ages": [[0, 13, 18, 25, 35, 45, 55, 65], [0, 18, 35, 55], [0, 18]],
    "starts": ["30m", "1h", "3h", "1d"],
    "branches": [[f"Branch {n}", f"District {n // 4}", "City"] for n in range(12)],
    "lengths": [[0, 15, 30, 60], [0, 30], [0]],
}


def make_sessions():
    rng = random.Random(1)
    visitors = [(f"C{n}X", rng.randrange(6, 95), rng.choice(LADDERS["branches"])) for n in range(20000)]
    # A few regulars have many sessions a day.
    visitors += visitors[:20] * 200
    sessions = []
    for day in range(DAYS):
        opening = datetime.datetime(2027, 1, 1, 9) + datetime.timedelta(days=day)
        for second in sorted(rng.randrange(11 * 3600) for _ in range(SESSIONS_A_DAY)):
            start = opening + datetime.timedelta(seconds=second)
            sessions.append((*rng.choice(visitors), start.isoformat()))
    return sessions


def unreadable_records(card, age, start, branch):
    """Returns look-alikes of a session that mustn't be published, each with its reason."""
    return [
        (f"Guest,{age},{start},{branch},0", "the card is a placeholder"),
        (f"999-9999,{age},{start},{branch},0", "the card is a placeholder"),
        (f"2100417,{age},{start},{branch},card 210 0417", "a kept cell holds its card number"),
        (f"{card},999,{start},{branch},0", "the age is over 120"),
    ]


def write_inputs(sessions):
    with open("ladders.json", "w") as file:
        json.dump(LADDERS, file)
    with open("sessions.csv", "w") as file:
        file.write("card,age,start,branch,number\n")
        for number, (card, age, places, start) in enumerate(sessions):
            file.write(f"{card},{age},{start},{places[0]},{number}\n")


def audit_length(minutes_from, minutes_to, stay):
    if stay is None:
        assert minutes_from == minutes_to == ""
    else:
        assert int(minutes_from) <= stay // 60 and (minutes_to == "" or stay // 60 <= int(minutes_to))


def audit(sessions, release, summary, stays=None):
    header, *rows = csv.reader(release.splitlines())
    length_columns = ["minutes_from", "minutes_to"] if stays else []
    assert header == ["age_from", "age_to", "start_from", "start_before", "place", *length_columns, "number"]

    cards = collections.defaultdict(set)
    for row in rows:
        age_from, age_to, start_from, start_before, place, *length_cells, number = row
        assert len(row) == len(header), row
        card, age, places, start = sessions[int(number)]
        assert int(age_from) <= age and (age_to == "" or age <= int(age_to)), row
        assert start_from + ":00" <= start < start_before + ":00", row
        assert place in places, row
        if stays:
            audit_length(*length_cells, stays[int(number)])
        cards[tuple(row[:-1])].add(card)

    assert min(map(len, cards.values())) >= PEOPLE
    assert len({row[-1] for row in rows}) == len(rows), "a session was released twice"
    withheld = len(sessions) - len(rows)
    assert summary == f"blur-sessions: read {len(sessions)}, released {len(rows)}, withheld {withheld}\n"
    assert withheld < len(sessions) / 100, "nearly everyone here has company"


def check_unreadable_records_change_nothing(command, release):
    with open("sessions.csv") as file:
        header, *records = file.read().splitlines()
    lines, messages = [header], []
    for number, record in enumerate(records):
        lines.append(record)
        if number % 100 == 0:
            for line, reason in unreadable_records(*record.split(",")[:4]):
                lines.append(line)
                messages.append(f"line {len(lines)} is withheld: {reason}")

    read, released = len(lines) - 1, len(release.splitlines()) - 1
    messages.append(f"read {read}, released {released}, withheld {read - released}")
    command = command + ["--not-a-card", "9999999"]
    run = subprocess.run(command, input="\n".join(lines), capture_output=True, text=True)
    assert run.returncode == 1
    assert run.stdout == release
    assert run.stderr == "".join(f"blur-sessions: {message}\n" for message in messages)


def check_joined_months(command, plain):
    """`plain` is the run on the year as one export."""
    with open("sessions.csv") as file:
        header, *records = file.read().splitlines()
    lines, last_month = ["\ufeff"], None
    for record in records:
        month = record.split(",")[2][:7]
        if month != last_month:
            lines.append("\ufeff" + header)
            last_header, last_month = len(lines), month
        lines.append(record)

    run = subprocess.run(command, input="\n".join(lines), capture_output=True, encoding="utf-8", check=True)
    assert (run.stdout, run.stderr) == (plain.stdout, plain.stderr)

    # With other columns in December, what went out before it stays, and none of December follows.
    lines[last_header - 1] = "number,age,start,branch,card"
    run = subprocess.run(command, input="\n".join(lines), capture_output=True, encoding="utf-8")
    assert run.returncode == 2
    assert run.stderr == (
        f"blur-sessions: line {last_header} is a header that differs from the first, so the run ends there\n"
    )
    assert plain.stdout.startswith(run.stdout)
    assert max(row.split(",")[2] for row in run.stdout.splitlines()[1:])[:7] == "2027-11"


def run_with_lengths(command, sessions, stays, column):
    """Each stay is in seconds, or None if the computer crashed. `column` is minutes or end."""
    lines = [f"card,age,start,branch,number,{column}"]
    for number, ((card, age, places, start), stay) in enumerate(zip(sessions, stays)):
        if stay is None:
            cell = ""
        elif column == "minutes":
            cell = stay // 60
        else:
            cell = (datetime.datetime.fromisoformat(start) + datetime.timedelta(seconds=stay)).isoformat()
        lines.append(f"{card},{age},{start},{places[0]},{number},{cell}")

    command = command + [f"--{column}", column]
    return subprocess.run(command, input="\n".join(lines), capture_output=True, text=True, check=True)


def check_lengths(command, sessions):
    rng = random.Random(2)
    edges = [60 * minutes for minutes in LADDERS["lengths"][0] + [1441]]
    bands = [None if rng.random() < 0.1 else rng.choice(list(zip(edges, edges[1:]))) for _ in sessions]
    stays, other_stays = ([band and rng.randrange(*band) for band in bands] for _ in range(2))

    run = run_with_lengths(command, sessions, stays, "minutes")
    sys.stderr.write(run.stderr)
    audit(sessions, run.stdout, run.stderr, stays)

    # Other lengths in the same narrowest bands give the same release, even as end times.
    other = run_with_lengths(command, sessions, other_stays, "end")
    assert (other.stdout, other.stderr) == (run.stdout, run.stderr)


def check_hours(command, sessions, plain, opening, closing):
    """`plain` is the run without --hours. Returns how many rows have a time outside the hours."""
    command = command + ["--hours", f"{opening}-{closing}", "sessions.csv"]
    run = subprocess.run(command, capture_output=True, text=True, check=True)
    audit(sessions, run.stdout, run.stderr)
    assert run.stderr == plain.stderr

    rows, plain_rows = (list(csv.reader(each.stdout.splitlines()))[1:] for each in (run, plain))
    assert [row[:2] + row[4:] for row in rows] == [row[:2] + row[4:] for row in plain_rows]

    # Each end is the ladder's or the hours', so none gives away a session's own minute.
    for row, plain_row in zip(rows, plain_rows):
        day = plain_row[2][:10]
        assert row[2] in (plain_row[2], max(plain_row[2], f"{day}T{opening}")), row
        assert row[3] in (plain_row[3], min(plain_row[3], f"{day}T{closing}")), row
    return sum(not opening <= row[2][11:] < row[3][11:] <= closing for row in rows)


def main():
    sessions = make_sessions()
    write_inputs(sessions)
    command = [os.environ["PROGRAM"], "-l", "ladders.json", "-k", str(PEOPLE), "--keep", "number"]
    run = subprocess.run(command + ["sessions.csv"], capture_output=True, text=True, check=True)
    sys.stderr.write(run.stderr)
    audit(sessions, run.stdout, run.stderr)
    check_unreadable_records_change_nothing(command, run.stdout)
    check_joined_months(command, run)
    check_lengths(command, sessions)

    # The sessions start from 09:00 to 19:59, so the second hours leave some of them outside.
    assert check_hours(command, sessions, run, "09:00", "20:00") == 0
    assert check_hours(command, sessions, run, "09:10", "19:50") > 0


main()
