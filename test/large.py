#!/usr/bin/env python3
# Runs the built program on far more timers than a career has, and on a pile that all overlap.
import datetime
import os
import subprocess

CLIENTS = 50
with open("terms", "w") as terms:
    terms.write("Time zone: America/Chicago\n")
    for client in range(CLIENTS):
        terms.write(f"Client: C{client}\nRate: 60\nIncrement: 1 minute\n")


def clock(minute):
    return f"{minute // 60:02}:{minute % 60:02}"


def run_on(lines, *flags):
    with open("timers", "w") as timers:
        timers.write("\n".join(lines))
    run = subprocess.run([os.environ["PROGRAM"], "terms", "timers", *flags], capture_output=True, text=True)
    assert run.returncode == 0, run.stderr
    return run


# At a dollar a minute with no rounding, the total is the number of minutes billed.
def expect_minutes(lines, minutes):
    run = run_on(lines)
    total = run.stdout.partition("\n")[0]
    assert total.startswith(f"The total is {minutes:,} dollars,"), total
    return run.stdout


DAYS = 5000
career = []
for day in range(DAYS):
    career.append(f"Date: {datetime.date(2020, 1, 1) + datetime.timedelta(day)}")
    for n in range(40):
        start = 8 * 60 + n * 15
        activity = ["work", "call", "travel"][n % 3]
        career.append(
            f"{clock(start)} to {clock(start + 25)}; C{(day + n) % CLIENTS}; M; {activity}; task {n}"
        )
expect_minutes(career, DAYS * (39 * 15 + 25))

pile = ["Date: 2027-01-04"]
for n in range(2000):
    pile.append(f"{clock(540 + n % 200)} to {clock(1000 - n % 201)}; C{n % CLIENTS}; M; work; task {n}")
expect_minutes(pile, 460)

# Each day has ten trips that begin during work, and twenty timers of under a minute for the work's
# own task. Half of those are at the work's stop, and aren't announced.
doubtful = []
for day in range(DAYS):
    doubtful.append(f"Date: {datetime.date(2020, 1, 1) + datetime.timedelta(day)}")
    for start in range(8 * 60, 18 * 60, 60):
        for first, last, activity in [(0, 20, "work"), (10, 30, "travel"), (20, 20, "work"), (40, 40, "work")]:
            doubtful.append(f"{clock(start + first)} to {clock(start + last)}; C0; M; {activity}; task")
spoken = expect_minutes(doubtful, DAYS * 10 * 30)
assert spoken.count("A work timer was already running") == DAYS * 10
assert spoken.count("A timer started and stopped in the same minute") == DAYS * 10

# Each day she goes back to a task fourteen times, with its timer and another client's still running.
doubled = []
for day in range(DAYS):
    doubled.append(f"Date: {datetime.date(2020, 1, 1) + datetime.timedelta(day)}")
    for start in range(8 * 60, 22 * 60, 60):
        for first, last, client in [(0, 20, "C0"), (10, 30, "C1"), (19, 40, "C0")]:
            doubled.append(f"{clock(start + first)} to {clock(start + last)}; {client}; Yılmaz; work; '456")
spoken = expect_minutes(doubled, DAYS * 14 * 40)
assert spoken.count("A timer began while another") == DAYS * 14
run = run_on(doubled, "--csv", "--from", "2020-01-02")
assert run.stdout.count(",Yılmaz,work,'456,") == (DAYS - 1) * 2
assert run.stderr.count("A timer began while another") == (DAYS - 1) * 14

# 200,000 copies of one such timer are one thing to check.
copies = ["Date: 2027-01-04", "09:00 to 10:00; C0; M; call; task", "09:30 to 11:00; C1; M; call; task"]
copies += ["09:59 to 12:00; C0; M; call; task"] * 200_000
assert "You have 1 thing to check." in expect_minutes(copies, 180)

# One client has 200,000 entries on 5,000 matters, and each is written down from 10 dollars to 9.
# Each day also has a timer that's set aside for centuries, but stops before the last period.
lowered = []
for day in range(DAYS):
    lowered.append(f"Date: {datetime.date(2020, 1, 1) + datetime.timedelta(day)}")
    lowered.append(f"07:00 to 07:00 on 9000-01-01; C1; M; work; forgotten {day}")
    for n in range(40):
        task = f"C0; M{day}; work; task {n}"
        lowered.append(f"Write down 1 dollars; {task}")
        lowered.append(f"{clock(480 + n * 15)} to {clock(490 + n * 15)}; {task}")
run = run_on(lowered, "--statement", "--client", "c0", "--from", "2020-01-01", "--to", "9998-12-31")
assert run.stdout.splitlines()[2].startswith(f"The total is {DAYS * 40 * 9:,} dollars,")
assert run.stdout.count("Reduced by 1 dollar. The fee is 9 dollars.") == DAYS * 40
assert run.stderr.count("A timer was set aside") == DAYS
assert run_on(lowered, "--from", "9000-01-02").stdout == "There is nothing to bill.\n"

# 200,000 calls are each made up to 12 minutes. They're on one task, with as many as fit in a day.
# That's in UTC, so that the clocks skip none of their times.
with open("terms", "w") as terms:
    terms.write("Time zone: UTC\nClient: C0\nRate: 60\nMinimum call: 12 minutes\n")
calls = []
for day in range(280):
    calls.append(f"Date: {datetime.date(2020, 1, 1) + datetime.timedelta(day)}")
    for start in range(0, 24 * 60, 2):
        calls.append(f"{clock(start)} to {clock(start + 1)}; C0; M; call; task")
spoken = expect_minutes(calls, 280 * 720 * 12)
assert spoken.count("The minimum of 12 minutes for each call added 132 hours.") == 280
