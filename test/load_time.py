#!/usr/bin/env python3
"""Loads 1,000 nurses, with a year's rota each, while 156 openings have nobody to ask."""
import concurrent.futures
import datetime
import json
import os
import subprocess

from helpers import PROGRAM, running_daemon

FIRST_MONDAY = datetime.date(2431, 3, 3)  # The calendar repeats every 400 years, so this is like 2031.


def nurse(n):
    days = [FIRST_MONDAY + datetime.timedelta(7 * week + n % 5 + day) for week in range(52) for day in range(3)]
    shifts = [[f"{day}T07:00", f"{day}T19:30"] for day in days]
    return {"name": f"n{n}", "contact": f"+{n}", "roles": ["nurse"], "shifts": shifts}


def write_ward(staff):
    with open("ward.json", "w") as file:
        json.dump({"min_rest": "11h", "weekly_limit": "48h", "staff": staff}, file, indent=2)


def expect(command, text, count=1):
    printed = subprocess.check_output([PROGRAM, "ward", *command.split()], text=True)
    assert printed.count(text) == count, printed[:200]


def cpu_seconds():
    with open(f"/proc/{daemon.pid}/stat") as stat:
        fields = stat.read().rpartition(")")[2].split()
    return (int(fields[11]) + int(fields[12])) / os.sysconf("SC_CLK_TCK")


def cost(action, *args):
    """The daemon's processor time for an action, which a busy machine alters less than the clock's."""
    before = cpu_seconds()
    action(*args)
    return cpu_seconds() - before


def check_cost(when, action, limit):
    spent = cost(action)
    assert spent < limit, f"a load {when} took {spent:.1f} s, and the limit is {limit:.1f} s"


def load():
    expect("load ward.json", "Loaded 1,001 people.")


def load_among_callers():
    def keep_asking():
        while not loading.done():
            expect("show 1", "Opening 1:")

    with concurrent.futures.ThreadPoolExecutor(4) as pool:
        loading = pool.submit(load)
        for caller in [loading] + [pool.submit(keep_asking) for _ in range(3)]:
            caller.result()


def check_load_time():
    staff = [nurse(n) for n in range(1000)]
    write_ward(staff)
    first_load = cost(expect, "load ward.json", "Loaded 1,000 people.")
    expect("sick n0 2431-03-03T00:00 2432-03-01T00:00", "\nOpening ", 156)
    listing = cost(expect, "list", "nobody can be asked now", 156)
    limit = 3 * (first_load + listing) + 2

    # The first of these also counts what the other callers cost.
    write_ward(staff + [{"name": "new", "contact": "+1", "roles": ["porter"]}])
    check_cost("among other callers", load_among_callers, 3 * limit)
    write_ward(staff + [{"name": "new", "contact": "+1", "roles": ["nurse"]}])
    check_cost("alone", load, limit)
    check_cost("while the new nurse's offers go out", load, limit)


os.environ["TZ"] = "UTC"
with running_daemon("true") as daemon:
    check_load_time()
