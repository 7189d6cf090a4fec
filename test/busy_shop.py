#!/usr/bin/env python3
# Runs the built program on busy shops, and checks the printed plan against the files.
import os
import random
import re
import subprocess

MARGIN = 3


def shoe(rng):
    length = rng.randint(225, 305)
    return length, round(length * 0.36) + rng.randint(-7, 7)


def ticket(rng):
    length, width = shoe(rng)
    return length, width, length + rng.randint(-9, 9), width + rng.randint(-3, 3)


def blank(rng, length, width, kind):
    spare = 2 * MARGIN
    return (length + spare + rng.randint(0, 8), width + spare + rng.randint(0, 5),
            f"material{kind // 2}", 4 + kind % 2)


def write(path, header, rows):
    with open(path, "w") as file:
        print(header, file=file)
        for name, cells in rows.items():
            print(name, *cells, sep=",", file=file)


def count_jobs(tickets, soles):
    write("tickets", "id,left_length,left_width,right_length,right_width", tickets)
    write("soles", "id,length,width,material,thickness", soles)
    command = [os.environ["PROGRAM"], "tickets", "soles", "--margin", str(MARGIN)]
    printed = subprocess.check_output(command, text=True, timeout=120)

    jobs = re.findall(r"^(T\d+) +(S\d+) \(.*?\) +(S\d+) ", printed, re.M)
    for name, left, right in jobs:
        sizes = soles[left][:2] + soles[right][:2]
        assert all(have >= need + 2 * MARGIN for have, need in zip(sizes, tickets[name])), name
        assert soles[left][2:] == soles[right][2:], name

    assert len({sole for job in jobs for sole in job[1:]}) == 2 * len(jobs)
    assert sorted(re.findall(r"^T\d+", printed, re.M)) == sorted(tickets)
    assert printed.startswith(f"{len(jobs)} of {len(tickets)} tickets")
    return len(jobs)


for kinds in [1, 4, 12]:
    rng = random.Random(kinds)

    # Each ticket has a pair that was cut for it, and there's no other stock, so all can be done.
    tickets = {f"T{n}": ticket(rng) for n in range(60)}
    stock = []
    for sizes in tickets.values():
        kind = rng.randrange(kinds)
        stock += [blank(rng, *sizes[:2], kind), blank(rng, *sizes[2:], kind)]

    assert count_jobs(tickets, {f"S{n}": sole for n, sole in enumerate(stock)}) == 60

    # Here the stock has nothing to do with the tickets.
    tickets = {f"T{n}": ticket(rng) for n in range(100)}
    soles = {f"S{n}": blank(rng, *shoe(rng), rng.randrange(kinds)) for n in range(300)}
    assert count_jobs(tickets, soles) > 0
