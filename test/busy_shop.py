#!/usr/bin/env python3
# Runs the built program on busy shops, and checks the printed plan against the files.
import collections
import os
import random
import re
import subprocess

MARGIN = 3


def shoe(rng):
    length = rng.randint(225, 305)
    return length, round(length * 0.36) + rng.randint(-7, 7)


def ticket(rng):
    length, width = shoe(rng)
    return length, width, length + rng.randint(-9, 9), width + rng.randint(-3, 3)


def blank(rng, length, width, kind):
    spare = 2 * MARGIN
    return (length + spare + rng.randint(0, 8), width + spare + rng.randint(0, 5),
            f"material{kind // 2}", 4 + kind % 2)


def write(path, header, rows):
    with open(path, "w") as file:
        print(header, file=file)
        for name, cells in rows.items():
            print(name, *cells, sep=",", file=file)


def size(sizes):
    return f"{sizes[0]} x {sizes[1]}"


def area(soles, pair):
    return sum(soles[name][0] * soles[name][1] for name in pair)


def fitting(soles, shoe):
    return [name for name, sole in soles.items()
            if sole[0] >= shoe[0] + 2 * MARGIN and sole[1] >= shoe[1] + 2 * MARGIN]


# The stock says how many soles each line has.
def has_pair(stock, left, right):
    return stock[left] >= 2 if left == right else stock[left] >= 1 and stock[right] >= 1


def pairs_for(soles, stock, sizes):
    rights = fitting(soles, sizes[2:])
    return [(left, right) for left in fitting(soles, sizes[:2]) for right in rights
            if has_pair(stock, left, right) and soles[left][2:] == soles[right][2:]]


# The wording of the other reasons is checked on small shops, in src/audit.tests.
def check_reason(soles, stock, sizes, jobs, unused, reason):
    pairs = pairs_for(soles, stock, sizes)
    if not pairs:
        assert "went to" not in reason, reason
        return

    assert not any(has_pair(unused, *pair) for pair in pairs), reason
    wanted = {sole for pair in pairs for sole in pair}
    rivals = [name for name, pair in jobs.items() if wanted.intersection(pair)]
    if len(rivals) > 5:
        assert reason.endswith(f"went to one of {len(rivals)} other jobs"), reason
    else:
        assert re.findall(r"T\d+", reason) == rivals, reason


def count_jobs(tickets, soles, quantities=None, seconds=120):
    write("tickets", "id,left_length,left_width,right_length,right_width", tickets)
    if quantities:
        lines = {name: (*sole, quantities[name]) for name, sole in soles.items()}
        write("soles", "id,length,width,material,thickness,quantity", lines)
    else:
        write("soles", "id,length,width,material,thickness", soles)

    command = [os.environ["PROGRAM"], "tickets", "soles", "--margin", str(MARGIN)]
    printed = subprocess.check_output(command, text=True, timeout=seconds)

    rows = [re.split("  +", line) for line in printed.splitlines() if line.startswith("T")]
    assert sorted(row[0] for row in rows) == sorted(tickets)
    jobs = {row[0]: (row[1].split()[0], row[2].split()[0]) for row in rows if len(row) == 5}
    stock = collections.Counter(quantities or soles.keys())
    promised = collections.Counter(sole for pair in jobs.values() for sole in pair)
    assert all(count <= stock[sole] for sole, count in promised.items())
    unused = stock - promised
    assert printed.startswith(f"{len(jobs)} of {len(tickets)} tickets")

    for name, *cells in rows:
        if name not in jobs:
            check_reason(soles, stock, tickets[name], jobs, unused, *cells)
            continue

        material, thickness = soles[jobs[name][0]][2:]
        labels = [f"{sole} ({size(soles[sole])})" for sole in jobs[name]]
        assert cells == labels + [material, f"{thickness} mm"], name

        free = pairs_for(soles, unused + collections.Counter(jobs[name]), tickets[name])
        assert jobs[name] in free, name
        assert area(soles, jobs[name]) == min(area(soles, pair) for pair in free), name

    return len(jobs)


def main():
    for kinds in [1, 4, 12]:
        rng = random.Random(kinds)

        # Each ticket has a pair that was cut for it, and there's no other stock, so all can be done.
        tickets = {f"T{n}": ticket(rng) for n in range(60)}
        stock = []
        for sizes in tickets.values():
            kind = rng.randrange(kinds)
            stock += [blank(rng, *sizes[:2], kind), blank(rng, *sizes[2:], kind)]

        assert count_jobs(tickets, {f"S{n}": sole for n, sole in enumerate(stock)}) == 60

        # Here the stock has nothing to do with the tickets.
        tickets = {f"T{n}": ticket(rng) for n in range(100)}
        soles = {f"S{n}": blank(rng, *shoe(rng), rng.randrange(kinds)) for n in range(300)}
        assert count_jobs(tickets, soles) > 0

        # Here the stock is scarce, so many jobs have soles that a leftover ticket could have used.
        assert count_jobs(tickets, dict(list(soles.items())[:60])) > 0


if __name__ == "__main__":
    main()
