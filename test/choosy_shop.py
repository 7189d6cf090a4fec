#!/usr/bin/env python3
# Runs the built program on shops with 40 tickets, most with requests, and 30 lines of up to 10
# soles. Each has ten seconds.
import collections
import os
import random
import re
import subprocess

from busy_shop import MARGIN, area, pairs_for, shoe, ticket, write

MATERIALS = ["leather", "rubber", "crepe", "cork", "eva", "felt"]


def draw_request(rng, materials):
    names = rng.sample(materials, rng.randint(0, len(materials)))
    if rng.random() < 0.5:
        names.sort(key=materials.index)  # Many customers want the same thing first.

    return names, sorted(rng.choices([4, 5, 6], k=2)) if rng.random() < 0.3 else []


def choosy_shop(seed):
    rng = random.Random(seed)
    materials = MATERIALS[:rng.randint(2, 6)]
    spare, most = rng.choice([6, 15, 40]), rng.choice([3, 5, 10])
    tickets = {f"T{n}": ticket(rng) for n in range(40)}
    requests = {name: draw_request(rng, materials) for name in tickets}
    soles = {f"S{n}": (*(size + spare for size in shoe(rng)), rng.choice(materials),
                       rng.randint(4, 6)) for n in range(30)}
    stock = collections.Counter({name: rng.randint(1, most) for name in soles})
    return tickets, requests, soles, stock


# Returns the sole's place on the request's list, or None if it isn't accepted.
def place(request, sole):
    (names, ends), (material, thickness) = request, sole[2:]
    if (ends and not ends[0] <= thickness <= ends[1]) or (names and material not in names):
        return None

    return names.index(material) if names else 0


# Returns each job's pair of soles, by its ticket's id.
def check(tickets, requests, soles, stock, rush=()):
    write("tickets", "id,left_length,left_width,right_length,right_width,material,thickness,rush",
          {name: (*tickets[name], "|".join(names), " to ".join(map(str, ends)),
                  "yes" if name in rush else "")
           for name, (names, ends) in requests.items()})
    write("soles", "id,length,width,material,thickness,quantity",
          {name: (*sole, stock[name]) for name, sole in soles.items()})
    command = [os.environ["PROGRAM"], "tickets", "soles", "--margin", str(MARGIN)]
    printed = subprocess.check_output(command, text=True, timeout=10)

    rows = [re.split("  +", line) for line in printed.splitlines() if line.startswith("T")]
    names = {f"{name} (rush)" if name in rush else name: name for name in tickets}
    assert sorted(row[0] for row in rows) == sorted(names)
    rows = [[names[title], *cells] for title, *cells in rows]
    jobs = {row[0]: (row[1].split()[0], row[2].split()[0]) for row in rows if len(row) == 5}
    promised = collections.Counter(sole for pair in jobs.values() for sole in pair)
    assert not promised - stock

    for name, *cells in rows:
        shelf = stock - promised + collections.Counter(jobs.get(name))
        free = pairs_for(soles, shelf, tickets[name])
        if name in jobs:
            places = {pair: place(requests[name], soles[pair[0]]) for pair in free}
            ranks = {pair: (at, area(soles, pair)) for pair, at in places.items() if at is not None}
            assert ranks[jobs[name]] == min(ranks.values()), name
            assert ("instead of" in cells[2]) == (places[jobs[name]] > 0), name
        else:
            kinds = sorted({soles[left][2:] for left, _ in free})
            offers = ", ".join(f"{material} {thickness} mm" for material, thickness in kinds)
            assert cells[0].partition("; could offer ")[2] == offers, name

    return jobs


if __name__ == "__main__":
    for seed in range(200):
        check(*choosy_shop(seed))
