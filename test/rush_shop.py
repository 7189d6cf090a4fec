#!/usr/bin/env python3
# Runs the built program on shops with 40 tickets, ten of them rush, and 30 lines of up to 10 soles.
# Each has ten seconds, and is compared with the same shop where nobody is in a hurry.
import dataclasses
import random

from checks import checked_jobs, place
from shops import NO_REQUEST, choosy_shop


# Plans the shop, and returns its counts of jobs, of substitutes and of jobs for these tickets.
def counts(shop, rush):
    jobs = checked_jobs(shop, seconds=10)
    substitutes = sum(place(shop, name, pair) > 0 for name, pair in jobs.items())
    return len(jobs), substitutes, len(rush.intersection(jobs))


gained = 0
for seed in range(200):
    unhurried = choosy_shop(seed)
    if seed % 2 == 1:
        unhurried.requests = dict.fromkeys(unhurried.tickets, NO_REQUEST)

    rush = frozenset(random.Random(seed).sample(sorted(unhurried.tickets), 10))
    before = counts(unhurried, rush)
    after = counts(dataclasses.replace(unhurried, rush=rush), rush)
    assert after[:2] == before[:2] and after[2] >= before[2], seed
    gained += after[2] > before[2]

assert gained >= 50, gained
