#!/usr/bin/env python3
# Runs the built program on shops that are hard to plan, since they have barely enough stock.
import csv
import pathlib

from checks import checked_jobs
from shops import Shop, tight_shop


def saved(name):
    with open(pathlib.Path(__file__).parent / name) as file:
        _, *rows = csv.reader(file)

    return {row[0]: tuple(int(cell) if cell.isdigit() else cell for cell in row[1:]) for row in rows}


# In this shop, rounding errors grow large enough to pass for gains.
assert len(checked_jobs(Shop(saved("circling/tickets.csv"), saved("circling/soles.csv")))) == 79

# In these, parts of jobs add up to one job more than any plan has.
for seed, most in [(161, 45), (564, 48), (3714, 45)]:
    assert len(checked_jobs(tight_shop(seed, 50))) == most, seed
