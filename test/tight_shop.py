#!/usr/bin/env python3
# Runs the built program on shops that are hard to plan: there are just two soles for each ticket,
# each barely fits some shoe, and their kinds are mixed up.
import csv
import pathlib
import random

from busy_shop import MARGIN, count_jobs


def tight_shop(seed, ticket_count):
    rng = random.Random(seed)
    kinds = rng.choice([2, 3, 4, 6, 9])
    unevenness = rng.choice([1, 2, 5, 10, 20])
    slack = rng.choice([0, 2, 5, 10])
    tickets, soles = {}, {}
    for n in range(ticket_count):
        length = 232 + sum(rng.randint(0, 36) for _ in range(2))
        left = length, round(length * 0.36) + rng.randint(-7, 7)
        right = (left[0] + rng.randint(-2 * unevenness, 2 * unevenness),
                 left[1] + rng.randint(-unevenness, unevenness))
        tickets[f"T{n}"] = left + right
        for shoe in [left, right]:
            sizes = [size + 2 * MARGIN + rng.randint(0, slack) for size in shoe]
            soles[f"S{len(soles)}"] = (*sizes, f"material{rng.randrange(kinds)}", 4)

    return tickets, soles


def saved(name):
    with open(pathlib.Path(__file__).parent / name) as file:
        _, *rows = csv.reader(file)

    return {row[0]: tuple(int(cell) if cell.isdigit() else cell for cell in row[1:]) for row in rows}


def main():
    # In this shop, rounding errors grow large enough to pass for gains.
    assert count_jobs(saved("circling/tickets.csv"), saved("circling/soles.csv")) == 79

    # In these, parts of jobs add up to one job more than any plan has.
    for seed, most in [(161, 45), (564, 48), (3714, 45)]:
        assert count_jobs(*tight_shop(seed, 50)) == most, seed


if __name__ == "__main__":
    main()
