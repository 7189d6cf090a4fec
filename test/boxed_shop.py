#!/usr/bin/env python3
# Runs the built program on shops whose lines of stock have quantities.
import random

from busy_shop import count_jobs, ticket
from tight_shop import tight_shop


def five_sizes_in_six_materials():
    return {f"S{kind}{size}": (250 + 20 * size, 95 + 8 * size, f"material{kind}", 4)
            for kind in range(6) for size in range(5)}


# Keeps some of a tight shop's lines, with about two soles for each ticket among them.
def tight_boxed_shop(seed, ticket_count):
    tickets, soles = tight_shop(seed, ticket_count)
    rng = random.Random(seed)
    typical = rng.choice([1, 2, 3, 5])
    names = rng.sample(sorted(soles), len(soles) // typical)
    quantities = {name: rng.randint(0, 2 * typical) for name in names}
    return tickets, {name: soles[name] for name in names}, quantities


def one_per_line(soles, quantities):
    return {f"{name}-{n}": sole for name, sole in soles.items() for n in range(quantities[name])}


def main():
    rng = random.Random(1)
    tickets = {f"T{n}": ticket(rng) for n in range(40)}
    soles = five_sizes_in_six_materials()
    for quantity in [1000, 10**6, 10**30]:
        assert count_jobs(tickets, soles, dict.fromkeys(soles, quantity), seconds=10) == 40

    for seed in range(20):
        tickets, soles, quantities = tight_boxed_shop(seed, 30)
        expected = count_jobs(tickets, one_per_line(soles, quantities))
        assert count_jobs(tickets, soles, quantities) == expected, seed


if __name__ == "__main__":
    main()
