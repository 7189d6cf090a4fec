#!/usr/bin/env python3
# Runs the built program on shops whose lines of stock have quantities.
import random

from checks import checked_jobs
from shops import Shop, draw_tickets, tight_shop


def five_sizes_in_six_materials():
    return {f"S{kind}{size}": (250 + 20 * size, 95 + 8 * size, f"material{kind}", 4)
            for kind in range(6) for size in range(5)}


# Keeps some of a tight shop's lines, with about two soles for each ticket among them.
def tight_boxed_shop(seed, ticket_count):
    tight = tight_shop(seed, ticket_count)
    rng = random.Random(seed)
    typical = rng.choice([1, 2, 3, 5])
    names = rng.sample(sorted(tight.soles), len(tight.soles) // typical)
    quantities = {name: rng.randint(0, 2 * typical) for name in names}
    return Shop(tight.tickets, {name: tight.soles[name] for name in names}, quantities)


def one_per_line(shop):
    return Shop(shop.tickets, {f"{name}-{n}": sole for name, sole in shop.soles.items()
                               for n in range(shop.quantities[name])})


tickets = draw_tickets(random.Random(1), 40)
soles = five_sizes_in_six_materials()
for quantity in [1000, 10**6, 10**30]:
    assert len(checked_jobs(Shop(tickets, soles, dict.fromkeys(soles, quantity)), seconds=10)) == 40

for seed in range(20):
    boxed = tight_boxed_shop(seed, 30)
    assert len(checked_jobs(one_per_line(boxed))) == len(checked_jobs(boxed)), seed
