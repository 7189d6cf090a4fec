#!/usr/bin/env python3
# Runs the built program on busy shops, and checks the printed plan against the files.
import random

from checks import checked_jobs
from shops import MARGIN, Shop, draw_tickets, shoe


def blank(rng, length, width, kind):
    spare = 2 * MARGIN
    return (length + spare + rng.randint(0, 8), width + spare + rng.randint(0, 5),
            f"material{kind // 2}", 4 + kind % 2)


for kinds in [1, 4, 12]:
    rng = random.Random(kinds)

    # Each ticket has a pair that was cut for it, and there's no other stock, so all can be done.
    tickets = draw_tickets(rng, 60)
    stock = []
    for sizes in tickets.values():
        kind = rng.randrange(kinds)
        stock += [blank(rng, *sizes[:2], kind), blank(rng, *sizes[2:], kind)]

    assert len(checked_jobs(Shop(tickets, {f"S{n}": sole for n, sole in enumerate(stock)}))) == 60

    # Here the stock has nothing to do with the tickets.
    tickets = draw_tickets(rng, 100)
    soles = {f"S{n}": blank(rng, *shoe(rng), rng.randrange(kinds)) for n in range(300)}
    assert len(checked_jobs(Shop(tickets, soles))) > 0

    # Here the stock is scarce, so many jobs have soles that a leftover ticket could have used.
    assert len(checked_jobs(Shop(tickets, dict(list(soles.items())[:60])))) > 0
