# Draws shops for the scripts.
import collections
import dataclasses
import random

MARGIN = 3
MATERIALS = ["leather", "rubber", "crepe", "cork", "eva", "felt"]
NO_REQUEST = [], []


# Each dict is by id. A shop with no quantities, or no requests, gets files without those columns.
@dataclasses.dataclass
class Shop:
    tickets: dict  # The left shoe's length and width, and then the right one's.
    soles: dict  # A line's length, width, material and thickness.
    quantities: dict = None
    requests: dict = None  # The materials, and the two ends of the thickness. Either may be empty.
    rush: frozenset = frozenset()

    # How many soles each line has.
    def stock(self):
        return collections.Counter(self.quantities or self.soles.keys())

    def request(self, name):
        return self.requests[name] if self.requests else NO_REQUEST


def shoe(rng):
    length = rng.randint(225, 305)
    return length, round(length * 0.36) + rng.randint(-7, 7)


def ticket(rng):
    length, width = shoe(rng)
    return length, width, length + rng.randint(-9, 9), width + rng.randint(-3, 3)


def draw_tickets(rng, count):
    return {f"T{n}": ticket(rng) for n in range(count)}


# There are just two soles for each ticket, each barely fits some shoe, and their kinds are mixed up.
def tight_shop(seed, ticket_count):
    rng = random.Random(seed)
    kinds = rng.choice([2, 3, 4, 6, 9])
    unevenness = rng.choice([1, 2, 5, 10, 20])
    slack = rng.choice([0, 2, 5, 10])
    tickets, soles = {}, {}
    for n in range(ticket_count):
        length = 232 + sum(rng.randint(0, 36) for _ in range(2))
        left = length, round(length * 0.36) + rng.randint(-7, 7)
        right = (left[0] + rng.randint(-2 * unevenness, 2 * unevenness),
                 left[1] + rng.randint(-unevenness, unevenness))
        tickets[f"T{n}"] = left + right
        for foot in [left, right]:
            sizes = [size + 2 * MARGIN + rng.randint(0, slack) for size in foot]
            soles[f"S{len(soles)}"] = (*sizes, f"material{rng.randrange(kinds)}", 4)

    return Shop(tickets, soles)


def draw_request(rng, materials):
    names = rng.sample(materials, rng.randint(0, len(materials)))
    if rng.random() < 0.5:
        names.sort(key=materials.index)  # Many customers want the same thing first.

    return names, sorted(rng.choices([4, 5, 6], k=2)) if rng.random() < 0.3 else []


# There are 40 tickets, most with requests, and 30 lines of up to 10 soles.
def choosy_shop(seed):
    rng = random.Random(seed)
    materials = MATERIALS[:rng.randint(2, 6)]
    spare, most = rng.choice([6, 15, 40]), rng.choice([3, 5, 10])
    tickets = draw_tickets(rng, 40)
    requests = {name: draw_request(rng, materials) for name in tickets}
    soles = {f"S{n}": (*(size + spare for size in shoe(rng)), rng.choice(materials),
                       rng.randint(4, 6)) for n in range(30)}
    quantities = {name: rng.randint(1, most) for name in soles}
    return Shop(tickets, soles, quantities, requests)
