#!/usr/bin/env python3
# Runs the built program on shops with 40 tickets, ten of them rush, and 30 lines of up to 10 soles.
# Each has ten seconds, and is compared with the same shop where nobody is in a hurry.
import random

from choosy_shop import check, choosy_shop, place


# Returns the counts of jobs, substitutes and rush jobs.
def counts(jobs, requests, soles, rush):
    places = [place(requests[name], soles[left]) for name, (left, _) in jobs.items()]
    return len(jobs), sum(at > 0 for at in places), len(rush.intersection(jobs))


def main():
    gained = 0
    for seed in range(200):
        tickets, requests, soles, stock = choosy_shop(seed)
        if seed % 2 == 1:
            requests = dict.fromkeys(tickets, ([], []))

        rush = set(random.Random(seed).sample(sorted(tickets), 10))
        before = counts(check(tickets, requests, soles, stock), requests, soles, rush)
        after = counts(check(tickets, requests, soles, stock, rush), requests, soles, rush)
        assert after[:2] == before[:2] and after[2] >= before[2], seed
        gained += after[2] > before[2]

    assert gained >= 50, gained


if __name__ == "__main__":
    main()
