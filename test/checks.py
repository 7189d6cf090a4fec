# Checks a printed plan against the shop. It can't tell whether a plan has the most jobs, so a script
# that knows how many there should be has to check that.
import collections
import re

import program
from shops import MARGIN


# Runs the program, checks its report, and returns each job's pair of soles by its ticket's id.
def checked_jobs(shop, seconds=120):
    report = program.run(shop, seconds)
    names = {f"{name} (rush)" if name in shop.rush else name: name for name in shop.tickets}
    assert sorted(title for title, *_ in report.rows) == sorted(names)
    rows = {names[title]: cells for title, *cells in report.rows}
    jobs = {name: (cells[0].split()[0], cells[1].split()[0])
            for name, cells in rows.items() if len(cells) == 4}
    assert report.summary.startswith(f"{len(jobs)} of {len(shop.tickets)} tickets")

    promised = collections.Counter(sole for pair in jobs.values() for sole in pair)
    assert not promised - shop.stock()
    unused = shop.stock() - promised

    for name, cells in rows.items():
        if name in jobs:
            check_job(shop, name, jobs[name], unused, cells)
        else:
            [why] = cells
            reason, _, offers = why.partition("; could offer ")
            check_reason(shop, name, jobs, unused, reason)
            check_offers(shop, name, unused, offers)

    return jobs


def check_job(shop, name, pair, unused, cells):
    material, thickness = shop.soles[pair[0]][2:]
    if place(shop, name, pair):
        material += f" (instead of {shop.request(name)[0][0]})"

    labels = [f"{sole} ({shop.soles[sole][0]} x {shop.soles[sole][1]})" for sole in pair]
    assert cells == labels + [material, f"{thickness} mm"], name

    free = accepted_pairs(shop, name, unused + collections.Counter(pair))
    ranks = {other: (place(shop, name, other), area(shop, other)) for other in free}
    assert pair in ranks and ranks[pair] == min(ranks.values()), name


# The wording of the other reasons is checked on small shops, in src/audit.tests.
def check_reason(shop, name, jobs, unused, reason):
    pairs = accepted_pairs(shop, name, shop.stock())
    if not pairs:
        assert "went to" not in reason, reason
        return

    assert not any(has_pair(unused, *pair) for pair in pairs), reason
    wanted = {sole for pair in pairs for sole in pair}
    rivals = [rival for rival, pair in jobs.items() if wanted.intersection(pair)]
    if len(rivals) > 5:
        assert reason.endswith(f"went to one of {len(rivals)} other jobs"), reason
    else:
        assert re.findall(r"T\d+", reason) == rivals, reason


def check_offers(shop, name, unused, offers):
    kinds = sorted({shop.soles[left][2:] for left, _ in fitting_pairs(shop, name, unused)})
    assert offers == ", ".join(f"{material} {thickness} mm" for material, thickness in kinds), name


def accepted_pairs(shop, name, shelf):
    return [pair for pair in fitting_pairs(shop, name, shelf) if place(shop, name, pair) is not None]


def fitting_pairs(shop, name, shelf):
    sizes = shop.tickets[name]
    rights = fitting(shop, sizes[2:])
    return [(left, right) for left in fitting(shop, sizes[:2]) for right in rights
            if has_pair(shelf, left, right) and shop.soles[left][2:] == shop.soles[right][2:]]


def fitting(shop, shoe):
    return [name for name, sole in shop.soles.items()
            if sole[0] >= shoe[0] + 2 * MARGIN and sole[1] >= shoe[1] + 2 * MARGIN]


# The shelf says how many soles each line has.
def has_pair(shelf, left, right):
    return shelf[left] >= 2 if left == right else shelf[left] >= 1 and shelf[right] >= 1


# Returns the place of the pair's material on the ticket's list, or None if it isn't accepted.
def place(shop, name, pair):
    (materials, ends), (material, thickness) = shop.request(name), shop.soles[pair[0]][2:]
    if (ends and not ends[0] <= thickness <= ends[1]) or (materials and material not in materials):
        return None

    return materials.index(material) if materials else 0


def area(shop, pair):
    return sum(shop.soles[name][0] * shop.soles[name][1] for name in pair)
