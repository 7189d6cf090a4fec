# Writes a shop's files in the working folder, runs $PROGRAM on them, and parses what it prints.
import dataclasses
import os
import re
import subprocess

from shops import MARGIN


@dataclasses.dataclass
class Report:
    summary: str
    rows: list  # The cells of each ticket's row, in either table.


def write(path, header, rows):
    with open(path, "w") as file:
        print(header, file=file)
        for name, cells in rows.items():
            print(name, *cells, sep=",", file=file)


def write_tickets(path, shop):
    header, rows = "id,left_length,left_width,right_length,right_width", shop.tickets
    if shop.requests or shop.rush:
        header += ",material,thickness,rush"
        rows = {name: (*sizes, *request_cells(shop, name)) for name, sizes in rows.items()}

    write(path, header, rows)


def request_cells(shop, name):
    materials, ends = shop.request(name)
    return "|".join(materials), " to ".join(map(str, ends)), "yes" if name in shop.rush else ""


def write_soles(path, shop):
    header, rows = "id,length,width,material,thickness", shop.soles
    if shop.quantities:
        header += ",quantity"
        rows = {name: (*sole, shop.quantities[name]) for name, sole in rows.items()}

    write(path, header, rows)


def run(shop, seconds):
    write_tickets("tickets", shop)
    write_soles("soles", shop)
    command = [os.environ["PROGRAM"], "tickets", "soles", "--margin", str(MARGIN)]
    lines = subprocess.check_output(command, text=True, timeout=seconds).splitlines()
    return Report(lines[0], [re.split("  +", line) for line in lines if line.startswith("T")])
