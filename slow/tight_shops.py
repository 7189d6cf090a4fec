#!/usr/bin/env python3
# Checks the plans for 1,000 tight shops, each of which has two minutes. Only a few in a thousand
# are hard, and any change to the advice changes which, so run this after such a change:
#
#     stet build && PROGRAM=$PWD/tmp/main slow/tight_shops.py
import multiprocessing
import os
import pathlib
import sys
import tempfile

sys.path.insert(0, str(pathlib.Path(__file__).resolve().parent.parent / "test"))
from checks import checked_jobs
from shops import tight_shop


def check(seed):
    with tempfile.TemporaryDirectory() as folder:
        os.chdir(folder)
        try:
            checked_jobs(tight_shop(seed, 50))
        except Exception as failure:
            return f"seed {seed}: {failure!r}"


if __name__ == "__main__":
    with multiprocessing.Pool() as pool:
        failures = [failure for failure in pool.map(check, range(1000), chunksize=1) if failure]

    sys.exit("\n".join(failures) or 0)
