#!/usr/bin/env python3
# Runs the built program on shops with 40 tickets, most with requests, and 30 lines of up to 10
# soles. Each has ten seconds.
from checks import checked_jobs
from shops import choosy_shop

for seed in range(200):
    checked_jobs(choosy_shop(seed), seconds=10)
