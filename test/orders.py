#!/usr/bin/env python3
"""Checks that the built program, $PROGRAM, takes about as long on a crowded channel whose filings
are in order as on the same ones shuffled. It compares processor time, which other load hardly
changes."""
import datetime
import json
import math
import os
import random
import resource
import shutil
import subprocess


def grid(size, width):
    """Sites a kilometre apart, row by row."""
    return [(i % width * 1000, i // width * 1000) for i in range(size)]


def scattered(size):
    """Random sites, from south to north."""
    rng = random.Random(3)
    sites = [(rng.randrange(80_000), rng.randrange(140_000)) for _ in range(size)]
    return sorted(sites, key=lambda site: site[1])


def outward(size, width):
    """A grid that grows from its middle."""
    middle = width * 500
    return sorted(grid(size, width), key=lambda site: math.dist(site, (middle, middle)))


def by_name(sites):
    return [(site, "2026-10-01") for site in sites]


def by_date(sites):
    """The dates rise through a quarter, and the names are in no order."""
    start = datetime.date(2026, 10, 1)
    filings = [(site, str(start + datetime.timedelta(days=92 * i // len(sites))))
               for i, site in enumerate(sites)]
    return random.Random(2).sample(filings, len(filings))


def against_names(sites):
    """Each site has a date of its own, and the first name has the last date."""
    start = datetime.date(1990, 1, 1)
    return [(site, str(start + datetime.timedelta(days=i))) for i, site in enumerate(sites)][::-1]


def seconds_used():
    usage = resource.getrusage(resource.RUSAGE_CHILDREN)
    return usage.ru_utime + usage.ru_stime


def audit(filings):
    """Returns what the audit printed, and the seconds that it took."""
    os.mkdir("in")
    for i, ((easting, northing), filed) in enumerate(filings):
        with open(f"in/{i:05}.json", "w") as file:
            file.write(json.dumps(dict(region="N", band="FM", channel=7, easting=easting,
                                       northing=northing, radius=700, filed=filed)))
    started = seconds_used()
    printed = subprocess.check_output(
        [os.environ["PROGRAM"], "in", "--bands", "bands.csv", "--out", "out"], text=True)
    shutil.rmtree("in")
    shutil.rmtree("out")
    return printed, seconds_used() - started


def time_shuffled(sites):
    return audit(by_name(random.Random(1).sample(sites, len(sites))))[1]


def check(label, filings, shuffled_seconds):
    printed, seconds = audit(filings)
    times = f"{label}: {seconds:.2f} s, against {shuffled_seconds:.2f} s shuffled"
    assert seconds <= 3 * shuffled_seconds + 1, times
    print(times, flush=True)
    return printed


with open("bands.csv", "w") as bands:
    bands.write("band,coordination_distance\nFM,1000\n")

layouts = dict(rows=grid(10_000, 100), scattered=scattered(10_000), outward=outward(10_000, 100))
for layout, sites in layouts.items():
    shuffled_seconds = time_shuffled(sites)
    for order in [by_name, by_date, against_names]:
        check(f"{layout}, {order.__name__}", order(sites), shuffled_seconds)

network = grid(20_000, 160)
printed = check("a planned network", by_name(network), time_shuffled(network))
assert printed == "20000 filings: 2268 admitted, 17732 rejected\n", printed
