#!/usr/bin/env python3
"""Audits large folders with the built program, $PROGRAM, and compares the reports with a plain
audit's. Each folder is audited on one core and on all of them."""
import collections
import csv
import datetime
import json
import os
import random
import subprocess
import time

DISTANCES = {"FM": 20_000, "UHF": 8_000, "PMR": 0}


def filing(easting, northing, radius, day, band="PMR", channel=1, region="North"):
    filed = datetime.date(2000, 1, 1) + datetime.timedelta(days=day)
    return dict(region=region, band=band, channel=channel, easting=easting, northing=northing,
                radius=radius, filed=str(filed))


def quarter(size, rng):
    """Filings from all over the country, on many channels."""
    return [
        filing(rng.randrange(700_000), rng.randrange(1_300_000), rng.randrange(60_000),
               rng.randrange(90), rng.choice(list(DISTANCES)), rng.randrange(20),
               f"Region {rng.randrange(12)}")
        for _ in range(size)
    ]


def chain(size):
    """Each filing clashes with the next, and is dated after it. Taken in order of their names,
    each would overturn every decision so far."""
    return [filing(20 * i, 0, 10, size - i) for i in range(size)]


def pile(size):
    """Every filing clashes with every other."""
    return [filing(i, 0, size, size - i) for i in range(size)]


def grid(size):
    """A planned network, numbered row by row and filed on one day."""
    return [filing(i % 70 * 1000, i // 70 * 1000, 1200, 0) for i in range(size)]


def clash(a, b):
    reach = a["radius"] + b["radius"] + DISTANCES[a["band"]]
    return (a["easting"] - b["easting"]) ** 2 + (a["northing"] - b["northing"]) ** 2 <= reach ** 2


def marked(cell):
    """A spreadsheet could take a leading line break for the start of a formula."""
    return "'" + cell if cell.startswith("\n") else cell


def row_of(name, form):
    return [marked(name)] + [str(value) for value in form.values()]


def plain_audit(filings, standing):
    holdings = collections.defaultdict(list)
    counts = collections.defaultdict(lambda: [0, 0, 0])
    register, rejections = [], []
    for name, old in standing.items():
        holdings[old["band"], old["channel"]].append((name, old))
        register.append(row_of(name, old))
    for name in sorted(filings, key=lambda name: (filings[name]["filed"], name.encode())):
        new = filings[name]
        on_channel = holdings[new["band"], new["channel"]]
        clashes = [other for other, held in on_channel if clash(held, new)]
        row = row_of(name, new)
        counts[new["region"]][0] += 1
        counts[new["region"]][2 if clashes else 1] += 1
        if clashes:
            rejections.append(row + [marked(" / ".join(clashes))])
        else:
            on_channel.append((name, new))
            register.append(row)
    tally = [[region] + [str(n) for n in counts[region]] for region in sorted(counts)]
    return dict(register=register, rejections=rejections, tally=tally)


def numbered(forms):
    return {f"{i:06}.json": form for i, form in enumerate(forms)}


def ties(size, rng):
    """Crowded filings from just two days, with names that collations disagree about, or that need
    quotes in a CSV file."""
    pieces = ["a", "B", "z", "é", "Ø", "\uff21", "\U0001f4fb", "9", "10", "_", " ", ",", '"', "\n"]
    return {
        "".join(rng.choices(pieces, k=3)) + f"#{i}":
            filing(rng.randrange(2_000), 0, 10, rng.randrange(2), region=rng.choice(pieces[:7]))
        for i in range(size)
    }


def granted(size, rng):
    """Holdings that don't clash, over 120 channels, and in no order."""
    holdings = [
        (f"granted {i}.json",
         filing(i // 120 % 22 * 32_000, i // 120 // 22 * 32_000, rng.randrange(6_000),
                rng.randrange(9_000), list(DISTANCES)[i % 3], i // 3 % 40))
        for i in range(size)
    ]
    rng.shuffle(holdings)
    return dict(holdings)


def save_register(path, holdings):
    with open(path, "w", newline="", encoding="utf-8-sig") as file:
        header = ["filing", *filing(0, 0, 0, 0)]
        csv.writer(file).writerows([header, *(row_of(*holding) for holding in holdings.items())])


def save_in_parts(option, holdings, parts):
    """Returns the arguments that give the parts in order."""
    rows, arguments = list(holdings.items()), []
    for part in range(parts):
        path = f"{option}-{part}.csv"
        save_register(path, dict(rows[len(rows) * part // parts:len(rows) * (part + 1) // parts]))
        arguments += [f"--{option}", path]
    return arguments


def check(folder, filings, register=None, ended=None, parts=1):
    os.mkdir(folder)
    for name, form in filings.items():
        with open(f"{folder}/{name}".encode(), "w") as file:
            json.dump(form, file)
    standing = {name: old for name, old in (register or {}).items() if name not in ended}
    expected = plain_audit(filings, standing)
    admitted, rejected = len(expected["register"]) - len(standing), len(expected["rejections"])
    summary = f"{len(filings)} filings: {admitted} admitted, {rejected} rejected\n"

    options = []
    if register:
        options += save_in_parts("register", register, parts)
        options += save_in_parts("surrendered", ended, parts)
        summary += (f"register: {len(register)} before, {len(ended)} surrendered, "
                    f"{admitted} added, {len(expected['register'])} now\n")

    for cores, settings in [("one", {"STET_CORES": "1"}), ("all", {})]:
        out = f"{folder}-{cores}"
        started = time.monotonic()
        printed = subprocess.check_output(
            [os.environ["PROGRAM"], folder, "--bands", "bands.csv", "--out", out, *options],
            env={**os.environ, **settings}, text=True, timeout=60)
        assert printed == summary, f"{out}: printed {printed!r}"
        print(f"{out}: {time.monotonic() - started:.2f} s", flush=True)
        for report, rows in expected.items():
            with open(f"{out}/{report}.csv", newline="", encoding="utf-8") as file:
                assert list(csv.reader(file))[1:] == rows, f"{out}/{report}.csv is wrong"


with open("bands.csv", "w", newline="") as bands:
    csv.writer(bands).writerows([("band", "coordination_distance"), *DISTANCES.items()])
check("quarter", numbered(quarter(20_000, random.Random(1))))
check("pile", numbered(pile(5_000)))
check("chain", numbered(chain(5_000)))
check("grid", numbered(grid(5_000)))
check("ties", ties(1_000, random.Random(2)))
standing = granted(100_000, random.Random(3))
check("standing", numbered(quarter(5_000, random.Random(4))), standing,
      dict(list(standing.items())[::20]))
check("offices", numbered(quarter(5_000, random.Random(5))), standing,
      dict(list(standing.items())[::-20]), parts=1_000)
