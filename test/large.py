#!/usr/bin/env python3
# Runs the built program, $PROGRAM, on lists that are far larger than any module's.
import os
import pathlib
import re
import subprocess
import sys
import time

sys.dont_write_bytecode = True
sys.path.insert(0, str(pathlib.Path(__file__).resolve().parent.parent / "demo"))
from run import distributors, offer

SIZE = 20_000
PARTS = [f"P{n}" for n in range(SIZE)]
LOOSE = {part: [offer(part, "loose", 1, 10**9, 2, {1: 0.05, 500: 0.04})] for part in PARTS}
REELS = {part: [offer(part, "reel", 1000, 10**9, 9, {1000: 0.01})] for part in PARTS}


def quote(name, rows, *quantities, catalogs=(LOOSE, REELS), exit_code=0):
    header = "assembly,part,quantity,waste_percent,setup_loss,alternatives"
    if rows[0].count(",") == 6:
        header += ",one_offer"
    pathlib.Path("parts.csv").write_text("\n".join([header, *rows]))
    with distributors(*catalogs) as environment:
        for seller in "AB":
            environment[f"DISTRIBUTOR_{seller}_BATCH_SIZE"] = "500"
            environment[f"DISTRIBUTOR_{seller}_CALLS_PER_MINUTE"] = "1000"
        start = time.monotonic()
        done = subprocess.run([os.environ["PROGRAM"], "parts.csv", *quantities], env=environment,
                              stdout=subprocess.PIPE, encoding="utf-8", timeout=120)
        print(f"{name}: {time.monotonic() - start:.1f} s")
    assert done.returncode == exit_code, done.returncode
    return done.stdout


def pieces_covered(report):
    rows = [line.split() for line in report.splitlines()]
    return sum(int(row[4].replace(",", "")) for row in rows if row[3:4] in (["loose"], ["reel"]))


report = quote("wide", [f",{part},1,,," for part in PARTS], "100", "1000", "100000")
assert all(total in report for total in ["¥100,000.00", "¥200,000.00", "¥20,000,000.00"])

nested = [f"sub{n},sub{n + 1},1,,," for n in range(SIZE)]
report = quote("deep", [",sub0,1,,,", *nested, f"sub{SIZE},P0,1,,,"], "100")
assert "¥5.00" in report

# Each line approves the next one's part, so no line can be settled apart from the others.
report = quote("tangled", [f",P{n},1,,,P{n + 1}" for n in range(SIZE - 1)], "150")
assert "there may be a better list" in report and pieces_covered(report) == 150 * (SIZE - 1)

# This is the longest list that README.md speaks for, and all of it is one group.
chain = {f"P{n}": [offer(f"P{n}", "loose", 1, 10**9, 2, {1: 0.05})] for n in range(200_001)}
report = quote("chain", [f",P{n},1,,,P{n + 1}" for n in range(200_000)], "1", catalogs=(chain, {}))
assert "¥10,000.00" in report

# As many lines compete for one part on the shelf, which covers all but a line and a half.
rows = [f",P{n},1,,,X" for n in range(200_000)]
report = quote("one shelf", rows, "10", "--have", "X=1999985", catalogs=(chain, {}))
assert "¥0.75" in report and report.count("From shelf: 10 of X for") == 199_998

# Nobody sells the last line's part, so it needs those pieces most.
report = quote("shelf for the last", [*rows[1:], ",Q,1,,,X"], "10", "--have", "X=1000000", catalogs=(chain, {}))
assert "¥50,000.00" in report and "From shelf: 10 of X for Q" in report

# In each pair of lines, the shelf should go to the one that has no reels.
rows = [f",P{n},1,,,X{n // 2}" for n in range(SIZE)]
shelf = [f"--have=X{n}={10**9}" for n in range(SIZE // 2)]
even_reels = {part: REELS[part] for part in PARTS[::2]}
report = quote("many shelves", rows, str(10**9), *shelf, catalogs=(LOOSE, even_reels))
assert "¥100,000,000,000.00" in report and "better list" not in report

# The shelf has enough only if every line leaves its own part to the line before.
rows = [f",P{n},1,,,P{n + 1}" for n in range(SIZE - 1)] + [",Q,1,,,P0"]
report = quote("shelf chain", rows, "10", *[f"--have={part}=10" for part in PARTS])
assert "From shelf: 10 of P0 for Q" in report and pieces_covered(report) == 0

# Every part is on the shelf, at the largest count.
shelf = [f"--have={part}={10**12}" for part in PARTS]
report = quote("full shelf", [f",{part},1,,," for part in PARTS], "1", str(10**12), *shelf)
assert pieces_covered(report) == 0 and report.count("From shelf: 1,000,000,000,000 of") == SIZE

# One reel is cheaper than the loose parts, but only if nearly all of the lines share it.
shared = {"X": [offer("X", "reel", 10**6, 10**6, 9, {10**6: 0.009})]}
report = quote("one reel", [f",{part},1,,,X" for part in PARTS], "10", catalogs=(LOOSE, shared))
assert "¥9,000.00" in report

# There are many separate tangles, and each is too large to search in full.
rows = [f",P{n},1,,,P{n // 20 * 20}|P{n // 20 * 20 + 1}" for n in range(2_000)]
report = quote("many tangles", rows, "150")
assert pieces_covered(report) == 150 * 2_000

# The search is cut short, and the stock is enough for only half of the lines whole: two at every
# fourth part. Each line needs a different number of pieces, which tells them apart.
scarce = {part: [offer(part, "loose", 1, 25_000, 2, {1: 0.05})] for part in PARTS[:2_000:4]}
rows = [f",P{n},{10_000 + n},,,P{n // 4 * 4}|P{(n // 4 * 4 + 4) % 2_000}" for n in range(2_000)]
report = quote("scarce", [f"{row},yes" for row in rows], "1", catalogs=(scarce, {}), exit_code=1)
assert "there may be a better list" in report and "firm" not in report
bought = [row for row in map(str.split, report.replace(",", "").splitlines()) if "loose" in row]
assert len({row[2] for row in bought}) == len(bought) == len(scarce)
assert all(int(row[4]) <= int(row[5]) <= 25_000 for row in bought)
short = [int(pieces.replace(",", "")) for pieces in re.findall(r"Short: need (\S+)", report)]
assert len(set(short)) == len(short) == 1_000
assert pieces_covered(report) + sum(short) == sum(range(10_000, 12_000))

# An offer still has room for only two whole lines, but what's left of two can meet a split one. No
# line is short that the remaining stock could cover.
scarce = {part: [offer(part, "loose", 1, 29_000, 2, {1: 0.05})] for part in scarce}
report = quote("scarce and split", rows, "1", catalogs=(scarce, {}), exit_code=1).replace(",", "")
left = dict.fromkeys(scarce, 29_000)
for row in (row for row in map(str.split, report.splitlines()) if "loose" in row):
    left[row[0]] -= int(row[5])
short = re.findall(r"Short: need (\d+) of (.*) and (\d+) can be had", report)
assert min(left.values()) >= 0 and len(short) < 1_000
for pieces, names, available in short:
    assert int(pieces) > int(available) == sum(left.get(name, 0) for name in names.split(" or "))
assert pieces_covered(report) + sum(int(row[0]) for row in short) == sum(range(10_000, 12_000))

# Every line is split between a reel and loose parts.
report = quote("wide and split", [f",{part},1,,," for part in PARTS], "1010", "1000000010", "--min-saving", "0")
assert "¥210,000.00" in report and "¥200,000,010,000.00" in report and "better list" not in report

# These lines are the largest that are promised their best split, and equal prices tell the search
# nothing. Only one offer has odd packs, so each line's exact need takes some finding.
packs = {14: 16_000, 22: 16_000, 26: 16_000, 34: 16_000, 38: 16_000, 46: 16_000, 58: 16_000, 9_973: 9_973}
prices = {1: 1.4, 10: 1.3, 100: 1.2, 1_000: 1.1, 5_000: 1}
awkward = {part: [offer(f"{part}-{pack}", "loose", pack, stock, 2, prices) for pack, stock in packs.items()]
           for part in PARTS[:50]}
report = quote("awkward packs", [f",{part},1,,," for part in awkward], "99999", catalogs=(awkward, {}))
assert "¥4,999,950.00" in report and "better list" not in report

# Two lines need nearly every one of a great many offers.
crumbs = {"X": [offer(f"S{n}", "loose", 1, 3, 2, {1: 1}) for n in range(70_000)]}
report = quote("crumbs", [",P0,1,,1,X", ",P1,1,,1,X"], "69000", catalogs=(crumbs, {}))
assert "¥207,000.00" in report

# A reply that's over the client's limit of 16 MB is refused, and not read in part.
huge = {"P0": [offer("S" * (17 << 20), "loose", 1, 10**9, 2, {1: 0.01})]}
report = quote("huge reply", [",P0,1,,,"], "100", catalogs=(huge, LOOSE))
assert "¥5.00" in report and "A gave no answer for 1 of 1 part: its reply was too large" in report


def seconds_to_read(offers, breaks):
    """Returns the processor time for a part with this many offers, each with this many breaks."""
    prices = dict.fromkeys(range(1, breaks + 1), 1)
    catalog = {"P0": [offer(f"S{n}", "loose", 1, 10**9, 2, prices) for n in range(offers)]}
    start = os.times().children_user
    report = quote(f"{offers} by {breaks} breaks", [",P0,1,,,"], "7", catalogs=(catalog, {}))
    assert "¥7.00" in report
    return os.times().children_user - start


# The time to read a reply depends on its size, and not on which of its lists is long.
limit = 1 + 5 * seconds_to_read(offers=600, breaks=600)
assert seconds_to_read(offers=1, breaks=360_000) < limit
assert seconds_to_read(offers=70_000, breaks=1) < limit
