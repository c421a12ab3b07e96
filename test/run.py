#!/usr/bin/env python3
# Runs the built program, $PROGRAM, over real sockets against the demo's distributors.
import os
import pathlib
import re
import subprocess
import sys

DEMO = pathlib.Path(__file__).resolve().parent.parent / "demo"
sys.dont_write_bytecode = True
sys.path.insert(0, str(DEMO))
from run import distributors, offer


def quote(environment, *arguments):
    """Returns the exit code, and the lines of the output with their padding removed."""
    done = subprocess.run([os.environ["PROGRAM"], *arguments], env=environment,
                          stdout=subprocess.PIPE, encoding="utf-8", timeout=50)
    return done.returncode, [" ".join(line.split()) for line in done.stdout.splitlines()]


def undated(text):
    return re.sub(r"\d{4}-\d\d-\d\d|\d\d:\d\d:\d\d", "#", " ".join(text.split()))


with distributors() as environment:
    code, lines = quote(environment, DEMO / "sensor.csv", "100", "1000")
    assert code == 0, lines
    assert lines[3].startswith("100 ¥26.48 ¥2,648.00") and "JST-SH4 firm until" in lines[3], lines
    assert lines[4].startswith("1,000 ¥20.89 ¥20,884.00") and "SHT40-AD1B firm" in lines[4], lines
    assert "AMS1117-3.3 A A-102 loose 101 150 ¥0.38 ¥57.00 2" in lines, lines
    assert undated(" ".join(lines)) in undated((DEMO.parent / "README.md").read_text("utf-8")), lines

    code, lines = quote(environment, DEMO / "sensor.csv", "20000")
    assert code == 1 and "Short: need 40,602 of SHT40-AD1B, and 25,900 can be had" in lines, lines

    assert quote(environment, "missing.csv", "1") == (2, [])
    assert "usage" in quote(environment, "--help")[1][0]
