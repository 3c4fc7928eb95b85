#!/usr/bin/env python3
"""Runs the built program on the demo's fleet, whose true holdovers are known, and on a large one."""
import os
import pathlib
import re
import subprocess
import sys

sys.dont_write_bytecode = True
sys.path.insert(0, str(pathlib.Path(__file__).resolve().parent.parent / "demo"))
from make_log import FLEET, HEADER, Fridge


def report(lines, *options):
    with open("log.csv", "w") as log:
        log.write(HEADER + "\n")
        log.writelines(line + "\n" for line in lines)
    command = [os.environ["PROGRAM"], "log.csv", *options]
    return subprocess.run(command, check=True, stdout=subprocess.PIPE, encoding="utf-8").stdout


def ranking(text):
    return {unit: int(minutes) for unit, minutes in re.findall(r"(?m)^ *\d+  (\S+) +(\d+) ", text)}


def check_demo():
    lines = [line for fridge in FLEET for line in fridge.lines(56)]
    for room in (28, 35, 43):
        text = report(lines, "--hot-day", str(room))
        promised = ranking(text)
        assert set(promised) == {"Gicumbi-1", "Huye-1", "Kirehe-1", "Ngoma-1", "Nyagatare-1"}, text
        for fridge in FLEET:
            assert fridge.name in text, text
            if fridge.name in promised:
                # The model has no term for stock that lags, so it's more cautious about that.
                least = 0.4 if fridge.load else 0.75
                truth = fridge.true_holdover(room)
                assert least * truth <= promised[fridge.name] <= truth, (fridge, truth, text)
        assert re.findall(r"(\S+) +leaks", text) == ["Kirehe-1"], text
        assert re.findall(r"(\S+) +inside sensor stuck", text) == ["Rubavu-1"], text

        # Measuring helps just the unit whose stock lags, and still promises no more than the truth.
        text = report(lines, "--hot-day", str(room), "--measured")
        measured = ranking(text)
        (lagging,) = [fridge for fridge in FLEET if fridge.load]
        minutes = measured.pop(lagging.name)
        assert promised.pop(lagging.name) < minutes <= lagging.true_holdover(room), text
        assert measured == promised, text


def check_repairs():
    """Naming one unit changes no other's holdover, checks, insulation flag or faults."""
    lines = [line for fridge in FLEET for line in fridge.lines(56)]

    def about_others(text, name):
        summary, *details = re.split(r"\n\n(?=\S+\nFitted)", text.strip())
        rows = re.findall(r"(?m)^(?: +\d+  )?(\w+-1 .*)", summary)
        return [part.split() for part in rows + details if not part.startswith(name)]

    options = ["--measured", "--details"]
    before = report(lines, *options)
    for fridge in FLEET:
        after = report(lines, *options, "--repaired", f"{fridge.name}=2026-04-01 12:00")
        assert f"Judged only since a repair\n{fridge.name}  2026-04-01 12:00\n" in after, after
        assert about_others(after, fridge.name) == about_others(before, fridge.name), after
        assert len(about_others(after, fridge.name)) >= 2 * (len(FLEET) - 1), after
        assert ranking(after).get(fridge.name, 0) <= fridge.true_holdover(35), after


def check_large():
    """A year of ten-minute readings from each of 50 units, with an outage every week."""
    fridge = Fridge("", 50, outages=[(week * 168 + 18, 8) for week in range(52)])
    year = list(fridge.lines(365))
    repairs = [f"--repaired=unit-{n}=2026-03-10" for n in range(50)]
    for options in ([], ["--measured"], ["--measured", *repairs]):
        promised = ranking(report((f"unit-{n}{line}" for n in range(50) for line in year), *options))
        assert len(promised) == 50, promised
        assert all(0.75 <= minutes / fridge.true_holdover(35) <= 1 for minutes in promised.values())


check_demo()
check_repairs()
check_large()
