#!/usr/bin/env python3
# Runs scenarios through the built program, $PROGRAM, with their crashes and without. What waits on
# paper may take at most about twice the memory that it does when it's keyed in at once.
import os
import subprocess


def clock(minute):
    return f"{minute // 60}:{minute % 60:02}"


# A child's peak starts at this script's own, about 14 MB, so a small run would show nothing.
def peak_memory(lines, options):
    with open("scenario", "w") as file:
        file.writelines(f"{line}\n" for line in lines)
    child = subprocess.Popen([os.environ["PROGRAM"], "run", "scenario", *options], stdout=subprocess.DEVNULL)
    _, status, usage = os.wait4(child.pid, 0)
    assert status == 0
    return usage.ru_maxrss


def check(title, lines, options):
    at_once = peak_memory((line for line in lines if not line.endswith(" crash")), options)
    on_paper = peak_memory(lines, options)
    assert on_paper <= 2.2 * at_once, f"{title} {options}: {on_paper / at_once:.1f} times the memory"


def assays_on_paper(count):
    return [
        "stations pit lab port",
        "piles north",
        *(f"{clock(5 * i)} pit load north 40000 8000" for i in range(count)),
        *(f"{clock(5 * (count + i))} port ship north 40000" for i in range(count)),
        f"{clock(10 * count)} lab crash",
        *(f"{clock(10 * count + i)} lab assay pit#{i} 14000" for i in range(1, count + 1)),
    ]


def backdated_loads_on_paper(count):
    crash, numbers = 10 * count + 60, range(1, count + 1)
    return [
        "stations pit port",
        "piles north",
        f"0:00 pit load north {40000 * count} {8000 * count}",
        *(f"{clock(5 * (count + i))} port ship north 40000" for i in numbers),
        f"{clock(crash)} pit crash",
        *(f"{clock(crash + i)} pit load north 40000 14000 weighed {clock(5 * i)}" for i in numbers),
    ]


for quiet in ["--quiet"], []:
    check("assays", assays_on_paper(2500), quiet)
    check("backdated loads", backdated_loads_on_paper(2500), quiet)
