#!/usr/bin/env python3
# Runs scenarios through the built program, $PROGRAM, with their crashes and without. What waits on
# paper may take at most about twice the memory that it does when it's keyed in at once.
import os
import random
import subprocess


def clock(minute):
    return f"{minute // 60}:{minute % 60:02}"


def start(name, lines, options):
    with open(name, "w") as file:
        file.writelines(f"{line}\n" for line in lines)
    return subprocess.Popen([os.environ["PROGRAM"], "run", name, *options], stdout=subprocess.DEVNULL)


# A child's peak starts at this script's own, about 14 MB, so a small run would show nothing.
def peak_memory(child):
    _, status, usage = os.wait4(child.pid, 0)
    assert status == 0
    return usage.ru_maxrss


def check(title, lines, options):
    without_crashes = (line for line in lines if not line.endswith(" crash"))
    children = start("at-once", without_crashes, options), start("on-paper", lines, options)
    at_once, on_paper = map(peak_memory, children)
    assert on_paper <= 2.2 * at_once, f"{title} {options}: {on_paper / at_once:.1f} times the memory"


def assays_on_paper(count):
    return [
        "stations pit lab port",
        "piles north",
        *(f"{clock(5 * i)} pit load north 40000 8000" for i in range(count)),
        *(f"{clock(5 * (count + i))} port ship north 40000" for i in range(count)),
        f"{clock(10 * count)} lab crash",
        *(f"{clock(10 * count + i)} lab assay pit#{i} 14000" for i in range(1, count + 1)),
    ]


def backdated_loads_on_paper(count):
    crash, numbers = 10 * count + 60, range(1, count + 1)
    return [
        "stations pit port",
        "piles north",
        f"0:00 pit load north {40000 * count} {8000 * count}",
        *(f"{clock(5 * (count + i))} port ship north 40000" for i in numbers),
        f"{clock(crash)} pit crash",
        *(f"{clock(crash + i)} pit load north 40000 14000 weighed {clock(5 * i)}" for i in numbers),
    ]


# The stations load the piles and ship from them, and then some crash with many steps to come.
def drawn_scenario(rng, station_count, kinds):
    stations = [f"s{number}" for number in range(station_count)]
    piles = [f"p{number}" for number in range(rng.choice([2, 20]))]
    lines = [f"stations {' '.join(stations)}", f"piles {' '.join(piles)}"]

    # Every station replays this history, so it's shorter where there are more of them.
    loads = 900 // station_count
    lines += [f"{clock(i)} s0 load {rng.choice(piles)} 40000 8000" for i in range(loads)]
    lines += [f"{clock(4000 + i)} {rng.choice(stations)} ship {rng.choice(piles)} 30000" for i in range(loads)]

    down = rng.sample(stations, min(station_count, rng.choice([1, 3])))
    lines += [f"{clock(5000)} {station} crash" for station in down]

    # In a mix, each amendment replays the weighings before it on the paper, which is slow.
    for i in range(4000 if len(kinds) == 1 else 1000):
        (pile, other), ticket = rng.sample(piles, 2), f"s0#{rng.randint(1, loads)}"
        load = f"load {pile} 40000 {rng.randint(0, 40000)}"
        weighing = rng.choice([load, f"transfer {pile} {other} 10000", f"ship {pile} 10000"])
        actions = {
            "weighing": weighing,
            "backdated": f"{weighing} weighed {clock(i)}",
            "correction": f"correct {ticket} {load}",
            "void": f"void {ticket}",
            "assay": f"assay {ticket} {rng.randint(0, 50000)}",
        }
        lines.append(f"{clock(5000 + i)} {rng.choice(down)} {actions[rng.choice(kinds)]}")

    # A station that has no `restart` step comes back when the steps run out.
    for station in down:
        lines += [f"{clock(9000)} {station} {word}" for word in ("disconnect", "restart") if rng.random() < 0.4]
    return lines


def check_drawn_scenarios():
    rng = random.Random(1)
    all_kinds = ["weighing", "backdated", "correction", "void", "assay"]
    networks = ["", "--loss 0 --repeats 0 --delay 0", "--loss 0 --repeats 100", "--loss 60 --delay 600"]
    for station_count in 1, 3, 60:
        for kinds in [[kind] for kind in all_kinds] + [all_kinds]:
            for network in networks if station_count > 1 else [""]:
                options = network.split() + rng.choice([["--quiet"], []])
                check(f"{kinds} at {station_count} stations", drawn_scenario(rng, station_count, kinds), options)


for quiet in ["--quiet"], []:
    check("assays", assays_on_paper(2500), quiet)
    check("backdated loads", backdated_loads_on_paper(2500), quiet)
check_drawn_scenarios()
