#!/usr/bin/env python3
# Runs about a year of weighings through the built program, $PROGRAM, and compares the timeline and
# the tables that it prints with an independent replay of the scenario file.
import collections
import os
import random
import re
import subprocess

Replay = collections.namedtuple("Replay", "piles cargoes shipments shortfalls")


def stockpile(*arguments, input=None):
    command = [os.environ["PROGRAM"], *arguments]
    return subprocess.run(command, input=input, stdout=subprocess.PIPE, text=True, check=True).stdout


def clock(time):
    return [int(part) for part in time.split(":")]


# Has the lab assay that many loads, within three days. A few assays are more than their load's rock.
def with_assays(scenario, count):
    lines = [line.split() for line in scenario.splitlines()]
    tickets, loads, rng = collections.Counter(), [], random.Random(1)
    for time, station, kind, *_ in lines[2:]:
        tickets[station] += kind in ("load", "transfer", "ship")
        if kind == "load":
            loads.append((clock(time)[0], f"{station}#{tickets[station]}"))
    steps = []
    for hour, ticket in rng.choices(loads, k=count):
        time, station = f"{hour + rng.randint(1, 72)}:00:00", rng.choice(lines[0][1:])
        steps.append(f"{time} {station} assay {ticket} {rng.randint(3000, 25000)}\n")
    return scenario + "".join(steps)


# Returns the tickets in the order of history. Each has a list of its readings: as it was first keyed,
# and then its amendments, with the latest last.
def readings_by_ticket(scenario):
    lines = [line.split() for line in scenario.splitlines()]
    stations = lines[0][1:]
    tickets = collections.Counter()
    weighings, amendments = [], collections.defaultdict(list)
    for time, station, *words in lines[2:]:
        if len(words) == 1:
            continue
        if words[0] in ("correct", "void", "assay"):
            rank = (clock(time), stations.index(station), len(amendments[words[1]]))
            amendments[words[1]].append((rank, words[2:] if words[0] == "correct" else words[:1] + words[2:]))
            continue
        if words[-2] == "weighed":
            time, words = words[-1], words[:-2]
        tickets[station] += 1
        stamp = (clock(time), stations.index(station), tickets[station])
        weighings.append((stamp, f"{station}#{tickets[station]}", words))
    return {
        ticket: [words] + [reading for _, reading in sorted(amendments[ticket])]
        for _, ticket, words in sorted(weighings)
    }


# Returns how a ticket ends up reading, and its latest assay if that's too large to count.
def final_reading(readings):
    reading = [words for words in readings if words[0] != "assay"][-1]
    assays = [words[1] for words in readings if words[0] == "assay"]
    if not assays or reading == ["void"]:
        return reading, None
    if int(assays[-1]) > int(reading[2]):
        return reading, int(assays[-1])
    return reading[:3] + assays[-1:], None


def replay(scenario, tickets):
    piles = {name: (0, 0) for name in scenario.splitlines()[1].split()[1:]}
    cargoes, shipments, shortfalls = {}, {}, {}
    for ticket, readings in tickets.items():
        reading, _ = final_reading(readings)
        if reading == ["void"]:
            if readings[0][0] == "ship":
                shipments[ticket] = (0, 0)
            continue
        kind, pile, *rest = reading
        if kind == "load":
            rock, phosphate = map(int, rest)
        else:
            wanted = int(rest[-1])
            held, held_phosphate = piles[pile]
            rock = min(wanted, held)
            phosphate = (2 * held_phosphate * rock + held) // (2 * held) if held else 0
            piles[pile] = (held - rock, held_phosphate - phosphate)
            if rock < wanted:
                shortfalls[ticket] = wanted - rock
        cargoes[ticket] = (rock, phosphate)
        if kind == "ship":
            shipments[ticket] = (rock, phosphate)
        else:
            target = pile if kind == "load" else rest[0]
            piles[target] = (piles[target][0] + rock, piles[target][1] + phosphate)
    return Replay(piles, cargoes, shipments, shortfalls)


def cargo_text(rock, phosphate, shortfall):
    text = "nothing"
    if rock:
        hundredths = (20_000 * phosphate + rock) // (2 * rock)
        text = f"{rock:,} kg at {hundredths // 100}.{hundredths % 100:02}%"
    return f"{text} (SHORT by {shortfall:,} kg)" if shortfall else text


# Returns the last thing that the timeline says of each ticket, and each change in its phosphate.
# A revision has to start from what was said before it, or else one in between went unreported.
def follow_timeline(output):
    said, changes = {}, collections.defaultdict(list)
    for line in output.split("\n\n")[0].splitlines():
        if found := re.fullmatch(r"\S+ \[(\w+)\] (\1#\d+) .*: (.*)", line):
            _, ticket, estimate = found.groups()
            assert ticket not in said, line
            said[ticket] = estimate
        elif " revises " in line:
            pattern = r"\S+ \[(\w+)\] revises (\1#\d+) from (.*) to (.*), ([+-][\d,]+) kg phosphate"
            _, ticket, was, now, change = re.fullmatch(pattern, line).groups()
            assert said[ticket] == was, line
            said[ticket] = now
            changes[ticket].append(int(change.replace(",", "")))
    return said, changes


def table(output, title):
    section = next(part for part in output.split("\n\n") if part.startswith(title))
    rows = [re.split(r"  +", line) for line in section.splitlines()[2:]]
    assert rows, f"{title} is empty"
    return {row[0]: row[1:] for row in rows}


# A revised figure is printed as "first -> final".
def numbers(cells, side=-1):
    return tuple(int(cell.split(" -> ")[side].replace(",", "")) for cell in cells)


def check_piles(output, expected):
    assert {name: numbers(row[:2]) for name, row in table(output, "Piles").items()} == expected.piles


def check_short_removals(output, expected):
    assert {name: numbers(row[3:])[0] for name, row in table(output, "Removals").items()} == expected.shortfalls


def check_timeline(said, tickets, expected):
    moved = {ticket: cargo_text(*ore, expected.shortfalls.get(ticket)) for ticket, ore in expected.cargoes.items()}
    assert said == dict.fromkeys(tickets, "void") | moved


def check_amended_tickets(output, tickets):
    assert [(ticket, row[1:]) for ticket, row in table(output, "Amended tickets").items()] == [
        (ticket, [" ".join(first), " ".join(final_reading([first, *later])[0]), f"{len(later):,}"])
        for ticket, (first, *later) in tickets.items()
        if later
    ]


def check_oversized_assays(output, tickets):
    oversized = {ticket: final_reading(readings)[1] for ticket, readings in tickets.items()}
    assert [(ticket, numbers(row[3:])[0]) for ticket, row in table(output, "Assays larger").items()] == [
        (ticket, assay) for ticket, assay in oversized.items() if assay
    ]


def check_revised_shipments(output, changes, expected):
    revised, shipments = table(output, "Revised shipments"), expected.shipments
    assert revised.keys() == changes.keys() & shipments.keys()
    for ticket, row in revised.items():
        assert numbers(row[2:4]) == shipments[ticket], ticket
        assert numbers(row[3:4], side=0)[0] + sum(changes[ticket]) == shipments[ticket][1], ticket
        assert numbers(row[5:]) == (len(changes[ticket]),), ticket


def check_balance(output, expected):
    loaded, shipped, in_piles = (numbers(row[:2]) for row in table(output, "Balance").values())
    assert shipped == tuple(map(sum, zip(*expected.shipments.values())))
    assert in_piles == tuple(map(sum, zip(*expected.piles.values())))
    assert loaded == tuple(map(sum, zip(shipped, in_piles)))


def check_history_replayed(output):
    for station, row in table(output, "History replayed").items():
        replayed, from_start = numbers(row[3:])
        assert 0 < replayed < from_start / 50, station


def check_output(output, scenario, has_amendments, has_assays):
    tickets = readings_by_ticket(scenario)
    expected = replay(scenario, tickets)
    said, changes = follow_timeline(output)

    check_timeline(said, tickets, expected)
    check_piles(output, expected)
    check_revised_shipments(output, changes, expected)
    if has_amendments:
        check_amended_tickets(output, tickets)
    if has_assays:
        check_oversized_assays(output, tickets)
    check_short_removals(output, expected)
    check_history_replayed(output)
    check_balance(output, expected)


def long_scenario(amendments, assays):
    options = f"--weighings 100000 --stations 4 --amendments {amendments} --print-scenario"
    return with_assays(stockpile("random", *options.split()), assays)


def main():
    for amendments, assays in (0, 0), (20_000, 0), (20_000, 5000):
        scenario = long_scenario(amendments, assays)
        output = stockpile("run", "-", "--loss", "30", input=scenario)
        check_output(output, scenario, has_amendments=amendments > 0, has_assays=assays > 0)


main()
