#!/usr/bin/env python3
# Runs the built program, $PROGRAM, on drawn games that mix salvage with limited stock.
import os
import random
import re
import subprocess

# A game takes about a second, so this leaves room for a slow machine.
MOST_SECONDS = 30


# Salvage never returns more than three quarters of an item's worth, and every third item is also on
# sale, five at most. With 1,000 items, that's about 3,300 lines.
def game(seed, items=1000):
    r = random.Random(seed).randint
    lines, value = ["vendor Shop"], []
    for i in range(items):
        if i < 60:
            v = r(5, 60)
            lines.append(f"sells 1 i{i} for {v}")
        else:
            parts, made = {r(0, i // 2): r(1, 5) for _ in range(3)}, r(1, 2)
            v = sum(value[p] * n for p, n in parts.items()) / made
            scrap = {p: min(6, int(v / 4 / value[p])) for p in [[*parts][0], r(0, 59), r(0, 59)]}
            lines.append(f"recipe {side(parts)} -> {made} i{i}")
            if side(scrap):
                lines.append(f"salvage 1 i{i} -> {side(scrap)}")
        value.append(v)
        lines.append(f"buys 1 i{i} for {int(v * r(30, 80) / 100)}")
        if i % 3 == 0:
            lines.append(f"sells 1 i{i} for {int(v * r(50, 120) / 100) + 1} limit 5")
    return lines


def side(stacks):
    return " + ".join(f"{count} i{item}" for item, count in stacks.items() if count)


def report_on(lines, *options):
    with open("game", "w") as file:
        file.write("\n".join(lines))
    command = [os.environ["PROGRAM"], "game", *options]
    return subprocess.run(command, capture_output=True, text=True, timeout=MOST_SECONDS).stdout


def limited_routes(report):
    return int(re.search(r"Found 0 endless loops and (\d+) limited", report)[1])


for seed in [2, 7]:
    assert limited_routes(report_on(game(seed))) == 70, seed

# Whatever the draw, salvage doesn't make a game slow, or cost it a route that needs no salvage.
for seed in range(1, 25):
    lines = game(seed)
    plain = [line for line in lines if not line.startswith("salvage")]
    assert limited_routes(report_on(lines)) >= limited_routes(report_on(plain)), seed
    limited_routes(report_on(lines, "--effort", "0", "--depth", "1"))

# Nor is the time saved by giving up on cycles. This one pays only with limited stock.
cycle = [
    "sells 1 coal for 1 limit 5000",
    "recipe 10 i1 + 1 coal -> 1 plate",
    "salvage 1 plate -> 10 i1 + 1 dust",
    "buys 1 dust for 2",
]
assert "Repeat     5,000 times:" in report_on(game(2) + cycle)

# And the bargains don't use up the detours that a bulk recipe calls for.
seeded = [
    "sells 1 ingot for 100 limit 10",
    "buys 1 ingot for 10",
    "recipe 10 ingot -> 1 plate",
    "salvage 1 plate -> 11 ingot",
    "recipe 99 ingot -> 10 plate",
]
report = report_on(game(2) + seeded)
assert "Repeat     91 times:" in report and "may be beaten without end" in report
