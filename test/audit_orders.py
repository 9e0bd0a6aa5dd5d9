#!/usr/bin/env python3
"""Plays the lake with random orders, a season at a time, and then audits each chronicle against its log.

It has its own model of what the orders come to, and runs all of audit.py's checks too.
"""
import random
import re
import sys

sys.dont_write_bytecode = True
from audit import NAME, TRADITION, audit, habits, harvest, read_reports, run, seen, standings, unshaded

SEEDS = range(16)
HABITS = [
    ["Rise before dawn.", "Rise at eight.", "Lie in until ten."],
    ["Chase the sun east, then west.", "Turn your back on the sun.", "Hold the middle of the lake.",
     "Hug the eastern shadow.", "Hug the eastern shore.", "Hug the western shadow.", "Hug the western shore."],
    ["Shun the anemones.", "Ignore the anemones."],
    ["Ride the surface.", "Plant one fathom deep."],
]


def by_habit(directions):
    """A shore and its shadow are one route."""
    return {habit: each.replace("shore", "shadow") for habit, words in enumerate(HABITS)
            for each in words if each in directions}


def play(seed, options):
    """Writes orders.txt, and returns the directions of each order by its season and grower."""
    rng, orders, told = random.Random(seed), {}, ("", "")

    def write():
        lines = [f"{season} {name}: {directions}\n" for (season, name), directions in orders.items()]
        with open("orders.txt", "w") as file:
            file.writelines(rng.sample(lines, len(lines)))

    def tell(seasons):
        chronicle = run(*options, "--seasons", seasons).split("THE BACK CATALOG")[0]
        return chronicle[chronicle.index("SEASON 1"):], run(*options, "--seasons", seasons, "--log")

    write()
    for season in range(1, 11):
        chronicle, log = tell(season)
        register = dict.fromkeys(re.findall(rf"^{season}\t1\t10\t\w+\t([^\t]+)", log[len(told[1]):], re.M))

        # Champions and those with grudges are in the news. Now and then, the whole lake gets one order.
        newsworthy = re.findall(NAME, read_reports(chronicle)[season].prose)
        packet = " ".join(map(rng.choice, HABITS))
        is_decree = rng.random() < 0.03
        for name in register:
            if is_decree:
                orders[season, name] = packet
            elif rng.random() < (0.25 if name in newsworthy else 0.03):
                orders[season, name] = " ".join(map(rng.choice, rng.sample(HABITS, rng.randint(1, 4))))
        write()
        before, told = told, tell(season)
        assert told[0].startswith(before[0]) and told[1].startswith(before[1]), "an order changed an earlier season"
    return orders


def paragraph_on(name, growers):
    rows, place = growers[name], standings(growers).index(name) + 1
    suffix = {1: "st", 2: "nd", 3: "rd"}.get(0 if 11 <= place <= 13 else place % 10, "th")
    return (f"Under orders: {name}. {habits(rows)} She came {place}{suffix} with {harvest(rows):,} grains, "
            f"and unshaded would have had {unshaded(rows):,}.")


def check_orders(orders, reports, log):
    standing = {}
    for season, growers in log.items():
        last, paragraphs = log.get(season - 1, {}), []
        for name, forerunner in zip(growers, last or growers):
            if forerunner != name and forerunner in standing:
                paragraphs.append(f"Past all orders: {forerunner} has died.")
                seen["past orders"] += 1
            if (season, name) in orders:
                kind = "amended" if name in standing else "first" if name in last else "new"
                previous = standing.get(name) or by_habit(habits(last[name]) if name in last else TRADITION)
                standing[name] = {**previous, **by_habit(orders[season, name])}
                seen[f"order: {kind}"] += 1
            if name not in standing:
                continue
            obeys = by_habit(habits(growers[name])) == standing[name]
            if last and name == standings(last)[0]:
                assert habits(growers[name]) == habits(last[name]), (season, name)
                seen["defends as ordered" if obeys else "order waits"] += 1
            else:
                assert obeys, (season, name)
            paragraphs.append(paragraph_on(name, growers) + ("" if obeys else " Her order waits while she defends her title."))
        told = [" ".join(block.split()) for block in reports[season].text.strip().split("\n\n")]
        assert told[len(told) - len(paragraphs):] == paragraphs, (paragraphs, told)
        assert reports[season].prose.count(" orders: ") == len(paragraphs), told


for seed in SEEDS:
    print("seed", seed, end=" ")
    options = ["--seed", seed, "--orders", "orders.txt"]
    orders = play(seed, options)
    check_orders(orders, *audit(options, orders))

# A check that never ran has shown nothing.
print(seen)
for kind in ["order: new", "order: first", "order: amended", "order waits", "defends as ordered", "past orders",
             "story: ordered", "dropped", "nursed", "repaid", "robbed", "betrayed", "upset", "revival"]:
    assert seen[kind] >= 5, kind
