#!/usr/bin/env python3
"""Plays the lake with random orders, a season at a time, and then audits each chronicle against its log.

It has its own model of what the orders come to, and runs all of audit.py's checks too.
"""
import random
import re
import subprocess
import sys

sys.dont_write_bytecode = True
from auditor.chronicles import audit
from auditor.model import TRADITION, habits, harvest, standings, unshaded
from auditor.orders import order_founders, write_orders
from auditor.program import run
from auditor.reader import NAME, read_reports, register_of
from auditor.tally import seen

SEEDS = range(16)

# Random orders seldom keep a party to a grudge alive. These lakes have such deaths, and get no other orders.
GRUDGE_SEEDS = [37, 58, 67, 71, 168, 170]
HABITS = [
    ["Rise before dawn.", "Rise at eight.", "Lie in until ten."],
    ["Chase the sun east, then west.", "Turn your back on the sun.", "Hold the middle of the lake.",
     "Hug the eastern shadow.", "Hug the eastern shore.", "Hug the western shadow.", "Hug the western shore."],
    ["Shun the anemones.", "Ignore the anemones."],
    ["Ride the surface.", "Plant one fathom deep."],
]


def by_habit(directions):
    """A shore and its shadow are one route."""
    return {habit: each.replace("shore", "shadow") for habit, words in enumerate(HABITS)
            for each in words if each in directions}


def check_refused(options, season, name):
    """One more order, for a grower who won't be in the lake, is refused by its line."""
    with open("orders.txt", "a+") as file:
        file.write(f"{season} {name}: Rise at eight.\n")
        file.seek(0)
        line = len(file.readlines())
    try:
        run(*options, "--seasons", season)
    except subprocess.CalledProcessError as refusal:
        assert (refusal.returncode, refusal.stdout) == (2, "") and f"line {line}: {name} " in refusal.stderr, refusal
    else:
        raise AssertionError(f"an order for {name} in season {season} was taken")


def play(seed, options):
    """Writes orders.txt. Returns each order's directions by its season and grower, and which orders keep her alive."""
    rng, orders, kept, told, last = random.Random(seed), {}, set(), ("", ""), []

    def write():
        lines = [f"{season} {name}: {directions}\n" for (season, name), directions in orders.items()]
        with open("orders.txt", "w") as file:
            file.writelines(rng.sample(lines, len(lines)))

    def tell(seasons):
        write()
        chronicle = run(*options, "--seasons", seasons).split("THE BACK CATALOG")[0]
        return chronicle[chronicle.index("SEASON 1"):], run(*options, "--seasons", seasons, "--log")

    def some_directions():
        return " ".join(map(rng.choice, rng.sample(HABITS, rng.randint(1, 4))))

    for season in range(1, 11):
        chronicle, log = tell(season)
        register = register_of(season, log)

        # Champions and those with grudges are in the news.
        prose = read_reports(chronicle)[season].prose
        newsworthy = re.findall(NAME, prose)

        # Those who are missing before this season has any orders are past their time. Some are kept, in their own
        # places, and the other places go to the first of the hatchlings.
        hatchlings = [name for name in register if name not in last]
        for name in last:
            chance = (0.6 if name in newsworthy else 0.15) if seed in SEEDS else 0
            if name not in register and (f"{name} has died, " in prose or rng.random() < chance):
                orders[season, name] = some_directions()
                kept.add((season, name))
        stayers = {name for name in last if name in register or (season, name) in kept}
        register = [name if name in stayers else hatchlings.pop(0) for name in last or register]

        # Now and then, the whole lake gets one order.
        packet = " ".join(map(rng.choice, HABITS))
        is_decree = rng.random() < 0.03
        for name in register if seed in SEEDS else []:
            if is_decree:
                orders[season, name] = packet
            elif rng.random() < (0.25 if name in newsworthy else 0.03):
                orders[season, name] = some_directions()
        before, told = told, tell(season)
        assert told[0].startswith(before[0]) and told[1].startswith(before[1]), "an order changed an earlier season"
        assert register_of(season, told[1]) == register, season

        dead = [name for name in last if name not in register]
        for kind, when, names in [("unborn", season, hatchlings), ("too late", season + 1, dead)]:
            if names:
                check_refused(options, when, rng.choice(names))
                seen[f"refused: {kind}"] += 1
                write()
        last = register
    return orders, kept


def paragraph_on(name, growers):
    rows, place = growers[name], standings(growers).index(name) + 1
    suffix = {1: "st", 2: "nd", 3: "rd"}.get(0 if 11 <= place <= 13 else place % 10, "th")
    return (f"Under orders: {name}. {habits(rows)} She came {place}{suffix} with {harvest(rows):,} grains, "
            f"and unshaded would have had {unshaded(rows):,}.")


def check_orders(orders, kept, reports, log):
    standing = {}
    for season, growers in log.items():
        last, paragraphs = log.get(season - 1, {}), []
        for name, forerunner in zip(growers, last or growers):
            if forerunner != name and forerunner in standing:
                paragraphs.append(f"Past all orders: {forerunner} has died.")
                seen["past orders"] += 1
            if (season, name) in orders:
                kind = "amended" if name in standing else "first" if name in last else "new"
                previous = standing.get(name) or by_habit(habits(last[name]) if name in last else TRADITION)
                standing[name] = {**previous, **by_habit(orders[season, name])}
                seen[f"order: {kind}"] += 1
            if name not in standing:
                continue
            obeys = by_habit(habits(growers[name])) == standing[name]
            if last and name == standings(last)[0]:
                assert habits(growers[name]) == habits(last[name]), (season, name)
                seen["defends as ordered" if obeys else "order waits"] += 1
            else:
                assert obeys, (season, name)
            remark = "" if obeys else " Her order waits while she defends her title."
            if (season, name) in kept:
                remark += " She is living on borrowed time."
                seen["kept again" if (season - 1, name) in kept else f"kept: {kind}"] += 1
            paragraphs.append(paragraph_on(name, growers) + remark)
        told = [" ".join(block.split()) for block in reports[season].text.strip().split("\n\n")]
        assert told[len(told) - len(paragraphs):] == paragraphs, (paragraphs, told)
        assert reports[season].prose.count(" orders: ") == len(paragraphs), told


for seed in [*SEEDS, *GRUDGE_SEEDS]:
    print("seed", seed, end=" ")
    options = ["--seed", seed, "--orders", "orders.txt"]
    orders, kept = play(seed, options)
    check_orders(orders, kept, *audit(options, orders, kept))

# Random orders leave a dozen or so traditional founders. These lakes have none, one and two, and packets
# that were no secret.
for faithful, seed in enumerate([20, 53, 44]):
    orders = order_founders(seed, faithful)
    check_orders(orders, set(), *audit(["--seed", seed, *write_orders(orders)], orders))

# A check that never ran has shown nothing.
print(seen)
for kind in ["order: new", "order: first", "order: amended", "order waits", "defends as ordered", "past orders",
             "story: ordered", "dropped", "nursed", "repaid", "robbed", "betrayed", "upset", "revival",
             "kept: first", "kept: amended", "kept again", "kept holder", "kept enemy", "refused: unborn",
             "refused: too late", "no secret"]:
    assert seen[kind] >= 5, kind
