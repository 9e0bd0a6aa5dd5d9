#!/usr/bin/env python3
"""Plays the lake with random orders, a season at a time, and then audits each chronicle against its log."""
import sys

sys.dont_write_bytecode = True
from auditor.checks.orders import check_orders, check_refused
from auditor.chronicles import audit
from auditor.model import register_after
from auditor.orders import order_founders, write_orders
from auditor.player import Player
from auditor.program import run
from auditor.reader import read_reports, register_of
from auditor.tally import check_lakes, seen

SEEDS = range(16)

# Random orders seldom keep a party to a grudge alive. These lakes have such deaths, and get no other orders.
GRUDGE_SEEDS = [37, 58, 67, 71, 168, 170]

# Random orders leave a dozen or so traditional founders. These lakes are told to have none, one and two, and have
# packets that were no secret.
FAITHFUL_FOUNDERS = {20: 0, 53: 1, 44: 2}


def tell(seed, seasons, player):
    """Returns the chronicle from its first season to its last, and the log, with the player's orders so far."""
    options = ["--seed", seed, "--seasons", seasons, *player.write()]
    chronicle = run(*options).split("THE BACK CATALOG")[0]
    return chronicle[chronicle.index("SEASON 1"):], run(*options, "--log")


def try_absent(kind, names, seed, season, player):
    """One more order, for one of these growers who won't be in the lake that season, is refused by its line."""
    if names:
        name = player.rng.choice(names)
        options = player.write("refused.txt", last_line={(season, name): "Rise at eight."})
        check_refused(["--seed", seed, "--seasons", season, *options], len(player.orders) + 1, name)
        seen[f"refused: {kind}"] += 1


def play(seed, player):
    """Plays ten seasons. Returns the season and grower of each order that keeps her alive."""
    kept, told, last = set(), ("", ""), []
    for season in range(1, 11):
        # Those who are missing before this season has any orders are past their time.
        chronicle, log = tell(seed, season, player)
        prose, unordered = read_reports(chronicle)[season].prose, register_of(season, log)
        spared = player.keep_some(season, [name for name in last if name not in unordered], prose)
        kept |= {(season, name) for name in spared}
        register, unborn = register_after(last, unordered, spared)
        player.order_some(season, register, prose)

        before, told = told, tell(seed, season, player)
        assert told[0].startswith(before[0]) and told[1].startswith(before[1]), "an order changed an earlier season"
        assert register_of(season, told[1]) == register, season
        try_absent("unborn", unborn, seed, season, player)
        try_absent("too late", [name for name in last if name not in register], seed, season + 1, player)
        last = register
    return kept


def audit_lake(seed):
    if seed in FAITHFUL_FOUNDERS:
        orders, kept = order_founders(seed, FAITHFUL_FOUNDERS[seed]), set()
        options = write_orders(orders)
    else:
        player = Player(seed, only_keeps_grudges=seed in GRUDGE_SEEDS)
        kept = play(seed, player)
        orders, options = player.orders, player.write()
    check_orders(orders, kept, *audit(["--seed", seed, *options], orders, kept))


if __name__ == "__main__":
    total = check_lakes(audit_lake, [*SEEDS, *GRUDGE_SEEDS, *FAITHFUL_FOUNDERS])
    print(total)
    for kind in ["order: new", "order: first", "order: amended", "order waits", "defends as ordered", "past orders",
                 "story: ordered", "dropped", "nursed", "repaid", "robbed", "betrayed", "upset", "revival",
                 "kept: first", "kept: amended", "kept again", "kept holder", "kept enemy", "refused: unborn",
                 "refused: too late", "no secret"]:
        assert total[kind] >= 5, kind
