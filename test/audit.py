#!/usr/bin/env python3
"""Reads chronicles as a suspicious rival would, and checks what they say against the lake's log.

The checks are in auditor/. audit_orders.py runs them on chronicles with orders.
"""
import sys

sys.dont_write_bytecode = True
from auditor.checks.champions import STORIES
from auditor.checks.grudges import GOSSIP
from auditor.chronicles import audit
from auditor.tally import check_lakes

# The last three have injuries in a better season, a second win by a bought method, and a tie in the blame.
SEEDS = [*range(40), 122, 228, 28187]
RARE = ["forgiven", "story: again", "story: persisted", "fad: split", "fad: injured", "fad: crowded out",
        "mishap: mended", "won before"]


def audit_seed(seed):
    audit(["--seed", seed])


if __name__ == "__main__":
    seen = check_lakes(audit_seed, SEEDS)
    print(seen)
    for kind in ["packet", "collapse", "upset", "mishap", "grudge", "revenge", "revival", "uptake", "margin", "chart",
                 "death", *GOSSIP, *(f"story: {kind}" for kind in STORIES),
                 "boast: stung", "boast: scorched", "fad: held", "fad: weathered", "fad: sagged", "fad: collapsed",
                 "fad: split", "fad: injured", "fad: crowded out", "mishap: mended", "won before",
                 "weather: clear", "weather: blazing", "weather: mist", "weather: squall", "weather: stings"]:
        if kind in ("dropped", "story: ordered"):
            assert seen[kind] == 0, kind
        else:
            assert seen[kind] >= (1 if kind in RARE else 10), kind
