"""Gives orders. A set of them has each order's directions by its season and grower."""
from .model import TRADITION
from .program import run
from .reader import register_of


def write_orders(orders, path="orders.txt"):
    """Returns the options that give them."""
    with open(path, "w") as file:
        file.writelines(f"{season} {name}: {directions}\n" for (season, name), directions in orders.items())
    return ["--orders", path]


def register_without_orders(seed, season):
    return register_of(season, run("--seed", seed, "--seasons", season, "--log"))


def order_founders(seed, faithful):
    """Has that many of the founders keep to tradition, and the rest rise early."""
    return {(1, name): TRADITION if at < faithful else "Rise before dawn."
            for at, name in enumerate(register_without_orders(seed, 1))}
