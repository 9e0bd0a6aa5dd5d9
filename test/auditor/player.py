"""A reader who gives random orders, a season at a time."""
import random
import re

from .model import HABITS
from .orders import write_orders
from .reader import NAME


class Player:
    """One who `only_keeps_grudges` gives no orders but those that keep a party to a grudge alive."""

    def __init__(self, seed, only_keeps_grudges):
        self.rng = random.Random(seed)
        self.only_keeps_grudges = only_keeps_grudges
        self.orders = {}

    def write(self, path="orders.txt", last_line=None):
        """Writes her orders in any order, and then any that's given here. Returns the options that give them."""
        shuffled = dict(self.rng.sample(list(self.orders.items()), len(self.orders)))
        return write_orders({**shuffled, **(last_line or {})}, path)

    def some_directions(self):
        return " ".join(map(self.rng.choice, self.rng.sample(HABITS, self.rng.randint(1, 4))))

    def keep_some(self, season, dying, prose):
        """Gives orders to some of the dying, and returns their names. `prose` is the report that she has read."""
        newsworthy, kept = re.findall(NAME, prose), []
        for name in dying:
            chance = 0 if self.only_keeps_grudges else 0.6 if name in newsworthy else 0.15
            if f"{name} has died, " in prose or self.rng.random() < chance:
                self.orders[season, name] = self.some_directions()
                kept.append(name)
        return kept

    def order_some(self, season, register, prose):
        """She favors those in the news, such as champions and holders of grudges. Now and then, all get one order."""
        newsworthy = re.findall(NAME, prose)
        decree = " ".join(map(self.rng.choice, HABITS))
        is_decree = self.rng.random() < 0.03
        for name in [] if self.only_keeps_grudges else register:
            if is_decree:
                self.orders[season, name] = decree
            elif self.rng.random() < (0.25 if name in newsworthy else 0.03):
                self.orders[season, name] = self.some_directions()
