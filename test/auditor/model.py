"""A model of the lake. It works out from the log alone what a chronicle ought to say.

`rows` is a Diary, `growers` has one season's diaries by name, and `log` has those by season.
"""
import collections
import functools
import itertools
import re

PATCHES = ["West Roots", "West Shelf", "West Basin", "West Deep", "Sunken Tree",
           "East Deep", "East Basin", "East Shelf", "East Roots"]
TRADITION = "Rise at eight. Chase the sun east, then west. Shun the anemones. Ride the surface."
HABITS = [
    ["Rise before dawn.", "Rise at eight.", "Lie in until ten."],
    ["Chase the sun east, then west.", "Turn your back on the sun.", "Hold the middle of the lake.",
     "Hug the eastern shadow.", "Hug the eastern shore.", "Hug the western shadow.", "Hug the western shore."],
    ["Shun the anemones.", "Ignore the anemones."],
    ["Ride the surface.", "Plant one fathom deep."],
]
SKIES = {"clear": (90, 90), "blazing": (100, 100), "mist": (50, 90), "squall": (90, 45), "overcast": (65, 65)}
SHARES = {"surface": 12, "deep": 11}
Row = collections.namedtuple("Row", "season day hour sky grower deed patch depth above caught")


class Diary(list):
    """One grower's rows for one season, and what has been worked out from them."""

    def __init__(self):
        super().__init__()
        self.answers = {}


def once_per_diary(work_out):
    """The checks ask the same of a diary many times over."""
    @functools.wraps(work_out)
    def remembered(rows):
        if work_out not in rows.answers:
            rows.answers[work_out] = work_out(rows)
        return rows.answers[work_out]
    return remembered


@once_per_diary
def harvest(rows):
    return sum(row.caught for row in rows)


@once_per_diary
def totals(rows):
    """What she had caught by the end of each day, from day 0."""
    daily = [0] * 29
    for row in rows:
        daily[row.day] += row.caught
    return list(itertools.accumulate(daily))


def standings(growers):
    """The names from first place to last. The sort is stable, so a tie goes by the register."""
    return sorted(growers, key=lambda name: -harvest(growers[name]))


@functools.lru_cache(maxsize=None)
def light_on(patch, sky, hour):
    """The glints that fall on a patch. For three hours at each end of the day, a ridge shades one shore."""
    sun = {5: 0, 6: 850, 7: 950, 16: 950, 17: 850}.get(hour, 1000) * SKIES[sky][hour >= 12] // 100
    from_west = PATCHES.index(patch)
    return sun // 4 if 8 - from_west < 9 - hour or from_west < hour - 14 else sun


def unshaded(rows):
    return sum(light_on(row.patch, row.sky, row.hour) * SHARES[row.depth] // 100
               for row in rows if row.deed == "basked")


def offered(rows):
    """What she would have caught, never shaded and never hurt. She keeps the same hours and places every day."""
    places = {row.hour: row for row in rows if row.deed == "basked"}
    return sum(light_on(places[row.hour].patch, row.sky, row.hour) * SHARES[places[row.hour].depth] // 100
               for row in rows)


@once_per_diary
def habits(rows):
    """Works out a grower's directions from nothing but where and when she was seen."""
    basking = [row for row in rows if row.deed == "basked"]
    (morning,) = {PATCHES.index(row.patch) for row in basking if row.hour == 10}
    (afternoon,) = {PATCHES.index(row.patch) for row in basking if row.hour == 13}
    (depth,) = {row.depth for row in basking}
    rising = {5: "Rise before dawn.", 8: "Rise at eight.", 10: "Lie in until ten."}
    sides = "WWWMMMEEE"

    def landmark(shore):
        is_seen = any(light_on(shore, "clear", hour) < light_on("Sunken Tree", "clear", hour)
                      for hour in {row.hour for row in rows})
        return "shadow" if is_seen else "shore"

    route = {"EW": "Chase the sun east, then west.", "WE": "Turn your back on the sun.",
             "EE": f"Hug the eastern {landmark('East Roots')}.", "WW": f"Hug the western {landmark('West Roots')}.",
             "MM": "Hold the middle of the lake."}
    is_bold = any(row.patch in ("West Roots", "Sunken Tree", "East Roots") for row in rows)
    return " ".join([
        rising[min(row.hour for row in rows)],
        route[sides[morning] + sides[afternoon]],
        "Ignore the anemones." if is_bold else "Shun the anemones.",
        {"surface": "Ride the surface.", "deep": "Plant one fathom deep."}[depth],
    ])


def followers_of(directions, growers):
    return [name for name, rows in growers.items() if habits(rows) == directions]


def departures(directions, other):
    """A shore and its shadow are one route."""
    return [habit for habit in re.findall(r"\S[^.]*\.", directions)
            if habit.replace("shore", "shadow") not in other.replace("shore", "shadow")]


def by_habit(directions):
    """A shore and its shadow are one route."""
    return {habit: each.replace("shore", "shadow") for habit, words in enumerate(HABITS)
            for each in words if each in directions}


def at_surface(directions):
    return directions.replace("Plant one fathom deep.", "Ride the surface.")


def shaded_one_another(followers, growers):
    """Whether most of those who lay above the followers in daylight were followers too."""
    stacks = collections.defaultdict(list)
    for row in itertools.chain(*growers.values()):
        if row.deed == "basked" and row.hour >= 6:
            stacks[row.day, row.hour, row.patch].append(row)
    overhead = collections.Counter(upper.grower in followers for stack in stacks.values()
                                   for lower in stack if lower.grower in followers
                                   for upper in stack if upper.above < lower.above)
    return overhead[True] > overhead[False]


def shaded_hours(growers, over, under):
    upper = {(row.day, row.hour): row for row in growers[over] if row.caught > 0}
    return [when for row in growers[under] if (when := (row.day, row.hour)) in upper
            and row.deed == "basked" and row.patch == upper[when].patch and row.above > upper[when].above]


def find_upset(growers):
    """Returns the rival whom the champion passed, her days in front and the day, if that was an upset."""
    leaders = [max(growers, key=lambda name: totals(growers[name])[day]) for day in range(1, 29)]
    spells = [(name, len(list(days))) for name, days in itertools.groupby(leaders)]
    day = 29 - spells[-1][1]
    return (*spells[-2], day) if day >= 15 and spells[-2][1] >= 5 else None


def find_original(packet, packets, log):
    """Returns the latest packet with the same directions, if they have since been forgotten."""
    earlier = [each for each in packets.values() if each.number < packet.number and each.directions == packet.directions]
    if not earlier:
        return None
    idle = [not followers_of(packet.directions, log[season]) for season in range(earlier[-1].number, packet.number)]
    return earlier[-1] if any(first and second for first, second in zip(idle, idle[1:])) else None


def register_after(last, unordered, kept):
    """Returns a season's register, and the hatchlings who are left unborn.

    `last` is the register of the season before, and `unordered` is what this one's would be if it had no orders. Those
    who are `kept` stay in their own places, and the other places go to the first of the hatchlings.
    """
    hatchlings = [name for name in unordered if name not in last]
    stayers = {name for name in last if name in unordered or name in kept}
    register = [name if name in stayers else hatchlings.pop(0) for name in last or unordered]
    return register, hatchlings
