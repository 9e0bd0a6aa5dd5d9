"""The log itself, the weather, and the footnotes that cite one hour."""
import collections
import re

from ..model import SHARES, light_on, standings
from ..reader import NAME, hour_of
from ..tally import seen


def check_log(growers):
    """The log has every waking hour once, and its catches are what the light allows."""
    assert len(growers) == 36
    stacks = collections.defaultdict(list)
    for rows in growers.values():
        waking = {5: range(5, 14), 8: range(8, 16), 10: range(10, 18)}[rows[0].hour]
        assert [(row.day, row.hour) for row in rows] == [(day, hour) for day in range(1, 29) for hour in waking]
        mends_through = 0
        for row in rows:
            assert (row.deed == "mending") == (row.day <= mends_through), row
            if row.deed == "basked":
                stacks[row.day, row.hour, row.patch].append(row)
            else:
                assert row.caught == 0, row
            if row.deed in ("stung", "scorched"):
                mends_through = row.day + 1
    for (_, hour, patch), stack in stacks.items():
        light = light_on(patch, stack[0].sky, hour)
        for above, row in enumerate(sorted(stack, key=lambda row: (row.depth == "deep", row.above))):
            assert (row.above, row.caught) == (above, light * SHARES[row.depth] // 100), row
            light -= row.caught


def check_lives(log, kept):
    """A hatchling lives 6 to 12 seasons, and more only for a title or an order. The dead don't return."""
    lives = collections.defaultdict(list)
    for season, growers in log.items():
        for name in growers:
            lives[name].append(season)
    champions = {season: standings(growers)[0] for season, growers in log.items()}
    for name, seasons in lives.items():
        assert seasons == list(range(seasons[0], seasons[-1] + 1)), name
        own_time = min([12, *(at for at, season in enumerate(seasons) if (season, name) in kept)])
        assert all(champions[season - 1] == name or (season, name) in kept for season in seasons[own_time:]), name
        if seasons[-1] < len(log):
            assert champions[seasons[-1]] != name and (seasons[0] == 1 or len(seasons[:own_time]) >= 6), name
            seen["death"] += 1


def check_weather(prose, growers):
    """Returns the sky that the weather line counts, or "stings"."""
    line, count = re.match(r"(\D*(\d+) (?:day|sting)s?[^.]*)\.", prose).groups()
    words = {"clear": "[Cc]lear", "blazing": "blaz", "mist": "[Mm]ist", "squall": "squalls|poured", "stings": "anemones"}
    (kind,) = [kind for kind, pattern in words.items() if re.search(pattern, line)]
    rows = [row for diary in growers.values() for row in diary]
    if kind == "stings":
        assert int(count) == sum(row.deed == "stung" for row in rows), line
    else:
        assert int(count) == len({row.day for row in rows if row.sky == kind}), line
    seen[f"weather: {kind}"] += 1
    return kind


def check_sighting(note, log):
    found = re.fullmatch(rf"Season (\d+), day (\d+), (noon|\d+ [ap]m), ([\w ]+): {NAME} (.*)\.", note)
    hour = hour_of(found[3])
    (row,) = [row for row in log[int(found[1])][found[5]] if (row.day, row.hour) == (int(found[2]), hour)]
    assert row.patch == found[4], note
    if row.deed == "basked":
        caught, above = re.fullmatch(r"catches (\d+) glints? under (?:open sky|(\d+) rivals?)", found[6]).groups()
        assert (row.caught, row.above) == (int(caught), int(above or 0)), note
    else:
        assert found[6] == f"is {row.deed}", note
    return row
