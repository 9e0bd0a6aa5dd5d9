"""Orders: that they're obeyed or refused, and what the reports say of them."""
import subprocess

from ..model import TRADITION, by_habit, habits, harvest, standings, unshaded
from ..program import run
from ..tally import seen


def check_refused(options, line, name):
    """The order on this line, for a grower who won't be in the lake, is refused."""
    try:
        run(*options)
    except subprocess.CalledProcessError as refusal:
        assert (refusal.returncode, refusal.stdout) == (2, b""), refusal
        assert f"line {line}: {name} " in refusal.stderr.decode(), refusal.stderr
    else:
        raise AssertionError(f"an order for {name} was taken, with {options}")


def paragraph_on(name, growers):
    rows, place = growers[name], standings(growers).index(name) + 1
    suffix = {1: "st", 2: "nd", 3: "rd"}.get(0 if 11 <= place <= 13 else place % 10, "th")
    return (f"Under orders: {name}. {habits(rows)} She came {place}{suffix} with {harvest(rows):,} grains, "
            f"and unshaded would have had {unshaded(rows):,}.")


def check_orders(orders, kept, reports, log):
    standing = {}
    for season, growers in log.items():
        last, paragraphs = log.get(season - 1, {}), []
        for name, forerunner in zip(growers, last or growers):
            if forerunner != name and forerunner in standing:
                paragraphs.append(f"Past all orders: {forerunner} has died.")
                seen["past orders"] += 1
            if (season, name) in orders:
                kind = "amended" if name in standing else "first" if name in last else "new"
                previous = standing.get(name) or by_habit(habits(last[name]) if name in last else TRADITION)
                standing[name] = {**previous, **by_habit(orders[season, name])}
                seen[f"order: {kind}"] += 1
            if name not in standing:
                continue
            obeys = by_habit(habits(growers[name])) == standing[name]
            if last and name == standings(last)[0]:
                assert habits(growers[name]) == habits(last[name]), (season, name)
                seen["defends as ordered" if obeys else "order waits"] += 1
            else:
                assert obeys, (season, name)
            remark = "" if obeys else " Her order waits while she defends her title."
            if (season, name) in kept:
                remark += " She is living on borrowed time."
                seen["kept again" if (season - 1, name) in kept else f"kept: {kind}"] += 1
            paragraphs.append(paragraph_on(name, growers) + remark)
        told = [" ".join(block.split()) for block in reports[season].text.strip().split("\n\n")]
        assert told[len(told) - len(paragraphs):] == paragraphs, (paragraphs, told)
        assert reports[season].prose.count(" orders: ") == len(paragraphs), told
