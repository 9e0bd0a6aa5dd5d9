"""The champion: her packet, her win, and how she came by her method."""
import collections
import re

from ..model import TRADITION, departures, followers_of, habits, harvest, standings
from ..reader import NAME, number
from ..tally import seen

# A phrase from each wording of how a champion came by her method.
STORIES = {
    "again": ["{name} changed nothing and won again"],
    "ordered": ["{name} only did as she was told."],
    "raised": ["{name} has never changed a habit", "{name}, who still swims as her mother did"],
    "bought": ["{name} bought {source} in good faith", "{name} took up {source} {when}, and was too idle",
               "Nobody had told {name} that there had been packets since {source}.",
               "{name} had won with this method before, and saw no reason to change it.",
               "{name} was still growing {source}, to the"],
    "tinkered": ['{name} changed one habit {when}, and was laughed at for it: "{source}"',
                 '{name}, who {when} had an idea: "{source}"',
                 '{name} can\'t leave a method alone. Her amendment {when}: "{source}"',
                 '{name}, for a whim that took her {when}: "{source}"'],
    "rummaged": ["{name} found an old {source} packet in the mangrove roots {when},",
                 "{name} says that her method came in a dream. She was seen {when} with a muddy packet of {source}."],
    "defied": ["{name} read the {source} packet {when}, and did otherwise",
               "{name} has been contradicting {source},", "{name}, still making a point about {source}."],
    "pursued": ["{name} only took up her method to annoy {source},"],
    "persisted": ["{name} only stuck to her method to annoy {source},"],
}


def check_boast(packet, rows):
    """She boasts of her stings if she had any, or else of her scorchings, or else of neither."""
    boast = re.search(r'grains of sugar! "(.*)" \(', packet.text)[1]
    deeds = collections.Counter(row.deed for row in rows)
    mishap = "stung" if deeds["stung"] else "scorched" if deeds["scorched"] else None
    times = re.search(r"(\d+) times", boast.replace("once", "1 times").replace("twice", "2 times"))
    assert bool(times) == bool(mishap), boast
    if mishap:
        assert int(times[1]) == deeds[mishap], boast
        assert re.search("Stung|anemones" if mishap == "stung" else "[Ss]corched|The sun", boast), boast
        seen[f"boast: {mishap}"] += 1


def check_packet(packet, growers):
    rows = growers[packet.champion]
    assert packet.directions == habits(rows), packet
    assert packet.harvest == harvest(rows) == max(map(harvest, growers.values())), packet
    assert packet.champion == standings(growers)[0], packet
    check_boast(packet, rows)
    seen["packet"] += 1


def check_win(prose, packet, growers):
    rows = [row for row in growers[packet.champion] if row.caught > 0]
    found = re.search(rf"open sky for (\d+) of her (\d+) hours in the sun, and (?:beat|tied with) {NAME}"
                      r"(?: by ([\d,]+))?", prose)
    assert (int(found[1]), int(found[2])) == (sum(row.above == 0 for row in rows), len(rows)), prose
    second = sorted(map(harvest, growers.values()))[-2]
    assert harvest(growers[found[3]]) == second == packet.harvest - number(found[4] or "0"), prose
    others = re.search(r"(\d+) others? swam that way", prose.replace("Just one", "1"))
    alike = sum(habits(rows) == packet.directions for rows in growers.values())
    assert alike == 1 + (int(others[1]) if others else 0), prose


def true_stories(packet, since, packets, grudges, log):
    """Yields each way that the log allows her to have come by her method, and its source."""
    name, method = packet.champion, packet.directions
    for quarry in {grudge.enemy for season in range(since, packet.number) for grudge in grudges[season]
                   if grudge.holder == name and grudge.enemy in log[season + 1]}:
        yield "persisted", quarry
    previous = packets.get(since - 1)
    had = log.get(since - 1, {}).get(name)
    changes = departures(method, habits(had) if had else TRADITION)
    if not changes:
        yield "raised", ""
        return
    if len(changes) == 1:
        yield "tinkered", changes[0]
    if previous and previous.directions == method:
        yield "bought", previous.variety
    if previous and len(departures(method, previous.directions)) >= 3:
        yield "defied", previous.variety
    for old in packets.values():
        if old.directions == method and old.number < since - 2 \
                and not any(followers_of(method, log[season]) for season in (since - 2, since - 1)):
            yield "rummaged", old.variety
    for grudge in grudges.get(since - 1, []):
        if grudge.holder == name and grudge.enemy in log[since]:
            yield "pursued", grudge.enemy


def check_story(prose, packet, packets, grudges, log, ordered):
    """`grudges` has those that were open at the end of each season."""
    name, since = packet.champion, packet.number
    while name in log.get(since - 1, {}) and habits(log[since - 1][name]) == packet.directions:
        since -= 1
    when = "this season" if since == packet.number else f"in season {since}"
    if packet.number > 1 and packets[packet.number - 1].champion == name:
        assert since < packet.number, prose
        stories = [("again", "")]
    elif name in ordered:
        stories = [("ordered", "")]
    else:
        stories = list(true_stories(packet, since, packets, grudges, log))
    told = [(kind, wording) for kind, source in stories for wording in STORIES[kind]
            if wording.format(name=name, when=when, source=source).upper() in prose.upper()]
    assert len(told) == 1, (stories, when, prose)
    kind, wording = told[0]
    assert kind != "bought" or ("in good faith" in wording) == (since == packet.number), prose
    has_won_since = any(packets[season].champion == name for season in range(since, packet.number))
    assert ("Nobody had told" if has_won_since else "had won with this method before") not in wording, prose
    seen[f"story: {kind}"] += 1
    seen["won before"] += "had won with" in wording
