#!/usr/bin/env python3
"""Reads every word of many reports, and checks that none takes for granted what the chronicle denies.

audit.py checks the names and figures against the log. This takes them as true, and checks the words
around them. A wording that isn't listed here fails, so a new one has to say what it presumes.
"""
import collections
import itertools
import random
import re
import sys
import types

sys.dont_write_bytecode = True
from auditor.model import departures
from auditor.orders import order_founders, register_without_orders, write_orders
from auditor.program import run
from auditor.reader import NAME, read_packets

SEEDS = [*range(1000), 28187]  # The last has a tie in the blame.
ORDERED_SEEDS = range(100)
FOUNDER_SEEDS = range(48)
BLANKS = {"NAME": NAME, "GIVEN": r"[A-Z][a-z]+", "N": r"(\d+(?:,\d{3})*)", "NTH": r"\d+(?:st|nd|rd|th)",
          "CITE": r"\[\d+\]", "WHEN": r"(?:this season|in season \d+)", "HABIT": r'"([^".]*\.)"',
          "METHOD": r"(?:[^.]+\. ){3}[^.]+"}


def pattern_of(wording, flags):
    """A word in capitals is one of the BLANKS, and (s) is a plural that may be missing."""
    literal = re.escape(wording).replace(r"\(s\)", "s?")
    return re.compile(re.sub(r"\b[A-Z]+\b", lambda word: BLANKS.get(word[0], word[0]), literal) + "(?: |$)", flags)


def when(is_true, *wordings, flags=0):
    """`is_true` gets the season, and then the names and numbers in the wording."""
    return [(wording, pattern_of(wording, flags), is_true) for wording in wordings]


def always(*_):
    return True


def caught_on(season, *_):
    return season.followers > max(season.last.school, 8)


def habits_unlike(season, variety):
    """How many of the champion's habits aren't those of an earlier packet."""
    return len(departures(season.directions, season.packets[variety.upper()]))


def earlier(season):
    """The seasons before this one, from the latest."""
    while season := season.last:
        yield season


def champions_since(season, variety):
    return [each.champion for each in itertools.takewhile(lambda each: each.variety != variety.upper(), earlier(season))]


HEADLINES = [
    *when(always, "The contest opens", "A sensational novelty", "NAME again", "NAME pipped", "NAME takes the prize",
          "NAME crowded out", "NAME goes dark", flags=re.I),
    *when(caught_on, "The NAME craze", "Too much NAME", "The NAME bubble", flags=re.I),
]

PROSE = [
    # The weather
    *when(always,
          "Fair weather, clear on N day(s).", "Clear skies on N day(s), and no excuses.",
          "A mild season, with N day(s) of clear sun.", "A furnace of a season: N day(s) of blazing sun.",
          "Heat. The sun blazed for N day(s).", "Morning mist on N day(s).",
          "Mist sat on the lake until noon on N day(s).", "Afternoon squalls on N day(s).",
          "A wet season. It poured after lunch on N day(s).", "The anemones were hungry, and stayed so: 0 stings."),
    *when(lambda season, stings: stings != "0",
          "The anemones were hungry: N sting(s).", "A bumper season for anemones, with N sting(s)."),

    # The fad
    *when(lambda season, growers, faithful: int(faithful) > 1,
          "Of N growers, N chased the sun just as their mothers had, and in much the same spot."),
    *when(always,
          "Of N growers, not one chased the sun just as her mother had.",
          "Of N growers, only one chased the sun just as her mother had.",
          "Last season's rain pulped most of the NAME packets, and the method had N grower(s)."),
    *when(lambda season, *_: 8 < season.followers <= season.last.school,
          "NAME was no secret to begin with, and had N growers."),
    *when(lambda season, *_: season.followers <= 8,
          "NAME had won by N grain(s), and the lake was unmoved. It had N grower(s).",
          "Trade in NAME was slow, with N grower(s).", "NAME remained a connoisseur's choice, with N grower(s)."),
    *when(caught_on,
          "NAME caught on with N growers, up from N.", "The smart set took up NAME, and the smart set was N growers.",
          "NAME sold briskly, and went from N to N growers."),
    *when(lambda season, *_: caught_on(season) and season.followers >= 18,
          "Everybody had read about NAME. It went from N to N growers overnight.",
          "NAME sold out. Where there had been N, there were now N growers, each sure of an edge.",
          "NAME was all the rage: N growers swore by it, up from N.",
          "The NAME packet went from tentacle to tentacle, until N growers had the secret to themselves.",
          "No fewer than N growers decided, quite independently, on NAME."),
    *when(lambda season, *_: season.followers == 1,
          "Promised N grains, its one grower got N.", "Unshaded, she would have had N."),
    *when(lambda season, *_: season.followers > 1,
          "Promised N grains, its growers averaged N.", "Unshaded, they would have had N.",
          "They stacked up like saucers CITE.", "From below, it looked like an eclipse CITE.",
          "Each found the spot exactly as described, under the others CITE.",
          "They arrived together and put out the sun CITE.", "The result was a sort of trifle CITE.",
          "Those at the bottom heard that the weather was lovely CITE."),
    *when(lambda season: not re.search("blaz|anemones", season.prose.split(" Promised ")[0]),
          "There was light enough, but too much time was lost to injury."),
    *when(always,
          "For once, the advice was sound.", "It was the season's fault more than the crowd's.",
          "The season and the crowd were equally to blame.", "It got snug CITE.", "There was some jostling CITE.",
          "Other methods wanted the same water CITE.", "NAME slipped to NTH.", "NAME, who wrote the packet, came NTH.",
          "NAME followed her own advice into NTH place.", "NAME finished NTH, and was asked for autographs.",
          "NAME came NTH, and blames the printer."),

    # The champion
    *when(lambda season, name: name == season.defender,
          "NAME changed nothing and won again, which is thought to be in poor taste."),
    *when(lambda season, name, variety: champions_since(season, variety) and name not in champions_since(season, variety),
          "Nobody had told NAME that there had been packets since NAME."),
    *when(lambda season, name: (name, season.directions) in
          [(each.champion, each.directions) for each in earlier(season)],
          "NAME had won with this method before, and saw no reason to change it."),
    *when(lambda season, name, variety: habits_unlike(season, variety) == 0,
          "NAME bought NAME in good faith, and made it work.",
          "NAME took up NAME WHEN, and was too idle to give it up.",
          "NAME was still growing NAME, to the embarrassment of her friends.",
          "NAME found an old NAME packet in the mangrove roots WHEN, and scraped off the label.",
          "NAME says that her method came in a dream. She was seen WHEN with a muddy packet of NAME."),
    *when(lambda season, name, variety: habits_unlike(season, variety) >= 3,
          "NAME read the NAME packet WHEN, and did otherwise on principle.",
          "NAME has been contradicting NAME, and calls it a philosophy.",
          "Then there was NAME, still making a point about NAME."),
    *when(lambda season, name, habit: habit in re.findall(r"\S[^.]*\.", season.directions),
          "NAME changed one habit WHEN, and was laughed at for it: HABIT",
          "Meanwhile there was NAME, who WHEN had an idea: HABIT",
          "NAME can't leave a method alone. Her amendment WHEN: HABIT",
          "The prize went to NAME, for a whim that took her WHEN: HABIT"),
    *when(always,
          "NAME has never changed a habit in her life, and this season it paid.",
          "The prize went to NAME, who still swims as her mother did.",
          "NAME only took up her method to annoy NAME, and it came up roses.",
          "NAME only stuck to her method to annoy NAME, and it came up roses.",
          "Nobody else swam that way.", "She had the method to herself.", "She was a school of one.",
          "Just one other swam that way.", "N others swam that way.",
          "She had open sky for N of her N hours in the sun, and beat NAME by N grain(s).",
          "She had open sky for N of her N hours in the sun, and tied with NAME, but had signed the register first."),

    # Upsets and revivals
    *when(always,
          "An upset! NAME had led for N days, and had sat for her portrait.",
          "It was an upset. NAME had led for N days, and had a variety name picked out.",
          "An upset, too: NAME had led for N days, and was rehearsing her modesty.",
          "Then an anemone had a word CITE, and on day N she was passed CITE.",
          "Then the sun cooked her CITE, and on day N she was passed CITE.", "On day N she was simply outgrown CITE.",
          "Nobody has ever seen anything like NAME CITE.", "NAME is hailed as a complete break with the past CITE.",
          "The judges call NAME the first new idea in years CITE.",
          "That was given up in season N CITE, and lay forgotten for N seasons."),
    *when(lambda season, variety, *_: habits_unlike(season, variety) == 0,
          "It is, word for word, NAME, with which NAME won season N.",
          "It is, word for word, NAME, with which she herself won season N."),

    # Grudges
    *when(lambda season, holder, enemy, returned, owed: returned != "0",
          "NAME keeps happening to be above NAME CITE: so far, N hour(s) of shade for N."),
    *when(always,
          "NAME spent N hours in the champion's shade CITE, and did not applaud.",
          "NAME maintains that NAME won by lying on her for N hours CITE. They are not speaking.",
          "NAME will not forget NAME, who bought her packet and then sat on her for N hours CITE.",
          "NAME blames NAME, a paying customer: N hours, right overhead CITE.",
          "NAME has sworn vengeance on NAME, a reader whose underside she studied for N hours CITE.",
          "NAME says that N hours on top of NAME CITE was a tribute. GIVEN has made a note.",
          "NAME considers the revenge excessive CITE, and it is now a feud.",
          "NAME has kept her own count CITE, and it is now her turn.",
          "NAME now goes wherever NAME goes CITE, and has returned N hour(s) of shade for N.",
          "In the matter of NAME against NAME CITE, it stands at N hour(s) of shade for N.",
          "NAME is even with NAME CITE, at N hours of shade for N CITE.",
          "NAME has paid back NAME CITE, with N hours of shade for N CITE, and feels ten days younger.",
          "NAME closed her account with NAME CITE: N hours of shade for N CITE.",
          "As champion, NAME can afford to forgive NAME CITE, and does so loudly.",
          "NAME has died, and took her grudge against NAME CITE to the bottom.",
          "NAME has died, which NAME regards as cheating CITE."),

    # Orders
    *when(lambda season, name: name in season.ordered and name == season.champion != season.defender,
          "NAME only did as she was told."),
    *when(lambda season, name, *_: name in season.ordered,
          "NAME drops her grudge against NAME CITE, on orders.", "Past all orders: NAME has died."),
    *when(lambda season, name, *_: name == season.defender,
          "Under orders: NAME. METHOD. She came NTH with N grains, and unshaded would have had N. "
          "Her order waits while she defends her title."),
    *when(lambda season, name, *_: name in season.ordered and name != season.defender,
          "Under orders: NAME. METHOD. She came NTH with N grains, and unshaded would have had N. "
          "She is living on borrowed time."),
    *when(lambda season, name, *_: name in season.ordered,
          "Under orders: NAME. METHOD. She came NTH with N grains, and unshaded would have had N."),
]


KEY = ["O the fad", "@ this season's champion", ". others"]


def order_one_way(seed):
    """Sends some of season 3's growers one way, from a few of them to the whole lake.

    In every other lake the order is given again in season 4, which keeps any whose time is up.
    """
    rng = random.Random(seed)
    names = rng.sample(register_without_orders(seed, 3), rng.choice([3, 18, 36]))
    order = rng.choice(["Lie in until ten.", "Hold the middle of the lake.", "Ignore the anemones.",
                        "Rise before dawn. Hug the eastern shadow. Shun the anemones. Plant one fathom deep."])
    return {(season, name): order for name in names for season in range(3, 4 + seed % 2)}


def lakes():
    """Yields each lake's description, seed and orders."""
    for seed in SEEDS:
        yield f"seed {seed}", seed, {}
    for seed in ORDERED_SEEDS:
        yield f"seed {seed} after order_one_way", seed, order_one_way(seed)
    for seed in FOUNDER_SEEDS:
        yield f"seed {seed} after order_founders", seed, order_founders(seed, faithful=seed % 12)


def read_seasons(seed, orders):
    """Yields each season. `school` is how many swam as its champion did, and `followers` as the last one had."""
    chronicle = run("--seed", seed, *(write_orders(orders) if orders else []))
    texts = re.split(r"^SEASON \d+: ", chronicle.split("THE BACK CATALOG")[0], flags=re.M)[1:]
    last, packets, ordered = None, {}, {name for _, name in orders}
    for text, packet in zip(texts, read_packets(chronicle).values(), strict=True):
        # Charts, footnotes and packets are indented.
        headline, _, *lines = re.findall(r"^\S.*", text, re.M)
        prose = " ".join(lines)
        chart = re.search(r"^  W ~+ E\n((?:.*\n)*?)    Day \d+, [^.]*\.  (.*)", text, re.M)
        others = re.search(r"(\d+) others? swam that way", prose.replace("Just one", "1"))
        last = types.SimpleNamespace(
            headline=headline, prose=prose, champion=packet.champion, directions=packet.directions, last=last,
            school=1 + int(others[1] if others else 0), followers=int(re.search(r"(\d+) growers?\b", prose)[1]),
            defender=last and last.champion, variety=packet.variety, packets=packets, chart=chart, ordered=ordered)
        yield last
        packets[packet.variety] = packet.directions


used, false = set(), collections.defaultdict(list)


def check(text, wordings, season, where):
    at = 0
    while at < len(text):
        for wording, pattern, is_true in wordings:
            if found := pattern.match(text, at):
                break
        else:
            sys.exit(f"{where}: this wording isn't listed: {text[at:]}")
        used.add(wording)
        if not is_true(season, *found.groups()):
            false[wording].append(where)
        at = found.end()


def check_key(chart, where):
    """A chart's key names every mark on it, and no other."""
    rows, key = chart.groups()
    entries = [entry for entry in KEY if entry[0] in rows]
    used.add(key)
    if key != "   ".join(entries) or len(entries) != len(set("".join(rows.split()))):
        false[key].append(where)


for lake, seed, orders in lakes():
    for number, season in enumerate(read_seasons(seed, orders), 1):
        where = f"{lake}, season {number}"
        check(season.headline, HEADLINES, season, where)
        check(season.prose, PROSE, season, where)
        if season.chart:
            check_key(season.chart, where)

faults = [f"false {len(places)} times, as in {places[0]}: {wording}" for wording, places in false.items()]
faults += [f"never used: {wording}" for wording, _, _ in HEADLINES + PROSE if wording not in used]
faults += [f"never used: {key}" for key in ["   ".join(KEY), "   ".join(KEY[:2]), "   ".join(KEY[::2]), KEY[0]]
           if key not in used]
sys.exit("\n".join(faults) or 0)
