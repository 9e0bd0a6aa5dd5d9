#!/usr/bin/env python3
"""Reads chronicles as a suspicious rival would, and checks what they say against the lake's log.

It knows only what the built program, $PROGRAM, prints, and shares no code with it. audit_orders.py does the
same for chronicles with orders.
"""
import collections
import itertools
import re
import sys

sys.dont_write_bytecode = True
from auditor.model import (PATCHES, SHARES, TRADITION, at_surface, departures, find_original, find_upset, followers_of,
                           habits, harvest, light_on, offered, shaded_hours, shaded_one_another, standings, unshaded)
from auditor.program import run
from auditor.reader import NAME, hour_of, number, read_log, read_packets, read_reports

# The last three have injuries in a better season, a second win by a bought method, and a tie in the blame.
SEEDS = [*range(40), 122, 228, 28187]
RARE = ["forgiven", "story: again", "story: persisted", "fad: split", "fad: injured", "fad: crowded out", "mishap: mended",
        "won before"]
seen = collections.Counter()


def check_log(growers):
    """The log has every waking hour once, and its catches are what the light allows."""
    assert len(growers) == 36
    stacks = collections.defaultdict(list)
    for rows in growers.values():
        waking = {5: range(5, 14), 8: range(8, 16), 10: range(10, 18)}[rows[0].hour]
        assert [(row.day, row.hour) for row in rows] == [(day, hour) for day in range(1, 29) for hour in waking]
        mends_through = 0
        for row in rows:
            assert (row.deed == "mending") == (row.day <= mends_through), row
            if row.deed == "basked":
                stacks[row.day, row.hour, row.patch].append(row)
            else:
                assert row.caught == 0, row
            if row.deed in ("stung", "scorched"):
                mends_through = row.day + 1
    for (_, hour, patch), stack in stacks.items():
        light = light_on(patch, stack[0].sky, hour)
        for above, row in enumerate(sorted(stack, key=lambda row: (row.depth == "deep", row.above))):
            assert (row.above, row.caught) == (above, light * SHARES[row.depth] // 100), row
            light -= row.caught


def check_boast(packet, rows):
    """She boasts of her stings if she had any, or else of her scorchings, or else of neither."""
    boast = re.search(r'grains of sugar! "(.*)" \(', packet.text)[1]
    deeds = collections.Counter(row.deed for row in rows)
    mishap = "stung" if deeds["stung"] else "scorched" if deeds["scorched"] else None
    times = re.search(r"(\d+) times", boast.replace("once", "1 times").replace("twice", "2 times"))
    assert bool(times) == bool(mishap), boast
    if mishap:
        assert int(times[1]) == deeds[mishap], boast
        assert re.search("Stung|anemones" if mishap == "stung" else "[Ss]corched|The sun", boast), boast
        seen[f"boast: {mishap}"] += 1


def check_packet(packet, growers):
    rows = growers[packet.champion]
    assert packet.directions == habits(rows), packet
    assert packet.harvest == harvest(rows) == max(map(harvest, growers.values())), packet
    assert packet.champion == standings(growers)[0], packet
    check_boast(packet, rows)
    seen["packet"] += 1


def check_sighting(note, log):
    found = re.fullmatch(rf"Season (\d+), day (\d+), (noon|\d+ [ap]m), ([\w ]+): {NAME} (.*)\.", note)
    hour = hour_of(found[3])
    (row,) = [row for row in log[int(found[1])][found[5]] if (row.day, row.hour) == (int(found[2]), hour)]
    assert row.patch == found[4], note
    if row.deed == "basked":
        caught, above = re.fullmatch(r"catches (\d+) glints? under (?:open sky|(\d+) rivals?)", found[6]).groups()
        assert (row.caught, row.above) == (int(caught), int(above or 0)), note
    else:
        assert found[6] == f"is {row.deed}", note
    return row


def check_weather(prose, growers):
    """Returns the sky that the weather line counts, or "stings"."""
    line, count = re.match(r"(\D*(\d+) (?:day|sting)s?[^.]*)\.", prose).groups()
    words = {"clear": "[Cc]lear", "blazing": "blaz", "mist": "[Mm]ist", "squall": "squalls|poured", "stings": "anemones"}
    (kind,) = [kind for kind, pattern in words.items() if re.search(pattern, line)]
    rows = [row for diary in growers.values() for row in diary]
    if kind == "stings":
        assert int(count) == sum(row.deed == "stung" for row in rows), line
    else:
        assert int(count) == len({row.day for row in rows if row.sky == kind}), line
    seen[f"weather: {kind}"] += 1
    return kind


def check_opening(prose, growers):
    faithful = len(followers_of(TRADITION, growers))
    count = {0: "not one", 1: "only one"}.get(faithful, faithful)
    assert f"Of 36 growers, {count} chased the sun" in prose, prose


def check_uptake(prose, packet, was_wet, log):
    sales = prose.split(" Promised ")[0]
    assert packet.variety in sales.upper(), prose
    assert ("rain pulped" in sales) == was_wet, prose
    last = log[packet.number]
    had, has = (len(followers_of(packet.directions, growers)) for growers in (last, log[packet.number + 1]))
    assert ("was no secret" in sales) == (8 < has <= had and not was_wet), prose
    seen["no secret"] += "was no secret" in sales
    if before := re.search(r"(?:from|there had been) (\d+)", sales):
        assert int(before[1]) == had < has, prose
        seen["uptake"] += 1
    if margin := re.search(r"had won by ([\d,]+) grain", sales):
        assert number(margin[1]) == packet.harvest - harvest(last[standings(last)[1]]), prose
        seen["margin"] += 1


def check_blame(prose, promised, diaries, was_hard):
    """Returns what became of the fad.

    The crowd is blamed only if shade cost more than all else did, and the season only if it was hard.
    """
    mean = sum(map(harvest, diaries)) // len(diaries)
    alone = sum(map(unshaded, diaries)) // len(diaries)
    if mean >= promised * 9 / 10:
        verdict, words = "held", "For once, the advice was sound."
    elif alone - mean <= promised - alone and not was_hard:
        verdict, words = "injured", "There was light enough, but too much time was lost to injury."
        assert offered(diaries[0]) >= promised and any(row.deed == "mending" for row in itertools.chain(*diaries)), prose
    elif alone - mean == promised - alone:
        verdict, words = "split", "The season and the crowd were equally to blame."
    elif alone - mean < promised - alone:
        verdict, words = "weathered", "It was the season's fault more than the crowd's."
    else:
        verdict = "sagged" if mean >= promised * 2 / 3 else "collapsed"
        words = f"Unshaded, they would have had {alone:,}."
    assert f"its growers averaged {mean:,}. {words}" in prose, (words, prose)
    assert bool(re.search(r"\]\. Promised", prose)) == (verdict in ("sagged", "collapsed")), prose
    assert bool(re.search(r"(snug|jostling) \[", prose)) == (verdict == "sagged"), prose
    seen[f"fad: {verdict}"] += 1
    return verdict


def check_authors_place(prose, author, growers):
    place = standings(growers).index(author) + 1
    told = re.findall(rf"{NAME}(?:, who wrote the packet,)? (?:slipped to|came|finished|followed her own advice into) "
                      r"(\d+)(?:st|nd|rd|th)", prose)
    assert told == ([] if place == 1 else [(author, str(place))]), prose


def check_chart(text, crush, followers, champion, growers):
    """The chart is of the hour of the crush, and has each patch's growers from the top down."""
    lines, day, clock = re.search(r"^  W ~+ E\n((?:.*\n)*?) +Day (\d+), (.*?)\.  ", text, re.M).groups()
    assert (int(day), hour_of(clock)) == (crush.day, crush.hour), text
    drawn = ["".join(line[5 + 7 * at:12 + 7 * at].strip() for line in lines.splitlines()) for at in range(9)]
    basking = sorted((row for rows in growers.values() for row in rows
                      if (row.day, row.hour, row.deed) == (crush.day, crush.hour, "basked")), key=lambda row: row.above)
    marks = {**dict.fromkeys(followers, "O"), champion: "@"}
    assert drawn == ["".join(marks.get(row.grower, ".") for row in basking if row.patch == patch)
                     for patch in PATCHES], text
    seen["chart"] += 1


def check_fad(report, packet, weather, catalog, log):
    prose = report.prose.replace("its one grower got", "its growers averaged").replace("Unshaded, she", "Unshaded, they")
    notes, growers = report.notes, log[packet.number + 1]
    followers = followers_of(packet.directions, growers)
    assert int(re.search(r"(\d+) growers?\b", prose)[1]) == len(followers), prose
    promised, mean = re.search(r"Promised ([\d,]+) grains, its growers averaged ([\d,]+)", prose).groups()
    assert number(promised) == packet.harvest, prose
    assert number(mean) == sum(harvest(growers[name]) for name in followers) // len(followers), prose
    assert f" {packet.number} {packet.variety} {promised} {len(followers)} {mean} " in catalog, catalog
    check_authors_place(prose, packet.champion, growers)
    was_dimmer = offered(growers[packet.champion]) < offered(log[packet.number][packet.champion])
    verdict = check_blame(prose, packet.harvest, [growers[name] for name in followers],
                          was_hard=weather in ("blazing", "stings") or was_dimmer)
    is_crowded_out = verdict == "collapsed" and not shaded_one_another(set(followers), growers)
    assert ("Other methods wanted the same water" in prose) == is_crowded_out, prose
    if packet.variety in report.headline:
        assert verdict == "collapsed" and report.headline.endswith(" CROWDED OUT") == is_crowded_out, report
    seen["fad: crowded out"] += is_crowded_out
    assert ("W ~~~" in prose) == (verdict == "collapsed"), prose
    if crush := re.search(r"\[(\d+)\]\. Promised", prose):
        row = check_sighting(notes[int(crush[1])], log)
        assert row.season == packet.number + 1 and row.grower in followers and row.above > 0, prose
        assert row.hour >= 6, "nobody is shaded before dawn"
        assert number(mean) < packet.harvest, prose
        assert row.above == max(each.above for name in followers for each in growers[name]
                                if each.deed == "basked" and each.hour >= 6), prose
        if verdict == "collapsed":
            check_chart(report.text, row, followers, standings(growers)[0], growers)
        seen["collapse"] += 1


def check_win(prose, packet, growers):
    rows = [row for row in growers[packet.champion] if row.caught > 0]
    found = re.search(rf"open sky for (\d+) of her (\d+) hours in the sun, and (?:beat|tied with) {NAME}"
                      r"(?: by ([\d,]+))?", prose)
    assert (int(found[1]), int(found[2])) == (sum(row.above == 0 for row in rows), len(rows)), prose
    second = sorted(map(harvest, growers.values()))[-2]
    assert harvest(growers[found[3]]) == second == packet.harvest - number(found[4] or "0"), prose
    others = re.search(r"(\d+) others? swam that way", prose.replace("Just one", "1"))
    alike = sum(habits(rows) == packet.directions for rows in growers.values())
    assert alike == 1 + (int(others[1]) if others else 0), prose


def check_upset(prose, notes, packet, log):
    growers = log[packet.number]
    upset = find_upset(growers)
    assert (" upset" in prose) == bool(upset), (upset, prose)
    if not upset:
        return

    def caught(name, first_day, last_day):
        return harvest(row for row in growers[name] if first_day <= row.day <= last_day)

    def leads(name, day):
        return caught(name, 1, day) == max(caught(other, 1, day) for other in growers)

    leader, reign = re.search(rf"{NAME} had led for (\d+) days", prose).groups()
    day, cited = map(int, re.search(r"[Oo]n day (\d+) she was [a-z ]+ \[(\d+)\]", prose).groups())
    assert (leader, int(reign), day) == upset, prose
    assert all(leads(leader, past) for past in range(day - int(reign), day)), prose
    assert all(leads(packet.champion, later) for later in range(day, 29)), prose
    assert notes[cited].replace(",", "") == (
        f"Season {packet.number} day {day}: {packet.champion} catches {caught(packet.champion, day, day)} "
        f"glints to {leader}'s {caught(leader, day, day)} and takes the lead."), notes
    mishaps = [row for row in growers[leader] if row.deed in ("stung", "scorched") and day - int(reign) <= row.day <= day]
    assert ("simply outgrown" in prose) == (not mishaps), prose
    if mishaps:
        blow = re.search(r"Then (an anemone|the sun) [a-z ]+ \[(\d+)\]", prose)
        row = check_sighting(notes[int(blow[2])], log)
        assert row == mishaps[-1], prose
        assert row.deed == ("stung" if blow[1] == "an anemone" else "scorched"), prose
        seen["mishap"] += 1
        seen["mishap: mended"] += row.day < day - 1
    else:
        assert "she was passed" not in prose, prose
    seen["upset"] += 1


def check_grudges(prose, notes, season, log):
    for cited, note in notes.items():
        found = re.fullmatch(rf"Season (\d+), from day (\d+), (.+): {NAME} shades {NAME} for (\d+) hours? in all\.", note)
        if not found:
            assert " shades " not in note, note
            continue
        began, over, under, hours = int(found[1]), found[4], found[5], int(found[6])
        shaded = shaded_hours(log[began], over, under)
        assert began <= season and len(shaded) == hours and shaded[0] == (int(found[2]), hour_of(found[3])), note
        sentence = re.search(rf"[^.]*\[{cited}\][^.]*", prose.replace("No.", "No"))[0]
        assert under.replace("No.", "No") in sentence, prose
        if began < season and (score := re.search(r"(\d+) hours? of shade for (\d+)", sentence)):
            repaid = sum(len(shaded_hours(log[later], under, over)) for later in range(began + 1, season + 1))
            assert (int(score[1]), int(score[2])) == (repaid, hours), prose
            seen["revenge"] += 1
        seen["grudge"] += 1


Grudge = collections.namedtuple("Grudge", "motive holder enemy season hours repaid")

# How each turn of a grudge may begin, as far as its citation of the cause.
GOSSIP = {
    "robbed": ["{holder} spent {hours} hours in the champion's shade {cited}",
               "{holder} maintains that {enemy} won by lying on her for {hours} hours {cited}"],
    "betrayed": ["{holder} will not forget {enemy}, who bought her packet and then sat on her for {hours} hours {cited}",
                 "{holder} blames {enemy}, a paying customer: {hours} hours, right overhead {cited}",
                 "{holder} has sworn vengeance on {enemy}, a reader whose underside she studied for {hours} hours {cited}",
                 "{enemy} says that {hours} hours on top of {holder} {cited}"],
    "avenged": ["{holder} considers the revenge excessive {cited}", "{holder} has kept her own count {cited}"],
    "nursed": ["{holder} now goes wherever {enemy} goes {cited}", "{holder} keeps happening to be above {enemy} {cited}",
               "In the matter of {holder} against {enemy} {cited}"],
    "repaid": ["{holder} is even with {enemy} {cited}", "{holder} has paid back {enemy} {cited}",
               "{holder} closed her account with {enemy} {cited}"],
    "forgiven": ["As champion, {holder} can afford to forgive {enemy} {cited}"],
    "dropped": ["{holder} drops her grudge against {enemy} {cited}, on orders."],
    "holder died": ["{holder} has died, and took her grudge against {enemy} {cited}"],
    "enemy died": ["{enemy} has died, which {holder} regards as cheating {cited}"],
}


def is_told(turn, grudge, report):
    cause = rf"Season {grudge.season}, from .*: {grudge.enemy} shades {grudge.holder} for {grudge.hours} hours in all\."
    return any(wording.format(cited=f"[{cited}]", **grudge._asdict()) in report.prose
               for cited, note in report.notes.items() if re.fullmatch(cause, note) for wording in GOSSIP[turn])


def advance(grudge, growers, ordered):
    """Returns the turn that an open grudge takes in this season, and the grudge with its new score."""
    if grudge.holder not in growers:
        return "holder died", grudge
    if grudge.enemy not in growers:
        return "enemy died", grudge
    if grudge.holder in ordered:
        return "dropped", grudge
    assert habits(growers[grudge.holder]) == at_surface(habits(growers[grudge.enemy])), grudge
    grudge = grudge._replace(repaid=grudge.repaid + len(shaded_hours(growers, grudge.holder, grudge.enemy)))
    if grudge.repaid >= grudge.hours:
        return "repaid", grudge
    return "forgiven" if grudge.holder == standings(growers)[0] else "nursed", grudge


def check_ledger(was_open, report, season, log, ordered, kept):
    """Every open grudge takes the turn that the log gives it, and at most one is born. Returns the open ones."""
    growers, last = log[season], log.get(season - 1)
    champion, runner_up = standings(growers)[:2]
    still_open, grievances = [], [("robbed", runner_up, champion)] if last else []
    for grudge in was_open:
        turn, grudge = advance(grudge, growers, ordered)
        assert is_told(turn, grudge, report), (turn, grudge, report)
        seen[turn] += 1
        if (season, grudge.holder) in kept:
            seen["kept holder"] += 1
        if (season, grudge.enemy) in kept:
            seen["kept enemy"] += 1
        if turn == "nursed":
            still_open.append(grudge)
        if turn == "repaid" and grudge.motive == "robbed":
            grievances.append(("avenged", grudge.enemy, grudge.holder))
    if last:
        author = standings(last)[0]
        grievances += [("betrayed", author, name) for name in followers_of(habits(last[author]), growers)
                       if name not in ordered and (name not in last or habits(last[name]) != habits(last[author]))]

    # The log of the last season doesn't show who will live to see another. Those who need an order don't count.
    survivors = {name for name in log.get(season + 1, growers) if (season + 1, name) not in kept}
    free = survivors - {name for grudge in still_open for name in (grudge.holder, grudge.enemy)}
    possible = [Grudge(motive, holder, enemy, season, hours, 0) for motive, holder, enemy in grievances
                if len(still_open) < 2 and {holder, enemy} <= free and holder != champion and holder not in ordered
                and (hours := len(shaded_hours(growers, enemy, holder))) >= 24]
    born = [grudge for grudge in possible if is_told(grudge.motive, grudge, report)]
    seen.update(grudge.motive for grudge in born)

    # A betrayal needs a buyer, and the log can't tell her from one who hit on the same method.
    if possible and possible[0].motive != "betrayed" and season + 1 in log:
        assert born == possible[:1], (possible, report)
    phrases = [max(re.split(r"\{\w+\}", wording), key=len) for each in GOSSIP.values() for wording in each]
    assert len(born) <= 1 and sum(map(report.prose.count, phrases)) == len(was_open) + len(born), report
    return still_open + born


def check_lives(log, kept):
    """A hatchling lives 6 to 12 seasons, and more only for a title or an order. The dead don't return."""
    lives = collections.defaultdict(list)
    for season, growers in log.items():
        for name in growers:
            lives[name].append(season)
    champions = {season: standings(growers)[0] for season, growers in log.items()}
    for name, seasons in lives.items():
        assert seasons == list(range(seasons[0], seasons[-1] + 1)), name
        own_time = min([12, *(at for at, season in enumerate(seasons) if (season, name) in kept)])
        assert all(champions[season - 1] == name or (season, name) in kept for season in seasons[own_time:]), name
        if seasons[-1] < len(log):
            assert champions[seasons[-1]] != name and (seasons[0] == 1 or len(seasons[:own_time]) >= 6), name
            seen["death"] += 1


def check_revival(prose, notes, packet, packets, log):
    forgotten = find_original(packet, packets, log)
    assert ("*** NE" in packet.text) == ("word for word" in prose) == bool(forgotten), (forgotten, prose)
    assert ("Any resemblance" in packet.text) == bool(forgotten), packet
    if not forgotten:
        return

    found = re.search(r"\[(\d+)\]\. It is, word for word, (.*), with which (.*) won season (\d+)\. "
                      r"That was given up in season (\d+) \[(\d+)\], and lay forgotten for (\d+) seasons", prose)
    original, given_up, lapse = packets[int(found[4])], int(found[5]), int(found[7])
    assert original == forgotten and f"(Any resemblance to {found[2]} is exact.)" in packet.text, prose
    assert original.directions == packet.directions and original.variety != packet.variety, prose
    assert original.variety == found[2].upper(), prose
    assert original.champion == found[3].replace("she herself", packet.champion), prose
    assert original.number <= given_up and lapse >= 2 and given_up + lapse < packet.number, prose

    def followers(season):
        return [name for name, rows in log[season].items() if habits(rows) == packet.directions]

    assert not any(followers(given_up + idle) for idle in range(1, lapse + 1)), prose
    assert followers(given_up + lapse + 1), prose
    last, finest = check_sighting(notes[int(found[6])], log), check_sighting(notes[int(found[1])], log)
    assert last.season == given_up and last.grower in followers(given_up), prose
    assert (finest.season, finest.grower) == (packet.number, packet.champion), prose
    assert finest.caught == max(row.caught for row in log[packet.number][packet.champion]), prose
    assert (last.day, last.hour) == max((row.day, row.hour) for name in followers(given_up)
                                        for row in log[given_up][name] if row.deed != "mending"), prose
    seen["revival"] += 1


# A phrase from each wording of how a champion came by her method.
STORIES = {
    "again": ["{name} changed nothing and won again"],
    "ordered": ["{name} only did as she was told."],
    "raised": ["{name} has never changed a habit", "{name}, who still swims as her mother did"],
    "bought": ["{name} bought {source} in good faith", "{name} took up {source} {when}, and was too idle",
               "Nobody had told {name} that there had been packets since {source}.",
               "{name} had won with this method before, and saw no reason to change it.",
               "{name} was still growing {source}, to the"],
    "tinkered": ['{name} changed one habit {when}, and was laughed at for it: "{source}"',
                 '{name}, who {when} had an idea: "{source}"',
                 '{name} can\'t leave a method alone. Her amendment {when}: "{source}"',
                 '{name}, for a whim that took her {when}: "{source}"'],
    "rummaged": ["{name} found an old {source} packet in the mangrove roots {when},",
                 "{name} says that her method came in a dream. She was seen {when} with a muddy packet of {source}."],
    "defied": ["{name} read the {source} packet {when}, and did otherwise",
               "{name} has been contradicting {source},", "{name}, still making a point about {source}."],
    "pursued": ["{name} only took up her method to annoy {source},"],
    "persisted": ["{name} only stuck to her method to annoy {source},"],
}


def true_stories(packet, since, packets, grudges, log):
    """Yields each way that the log allows her to have come by her method, and its source."""
    name, method = packet.champion, packet.directions
    for quarry in {grudge.enemy for season in range(since, packet.number) for grudge in grudges[season]
                   if grudge.holder == name and grudge.enemy in log[season + 1]}:
        yield "persisted", quarry
    previous = packets.get(since - 1)
    had = log.get(since - 1, {}).get(name)
    changes = departures(method, habits(had) if had else TRADITION)
    if not changes:
        yield "raised", ""
        return
    if len(changes) == 1:
        yield "tinkered", changes[0]
    if previous and previous.directions == method:
        yield "bought", previous.variety
    if previous and len(departures(method, previous.directions)) >= 3:
        yield "defied", previous.variety
    for old in packets.values():
        if old.directions == method and old.number < since - 2 \
                and not any(followers_of(method, log[season]) for season in (since - 2, since - 1)):
            yield "rummaged", old.variety
    for grudge in grudges.get(since - 1, []):
        if grudge.holder == name and grudge.enemy in log[since]:
            yield "pursued", grudge.enemy


def check_story(prose, packet, packets, grudges, log, ordered):
    """`grudges` has those that were open at the end of each season."""
    name, since = packet.champion, packet.number
    while name in log.get(since - 1, {}) and habits(log[since - 1][name]) == packet.directions:
        since -= 1
    when = "this season" if since == packet.number else f"in season {since}"
    if packet.number > 1 and packets[packet.number - 1].champion == name:
        assert since < packet.number, prose
        stories = [("again", "")]
    elif name in ordered:
        stories = [("ordered", "")]
    else:
        stories = list(true_stories(packet, since, packets, grudges, log))
    told = [(kind, wording) for kind, source in stories for wording in STORIES[kind]
            if wording.format(name=name, when=when, source=source).upper() in prose.upper()]
    assert len(told) == 1, (stories, when, prose)
    kind, wording = told[0]
    assert kind != "bought" or ("in good faith" in wording) == (since == packet.number), prose
    has_won_since = any(packets[season].champion == name for season in range(since, packet.number))
    assert ("Nobody had told" if has_won_since else "had won with this method before") not in wording, prose
    seen[f"story: {kind}"] += 1
    seen["won before"] += "had won with" in wording


def check_headline(headline, packet, packets, log):
    last, upset = packets.get(packet.number - 1), find_upset(log[packet.number])
    if not last:
        assert headline == "THE CONTEST OPENS", headline
    elif find_original(packet, packets, log):
        assert headline == "A SENSATIONAL NOVELTY", headline
    elif last.champion == packet.champion:
        assert headline == f"{packet.champion} again".upper(), headline
    elif upset:
        assert headline == f"{upset[0]} pipped".upper(), headline
    else:
        assert headline == f"{packet.champion} takes the prize".upper() or last.variety in headline, headline


def audit(options, orders=(), kept=()):
    """Returns the reports and the log.

    `orders` has the season and grower of each order that the options give, and `kept` of each that keeps her alive.
    """
    chronicle, log = run(*options), read_log(run(*options, "--log"))
    packets = read_packets(chronicle)
    reports = read_reports(chronicle)
    catalog = " ".join(chronicle.split("THE BACK CATALOG")[1].upper().split())
    assert list(packets) == list(reports) == list(log)
    shortest = max([6, *(season for season, _ in orders)])
    revivals = [season for season, report in reports.items() if "word for word" in report.prose and season >= shortest]
    assert revivals == [len(reports)], "the story ends on the first revival from season 6 and the last order on"
    check_lives(log, kept)
    weather, grudges = {}, {0: []}
    for season, packet in packets.items():
        check_log(log[season])
        check_packet(packet, log[season])
        report = reports[season]
        prose, notes = report.prose, report.notes
        ordered = {name for given, name in orders if given <= season}
        weather[season] = check_weather(prose, log[season])
        assert set(map(int, re.findall(r"\[(\d+)\]", prose))) == set(notes), prose
        check_win(prose, packet, log[season])
        check_upset(prose, notes, packet, log)
        check_grudges(prose, notes, season, log)
        grudges[season] = check_ledger(grudges[season - 1], report, season, log, ordered, kept)
        check_story(prose, packet, packets, grudges, log, ordered)
        check_revival(prose, notes, packet, packets, log)
        check_headline(report.headline, packet, packets, log)
        if season == 1:
            check_opening(prose, log[season])
        else:
            check_uptake(prose, packets[season - 1], weather[season - 1] == "squall", log)
            check_fad(report, packets[season - 1], weather[season], catalog, log)
    return reports, log


if __name__ == "__main__":
    for seed in SEEDS:
        print("seed", seed, end=" ")
        audit(["--seed", seed])

    # A check that never ran has shown nothing.
    print(seen)
    for kind in ["packet", "collapse", "upset", "mishap", "grudge", "revenge", "revival", "uptake", "margin", "chart",
                 "death", *GOSSIP, *(f"story: {kind}" for kind in STORIES),
                 "boast: stung", "boast: scorched", "fad: held", "fad: weathered", "fad: sagged", "fad: collapsed",
                 "fad: split", "fad: injured", "fad: crowded out", "mishap: mended", "won before",
                 "weather: clear", "weather: blazing", "weather: mist", "weather: squall", "weather: stings"]:
        if kind in ("dropped", "story: ordered"):
            assert seen[kind] == 0, kind
        else:
            assert seen[kind] >= (1 if kind in RARE else 10), kind
