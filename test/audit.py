#!/usr/bin/env python3
"""Reads chronicles as a suspicious rival would, and checks what they say against the lake's log.

It knows only what the built program, $PROGRAM, prints, and shares no code with it.
"""
import collections
import os
import re
import subprocess

SEEDS = range(40)
PATCHES = ["West Roots", "West Shelf", "West Basin", "West Deep", "Sunken Tree",
           "East Deep", "East Basin", "East Shelf", "East Roots"]
NAME = r"([A-Z][a-z]+ [A-Z][a-z]+(?: No\. \d+)?)"
Row = collections.namedtuple("Row", "season day hour sky grower deed patch depth above caught")
seen = collections.Counter()


def run(*arguments):
    command = [os.environ["PROGRAM"], *map(str, arguments)]
    return subprocess.run(command, check=True, capture_output=True, text=True).stdout


def number(text):
    return int(text.replace(",", ""))


def hour_of(clock):
    return 12 if clock == "noon" else int(clock[:-3]) + 12 * clock.endswith("pm")


def read_log(seed):
    """Returns each grower's rows, by season and then by name."""
    log = collections.defaultdict(lambda: collections.defaultdict(list))
    for line in run("--seed", seed, "--log").splitlines()[1:]:
        row = Row(*(int(cell) if cell.isdigit() else cell for cell in line.split("\t")))
        log[row.season][row.grower].append(row)
    return log


def harvest(rows):
    return sum(row.caught for row in rows)


def habits(rows):
    """Works out a grower's directions from nothing but where and when she was seen."""
    basking = [row for row in rows if row.deed == "basked"]
    (morning,) = {PATCHES.index(row.patch) for row in basking if row.hour == 10}
    (afternoon,) = {PATCHES.index(row.patch) for row in basking if row.hour == 13}
    (depth,) = {row.depth for row in basking}
    rising = {5: "Rise before dawn.", 8: "Rise at eight.", 10: "Lie in until ten."}
    sides = "WWWMMMEEE"
    route = {"EW": "Chase the sun east, then west.", "WE": "Turn your back on the sun.",
             "EE": "Hug the eastern shadow.", "WW": "Hug the western shadow.",
             "MM": "Hold the middle of the lake."}
    is_bold = any(row.patch in ("West Roots", "Sunken Tree", "East Roots") for row in rows)
    return " ".join([
        rising[min(row.hour for row in rows)],
        route[sides[morning] + sides[afternoon]],
        "Ignore the anemones." if is_bold else "Shun the anemones.",
        {"surface": "Ride the surface.", "deep": "Plant one fathom deep."}[depth],
    ])


Packet = collections.namedtuple("Packet", "number variety champion directions harvest text")


def read_packets(chronicle):
    inside = re.findall(r"^ {5}\S  (.{55})  \S$", chronicle, re.M)
    packets = {}
    for text in " ".join(" ".join(inside).split()).split("MASTIGIAS SEED CO.")[1:]:
        found = re.search(rf"Packet No\. (\d+).* -= (.*) =- as grown by {NAME} .*"
                          r"DIRECTIONS: (.*) YIELD: ([\d,]+) grains", text)
        packets[int(found[1])] = Packet(int(found[1]), *found.group(2, 3, 4), number(found[5]), text)
    return packets


def check_packet(packet, growers):
    rows = growers[packet.champion]
    assert packet.directions == habits(rows), packet
    assert packet.harvest == harvest(rows) == max(map(harvest, growers.values())), packet
    seen["packet"] += 1


def read_reports(chronicle):
    """Returns each season's prose on one line, and its footnotes by their numbers."""
    reports = {}
    for season, text in re.findall(r"^SEASON (\d+):.*\n-+\n((?:.*\n)*?).*\n.*MASTIGIAS", chronicle, re.M):
        prose, *notes = re.split(r"^ +\[\d+\] ", text, flags=re.M)
        reports[int(season)] = (" ".join(prose.split()),
                                {at + 1: " ".join(note.split()) for at, note in enumerate(notes)})
    return reports


def check_sighting(note, log):
    found = re.fullmatch(rf"Season (\d+), day (\d+), (noon|\d+ [ap]m), ([\w ]+): {NAME} (.*)\.", note)
    hour = hour_of(found[3])
    (row,) = [row for row in log[int(found[1])][found[5]] if (row.day, row.hour) == (int(found[2]), hour)]
    assert row.patch == found[4], note
    if row.deed == "basked":
        caught, above = re.fullmatch(r"catches (\d+) glints? under (?:open sky|(\d+) rivals?)", found[6]).groups()
        assert (row.caught, row.above) == (int(caught), int(above or 0)), note
    else:
        assert found[6] == f"is {row.deed}", note
    return row


def check_fad(prose, notes, packet, catalog, log):
    growers = log[packet.number + 1]
    followers = [name for name, rows in growers.items() if habits(rows) == packet.directions]
    assert int(re.search(r"(\d+) growers?\b", prose)[1]) == len(followers), prose
    promised, mean = re.search(r"Promised ([\d,]+) grains, its growers averaged ([\d,]+)", prose).groups()
    assert number(promised) == packet.harvest, prose
    assert number(mean) == sum(harvest(growers[name]) for name in followers) // len(followers), prose
    assert f" {packet.number} {packet.variety} {promised} {len(followers)} {mean} " in catalog, catalog
    if crush := re.search(r"\[(\d+)\]\. Promised", prose):
        row = check_sighting(notes[int(crush[1])], log)
        assert row.season == packet.number + 1 and row.grower in followers and row.above > 0, prose
        assert row.hour >= 6, "nobody is shaded before dawn"
        assert number(mean) < packet.harvest, prose
        seen["collapse"] += 1


def check_win(prose, packet, growers):
    rows = [row for row in growers[packet.champion] if row.caught > 0]
    found = re.search(rf"open sky for (\d+) of her (\d+) hours in the sun, and (?:beat|tied with) {NAME}"
                      r"(?: by ([\d,]+))?", prose)
    assert (int(found[1]), int(found[2])) == (sum(row.above == 0 for row in rows), len(rows)), prose
    second = sorted(map(harvest, growers.values()))[-2]
    assert harvest(growers[found[3]]) == second == packet.harvest - number(found[4] or "0"), prose
    others = re.search(r"(\d+) others? swam that way", prose.replace("Just one", "1"))
    alike = sum(habits(rows) == packet.directions for rows in growers.values())
    assert alike == 1 + (int(others[1]) if others else 0), prose


def check_upset(prose, notes, packet, log):
    growers = log[packet.number]

    def caught(name, first_day, last_day):
        return harvest(row for row in growers[name] if first_day <= row.day <= last_day)

    def leads(name, day):
        return caught(name, 1, day) == max(caught(other, 1, day) for other in growers)

    leader, reign = re.search(rf"{NAME} had led for (\d+) days", prose).groups()
    day, cited = map(int, re.search(r"[Oo]n day (\d+) she was [a-z ]+ \[(\d+)\]", prose).groups())
    assert all(leads(leader, past) for past in range(day - int(reign), day)), prose
    assert all(leads(packet.champion, later) for later in range(day, 29)), prose
    assert notes[cited].replace(",", "") == (
        f"Season {packet.number} day {day}: {packet.champion} catches {caught(packet.champion, day, day)} "
        f"glints to {leader}'s {caught(leader, day, day)} and takes the lead."), notes
    if blow := re.search(r"Then (an anemone|the sun) [a-z ]+ \[(\d+)\]", prose):
        row = check_sighting(notes[int(blow[2])], log)
        assert (row.season, row.grower) == (packet.number, leader) and day - row.day in (0, 1), prose
        assert row.deed == ("stung" if blow[1] == "an anemone" else "scorched"), prose
        seen["mishap"] += 1
    seen["upset"] += 1


def shaded_hours(growers, over, under):
    upper = {(row.day, row.hour): row for row in growers[over] if row.caught > 0}
    return [when for row in growers[under] if (when := (row.day, row.hour)) in upper
            and row.deed == "basked" and row.patch == upper[when].patch and row.above > upper[when].above]


def check_grudges(prose, notes, season, log):
    for cited, note in notes.items():
        found = re.fullmatch(rf"Season (\d+), from day (\d+), (.+): {NAME} shades {NAME} for (\d+) hours? in all\.", note)
        if not found:
            assert " shades " not in note, note
            continue
        began, over, under, hours = int(found[1]), found[4], found[5], int(found[6])
        shaded = shaded_hours(log[began], over, under)
        assert began <= season and len(shaded) == hours and shaded[0] == (int(found[2]), hour_of(found[3])), note
        sentence = re.search(rf"[^.]*\[{cited}\][^.]*", prose.replace("No.", "No"))[0]
        assert under.replace("No.", "No") in sentence, prose
        if began < season and (score := re.search(r"(\d+) hours? of shade for (\d+)", sentence)):
            repaid = sum(len(shaded_hours(log[later], under, over)) for later in range(began + 1, season + 1))
            assert (int(score[1]), int(score[2])) == (repaid, hours), prose
            seen["revenge"] += 1
        seen["grudge"] += 1


def check_revival(prose, notes, packet, packets, log):
    found = re.search(r"\[(\d+)\]\. It is, word for word, (.*), with which (.*) won season (\d+)\. "
                      r"That was given up in season (\d+) \[(\d+)\], and lay forgotten for (\d+) seasons", prose)
    original, given_up, lapse = packets[int(found[4])], int(found[5]), int(found[7])
    assert original.directions == packet.directions and original.variety != packet.variety, prose
    assert original.variety == found[2].upper(), prose
    assert original.champion == found[3].replace("she herself", packet.champion), prose
    assert original.number <= given_up and lapse >= 2 and given_up + lapse < packet.number, prose

    def followers(season):
        return [name for name, rows in log[season].items() if habits(rows) == packet.directions]

    assert not any(followers(given_up + idle) for idle in range(1, lapse + 1)), prose
    assert followers(given_up + lapse + 1), prose
    last, finest = check_sighting(notes[int(found[6])], log), check_sighting(notes[int(found[1])], log)
    assert last.season == given_up and last.grower in followers(given_up), prose
    assert (finest.season, finest.grower) == (packet.number, packet.champion), prose
    seen["revival"] += 1


def audit(seed):
    chronicle, log = run("--seed", seed), read_log(seed)
    packets = read_packets(chronicle)
    reports = read_reports(chronicle)
    catalog = " ".join(chronicle.split("THE BACK CATALOG")[1].upper().split())
    assert list(packets) == list(reports) == list(log)
    assert "word for word" in reports[len(reports)][0], "the story ends on a revival"
    for season, packet in packets.items():
        check_packet(packet, log[season])
        prose, notes = reports[season]
        assert set(map(int, re.findall(r"\[(\d+)\]", prose))) == set(notes), prose
        check_win(prose, packet, log[season])
        if " upset" in prose:
            check_upset(prose, notes, packet, log)
        check_grudges(prose, notes, season, log)
        if "*** NE" in packet.text or "word for word" in prose:
            check_revival(prose, notes, packet, packets, log)
        if season > 1:
            check_fad(prose, notes, packets[season - 1], catalog, log)


for seed in SEEDS:
    print("seed", seed, end=" ")
    audit(seed)

# A check that never ran has shown nothing.
print(seen)
assert all(seen[kind] >= 10 for kind in ["packet", "collapse", "upset", "mishap", "grudge", "revenge", "revival"])
