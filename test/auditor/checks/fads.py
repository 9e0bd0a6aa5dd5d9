"""What became of the last packet: its sales, its followers' harvest, the blame and the chart."""
import itertools
import re

from ..model import PATCHES, TRADITION, followers_of, harvest, offered, shaded_one_another, standings, unshaded
from ..reader import NAME, hour_of, number
from ..tally import seen
from .swimming import check_sighting


def check_opening(prose, growers):
    faithful = len(followers_of(TRADITION, growers))
    count = {0: "not one", 1: "only one"}.get(faithful, faithful)
    assert f"Of 36 growers, {count} chased the sun" in prose, prose


def check_uptake(prose, packet, was_wet, log):
    sales = prose.split(" Promised ")[0]
    assert packet.variety in sales.upper(), prose
    assert ("rain pulped" in sales) == was_wet, prose
    last = log[packet.number]
    had, has = (len(followers_of(packet.directions, growers)) for growers in (last, log[packet.number + 1]))
    assert ("was no secret" in sales) == (8 < has <= had and not was_wet), prose
    seen["no secret"] += "was no secret" in sales
    if before := re.search(r"(?:from|there had been) (\d+)", sales):
        assert int(before[1]) == had < has, prose
        seen["uptake"] += 1
    if margin := re.search(r"had won by ([\d,]+) grain", sales):
        assert number(margin[1]) == packet.harvest - harvest(last[standings(last)[1]]), prose
        seen["margin"] += 1


def check_blame(prose, promised, diaries, was_hard):
    """Returns what became of the fad.

    The crowd is blamed only if shade cost more than all else did, and the season only if it was hard.
    """
    mean = sum(map(harvest, diaries)) // len(diaries)
    alone = sum(map(unshaded, diaries)) // len(diaries)
    if mean >= promised * 9 / 10:
        verdict, words = "held", "For once, the advice was sound."
    elif alone - mean <= promised - alone and not was_hard:
        verdict, words = "injured", "There was light enough, but too much time was lost to injury."
        assert offered(diaries[0]) >= promised and any(row.deed == "mending" for row in itertools.chain(*diaries)), prose
    elif alone - mean == promised - alone:
        verdict, words = "split", "The season and the crowd were equally to blame."
    elif alone - mean < promised - alone:
        verdict, words = "weathered", "It was the season's fault more than the crowd's."
    else:
        verdict = "sagged" if mean >= promised * 2 / 3 else "collapsed"
        words = f"Unshaded, they would have had {alone:,}."
    assert f"its growers averaged {mean:,}. {words}" in prose, (words, prose)
    assert bool(re.search(r"\]\. Promised", prose)) == (verdict in ("sagged", "collapsed")), prose
    assert bool(re.search(r"(snug|jostling) \[", prose)) == (verdict == "sagged"), prose
    seen[f"fad: {verdict}"] += 1
    return verdict


def check_authors_place(prose, author, growers):
    place = standings(growers).index(author) + 1
    told = re.findall(rf"{NAME}(?:, who wrote the packet,)? (?:slipped to|came|finished|followed her own advice into) "
                      r"(\d+)(?:st|nd|rd|th)", prose)
    assert told == ([] if place == 1 else [(author, str(place))]), prose


def check_chart(text, crush, followers, champion, growers):
    """The chart is of the hour of the crush, and has each patch's growers from the top down."""
    lines, day, clock = re.search(r"^  W ~+ E\n((?:.*\n)*?) +Day (\d+), (.*?)\.  ", text, re.M).groups()
    assert (int(day), hour_of(clock)) == (crush.day, crush.hour), text
    drawn = ["".join(line[5 + 7 * at:12 + 7 * at].strip() for line in lines.splitlines()) for at in range(9)]
    basking = sorted((row for rows in growers.values() for row in rows
                      if (row.day, row.hour, row.deed) == (crush.day, crush.hour, "basked")), key=lambda row: row.above)
    marks = {**dict.fromkeys(followers, "O"), champion: "@"}
    assert drawn == ["".join(marks.get(row.grower, ".") for row in basking if row.patch == patch)
                     for patch in PATCHES], text
    seen["chart"] += 1


def check_fad(report, packet, weather, catalog, log):
    prose = report.prose.replace("its one grower got", "its growers averaged").replace("Unshaded, she", "Unshaded, they")
    notes, growers = report.notes, log[packet.number + 1]
    followers = followers_of(packet.directions, growers)
    assert int(re.search(r"(\d+) growers?\b", prose)[1]) == len(followers), prose
    promised, mean = re.search(r"Promised ([\d,]+) grains, its growers averaged ([\d,]+)", prose).groups()
    assert number(promised) == packet.harvest, prose
    assert number(mean) == sum(harvest(growers[name]) for name in followers) // len(followers), prose
    assert f" {packet.number} {packet.variety} {promised} {len(followers)} {mean} " in catalog, catalog
    check_authors_place(prose, packet.champion, growers)
    was_dimmer = offered(growers[packet.champion]) < offered(log[packet.number][packet.champion])
    verdict = check_blame(prose, packet.harvest, [growers[name] for name in followers],
                          was_hard=weather in ("blazing", "stings") or was_dimmer)
    is_crowded_out = verdict == "collapsed" and not shaded_one_another(set(followers), growers)
    assert ("Other methods wanted the same water" in prose) == is_crowded_out, prose
    if packet.variety in report.headline:
        assert verdict == "collapsed" and report.headline.endswith(" CROWDED OUT") == is_crowded_out, report
    seen["fad: crowded out"] += is_crowded_out
    assert ("W ~~~" in prose) == (verdict == "collapsed"), prose
    if crush := re.search(r"\[(\d+)\]\. Promised", prose):
        row = check_sighting(notes[int(crush[1])], log)
        assert row.season == packet.number + 1 and row.grower in followers and row.above > 0, prose
        assert row.hour >= 6, "nobody is shaded before dawn"
        assert number(mean) < packet.harvest, prose
        assert row.above == max(each.above for name in followers for each in growers[name]
                                if each.deed == "basked" and each.hour >= 6), prose
        if verdict == "collapsed":
            check_chart(report.text, row, followers, standings(growers)[0], growers)
        seen["collapse"] += 1
