"""Upsets, revivals and headlines. The model finds them for itself, so one that goes untold is noticed."""
import re

from ..model import find_original, find_upset, habits, totals
from ..reader import NAME
from ..tally import seen
from .swimming import check_sighting


def check_upset(prose, notes, packet, log):
    growers = log[packet.number]
    upset = find_upset(growers)
    assert (" upset" in prose) == bool(upset), (upset, prose)
    if not upset:
        return

    def caught(name, first_day, last_day):
        return totals(growers[name])[last_day] - totals(growers[name])[first_day - 1]

    def leads(name, day):
        return caught(name, 1, day) == max(caught(other, 1, day) for other in growers)

    leader, reign = re.search(rf"{NAME} had led for (\d+) days", prose).groups()
    day, cited = map(int, re.search(r"[Oo]n day (\d+) she was [a-z ]+ \[(\d+)\]", prose).groups())
    assert (leader, int(reign), day) == upset, prose
    assert all(leads(leader, past) for past in range(day - int(reign), day)), prose
    assert all(leads(packet.champion, later) for later in range(day, 29)), prose
    assert notes[cited].replace(",", "") == (
        f"Season {packet.number} day {day}: {packet.champion} catches {caught(packet.champion, day, day)} "
        f"glints to {leader}'s {caught(leader, day, day)} and takes the lead."), notes
    mishaps = [row for row in growers[leader] if row.deed in ("stung", "scorched") and day - int(reign) <= row.day <= day]
    assert ("simply outgrown" in prose) == (not mishaps), prose
    if mishaps:
        blow = re.search(r"Then (an anemone|the sun) [a-z ]+ \[(\d+)\]", prose)
        row = check_sighting(notes[int(blow[2])], log)
        assert row == mishaps[-1], prose
        assert row.deed == ("stung" if blow[1] == "an anemone" else "scorched"), prose
        seen["mishap"] += 1
        seen["mishap: mended"] += row.day < day - 1
    else:
        assert "she was passed" not in prose, prose
    seen["upset"] += 1


def check_revival(prose, notes, packet, packets, log):
    forgotten = find_original(packet, packets, log)
    assert ("*** NE" in packet.text) == ("word for word" in prose) == bool(forgotten), (forgotten, prose)
    assert ("Any resemblance" in packet.text) == bool(forgotten), packet
    if not forgotten:
        return

    found = re.search(r"\[(\d+)\]\. It is, word for word, (.*), with which (.*) won season (\d+)\. "
                      r"That was given up in season (\d+) \[(\d+)\], and lay forgotten for (\d+) seasons", prose)
    original, given_up, lapse = packets[int(found[4])], int(found[5]), int(found[7])
    assert original == forgotten and f"(Any resemblance to {found[2]} is exact.)" in packet.text, prose
    assert original.directions == packet.directions and original.variety != packet.variety, prose
    assert original.variety == found[2].upper(), prose
    assert original.champion == found[3].replace("she herself", packet.champion), prose
    assert original.number <= given_up and lapse >= 2 and given_up + lapse < packet.number, prose

    def followers(season):
        return [name for name, rows in log[season].items() if habits(rows) == packet.directions]

    assert not any(followers(given_up + idle) for idle in range(1, lapse + 1)), prose
    assert followers(given_up + lapse + 1), prose
    last, finest = check_sighting(notes[int(found[6])], log), check_sighting(notes[int(found[1])], log)
    assert last.season == given_up and last.grower in followers(given_up), prose
    assert (finest.season, finest.grower) == (packet.number, packet.champion), prose
    assert finest.caught == max(row.caught for row in log[packet.number][packet.champion]), prose
    assert (last.day, last.hour) == max((row.day, row.hour) for name in followers(given_up)
                                        for row in log[given_up][name] if row.deed != "mending"), prose
    seen["revival"] += 1


def check_headline(headline, packet, packets, log):
    last, upset = packets.get(packet.number - 1), find_upset(log[packet.number])
    if not last:
        assert headline == "THE CONTEST OPENS", headline
    elif find_original(packet, packets, log):
        assert headline == "A SENSATIONAL NOVELTY", headline
    elif last.champion == packet.champion:
        assert headline == f"{packet.champion} again".upper(), headline
    elif upset:
        assert headline == f"{upset[0]} pipped".upper(), headline
    else:
        assert headline == f"{packet.champion} takes the prize".upper() or last.variety in headline, headline
