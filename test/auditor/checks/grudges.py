"""Grudges. This keeps its own ledger of them, so one that goes untold is noticed."""
import collections
import re

from ..model import at_surface, followers_of, habits, shaded_hours, standings
from ..reader import NAME, hour_of
from ..tally import seen

Grudge = collections.namedtuple("Grudge", "motive holder enemy season hours repaid")


# How each turn of a grudge may begin, as far as its citation of the cause.
GOSSIP = {
    "robbed": ["{holder} spent {hours} hours in the champion's shade {cited}",
               "{holder} maintains that {enemy} won by lying on her for {hours} hours {cited}"],
    "betrayed": ["{holder} will not forget {enemy}, who bought her packet and then sat on her for {hours} hours {cited}",
                 "{holder} blames {enemy}, a paying customer: {hours} hours, right overhead {cited}",
                 "{holder} has sworn vengeance on {enemy}, a reader whose underside she studied for {hours} hours {cited}",
                 "{enemy} says that {hours} hours on top of {holder} {cited}"],
    "avenged": ["{holder} considers the revenge excessive {cited}", "{holder} has kept her own count {cited}"],
    "nursed": ["{holder} now goes wherever {enemy} goes {cited}", "{holder} keeps happening to be above {enemy} {cited}",
               "In the matter of {holder} against {enemy} {cited}"],
    "repaid": ["{holder} is even with {enemy} {cited}", "{holder} has paid back {enemy} {cited}",
               "{holder} closed her account with {enemy} {cited}"],
    "forgiven": ["As champion, {holder} can afford to forgive {enemy} {cited}"],
    "dropped": ["{holder} drops her grudge against {enemy} {cited}, on orders."],
    "holder died": ["{holder} has died, and took her grudge against {enemy} {cited}"],
    "enemy died": ["{enemy} has died, which {holder} regards as cheating {cited}"],
}


def check_grudges(prose, notes, season, log):
    for cited, note in notes.items():
        found = re.fullmatch(rf"Season (\d+), from day (\d+), (.+): {NAME} shades {NAME} for (\d+) hours? in all\.", note)
        if not found:
            assert " shades " not in note, note
            continue
        began, over, under, hours = int(found[1]), found[4], found[5], int(found[6])
        shaded = shaded_hours(log[began], over, under)
        assert began <= season and len(shaded) == hours and shaded[0] == (int(found[2]), hour_of(found[3])), note
        sentence = re.search(rf"[^.]*\[{cited}\][^.]*", prose.replace("No.", "No"))[0]
        assert under.replace("No.", "No") in sentence, prose
        if began < season and (score := re.search(r"(\d+) hours? of shade for (\d+)", sentence)):
            repaid = sum(len(shaded_hours(log[later], under, over)) for later in range(began + 1, season + 1))
            assert (int(score[1]), int(score[2])) == (repaid, hours), prose
            seen["revenge"] += 1
        seen["grudge"] += 1


def is_told(turn, grudge, report):
    cause = rf"Season {grudge.season}, from .*: {grudge.enemy} shades {grudge.holder} for {grudge.hours} hours in all\."
    return any(wording.format(cited=f"[{cited}]", **grudge._asdict()) in report.prose
               for cited, note in report.notes.items() if re.fullmatch(cause, note) for wording in GOSSIP[turn])


def advance(grudge, growers, ordered):
    """Returns the turn that an open grudge takes in this season, and the grudge with its new score."""
    if grudge.holder not in growers:
        return "holder died", grudge
    if grudge.enemy not in growers:
        return "enemy died", grudge
    if grudge.holder in ordered:
        return "dropped", grudge
    assert habits(growers[grudge.holder]) == at_surface(habits(growers[grudge.enemy])), grudge
    grudge = grudge._replace(repaid=grudge.repaid + len(shaded_hours(growers, grudge.holder, grudge.enemy)))
    if grudge.repaid >= grudge.hours:
        return "repaid", grudge
    return "forgiven" if grudge.holder == standings(growers)[0] else "nursed", grudge


def check_ledger(was_open, report, season, log, ordered, kept):
    """Every open grudge takes the turn that the log gives it, and at most one is born. Returns the open ones."""
    growers, last = log[season], log.get(season - 1)
    champion, runner_up = standings(growers)[:2]
    still_open, grievances = [], [("robbed", runner_up, champion)] if last else []
    for grudge in was_open:
        turn, grudge = advance(grudge, growers, ordered)
        assert is_told(turn, grudge, report), (turn, grudge, report)
        seen[turn] += 1
        if (season, grudge.holder) in kept:
            seen["kept holder"] += 1
        if (season, grudge.enemy) in kept:
            seen["kept enemy"] += 1
        if turn == "nursed":
            still_open.append(grudge)
        if turn == "repaid" and grudge.motive == "robbed":
            grievances.append(("avenged", grudge.enemy, grudge.holder))
    if last:
        author = standings(last)[0]
        grievances += [("betrayed", author, name) for name in followers_of(habits(last[author]), growers)
                       if name not in ordered and (name not in last or habits(last[name]) != habits(last[author]))]

    # The log of the last season doesn't show who will live to see another. Those who need an order don't count.
    survivors = {name for name in log.get(season + 1, growers) if (season + 1, name) not in kept}
    free = survivors - {name for grudge in still_open for name in (grudge.holder, grudge.enemy)}
    possible = [Grudge(motive, holder, enemy, season, hours, 0) for motive, holder, enemy in grievances
                if len(still_open) < 2 and {holder, enemy} <= free and holder != champion and holder not in ordered
                and (hours := len(shaded_hours(growers, enemy, holder))) >= 24]
    born = [grudge for grudge in possible if is_told(grudge.motive, grudge, report)]
    seen.update(grudge.motive for grudge in born)

    # A betrayal needs a buyer, and the log can't tell her from one who hit on the same method.
    if possible and possible[0].motive != "betrayed" and season + 1 in log:
        assert born == possible[:1], (possible, report)
    phrases = [max(re.split(r"\{\w+\}", wording), key=len) for each in GOSSIP.values() for wording in each]
    assert len(born) <= 1 and sum(map(report.prose.count, phrases)) == len(was_open) + len(born), report
    return still_open + born
