"""Audits one whole chronicle, by running every check on each of its seasons."""
import re

from .checks.champions import check_packet, check_story, check_win
from .checks.fads import check_fad, check_opening, check_uptake
from .checks.grudges import check_grudges, check_ledger
from .checks.news import check_headline, check_revival, check_upset
from .checks.swimming import check_lives, check_log, check_weather
from .program import run
from .reader import read_log, read_packets, read_reports


def audit(options, orders=(), kept=()):
    """Returns the reports and the log.

    `orders` has the season and grower of each order that the options give, and `kept` of each that keeps her alive.
    """
    chronicle, log = run(*options), read_log(run(*options, "--log"))
    packets = read_packets(chronicle)
    reports = read_reports(chronicle)
    catalog = " ".join(chronicle.split("THE BACK CATALOG")[1].upper().split())
    assert list(packets) == list(reports) == list(log)
    shortest = max([6, *(season for season, _ in orders)])
    revivals = [season for season, report in reports.items() if "word for word" in report.prose and season >= shortest]
    assert revivals == [len(reports)], "the story ends on the first revival from season 6 and the last order on"
    check_lives(log, kept)
    weather, grudges = {}, {0: []}
    for season, packet in packets.items():
        check_log(log[season])
        check_packet(packet, log[season])
        report = reports[season]
        prose, notes = report.prose, report.notes
        ordered = {name for given, name in orders if given <= season}
        weather[season] = check_weather(prose, log[season])
        assert set(map(int, re.findall(r"\[(\d+)\]", prose))) == set(notes), prose
        check_win(prose, packet, log[season])
        check_upset(prose, notes, packet, log)
        check_grudges(prose, notes, season, log)
        grudges[season] = check_ledger(grudges[season - 1], report, season, log, ordered, kept)
        check_story(prose, packet, packets, grudges, log, ordered)
        check_revival(prose, notes, packet, packets, log)
        check_headline(report.headline, packet, packets, log)
        if season == 1:
            check_opening(prose, log[season])
        else:
            check_uptake(prose, packets[season - 1], weather[season - 1] == "squall", log)
            check_fad(report, packets[season - 1], weather[season], catalog, log)
    return reports, log
