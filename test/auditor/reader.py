"""Reads what the program prints: a log, and a chronicle's packets and reports."""
import collections
import re

from .model import Diary, Row

# The name of a grower or a variety, such as "Mabel Parasol No. 2" or "Sluggard's Glory".
NAME = r"([A-Z][a-z']+ [A-Z][a-z]+(?: No\. \d+)?)"
Packet = collections.namedtuple("Packet", "number variety champion directions harvest text")
Report = collections.namedtuple("Report", "headline text prose notes")


def number(text):
    return int(text.replace(",", ""))


def hour_of(clock):
    return 12 if clock == "noon" else int(clock[:-3]) + 12 * clock.endswith("pm")


def read_log(text):
    """Returns each grower's rows, by season and then by name, in the order of the register."""
    log = collections.defaultdict(lambda: collections.defaultdict(Diary))
    for line in text.splitlines()[1:]:
        season, day, hour, sky, grower, deed, patch, depth, above, caught = line.split("\t")
        row = Row(int(season), int(day), int(hour), sky, grower, deed, patch, depth,
                  None if above == "-" else int(above), int(caught))
        log[row.season][row.grower].append(row)
    return {season: dict(growers) for season, growers in log.items()}


def register_of(season, text):
    """A season's growers in the log's order, without reading all of it. Everyone is up at ten on the first day."""
    return re.findall(rf"\n{season}\t1\t10\t\w+\t([^\t]+)", text)


def read_packets(chronicle):
    inside = re.findall(r"^ {5}\S  (.{55})  \S$", chronicle, re.M)
    packets = {}
    for text in " ".join(" ".join(inside).split()).split("MASTIGIAS SEED CO.")[1:]:
        found = re.search(rf"Packet No\. (\d+).* -= (.*) =- as grown by {NAME} .*"
                          r"DIRECTIONS: (.*) YIELD: ([\d,]+) grains", text)
        packets[int(found[1])] = Packet(int(found[1]), *found.group(2, 3, 4), number(found[5]), text)
    return packets


def read_reports(chronicle):
    """Returns each season's report as it's typed, its prose on one line, and its footnotes by their numbers."""
    reports = {}
    for season, headline, text in re.findall(r"^SEASON (\d+): (.*)\n-+\n((?:.*\n)*?).*\n.*MASTIGIAS", chronicle, re.M):
        prose, *notes = re.split(r"^ +\[\d+\] ", text, flags=re.M)
        reports[int(season)] = Report(headline, prose, " ".join(prose.split()),
                                      {at + 1: " ".join(note.split()) for at, note in enumerate(notes)})
    return reports
