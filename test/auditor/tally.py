"""Counts the cases that the checks have met, over many lakes. A check that never ran has shown nothing."""
import collections
import concurrent.futures
import os
import tempfile

seen = collections.Counter()


def tally_of(check, seed):
    """Checks one lake, in a folder of its own for its orders."""
    seen.clear()
    with tempfile.TemporaryDirectory(dir=os.getcwd()) as folder:
        os.chdir(folder)
        try:
            check(seed)
        except Exception as fault:
            raise AssertionError(f"{check.__name__} fails for seed {seed}") from fault
        finally:
            os.chdir("..")
    return seen.copy()


def check_lakes(check, seeds):
    """Calls `check` for each seed, on all cores. Returns the sum of what they have seen."""
    total = collections.Counter()
    with concurrent.futures.ProcessPoolExecutor() as pool:
        for tally in pool.map(tally_of, [check] * len(seeds), seeds):
            total.update(tally)
    return total
