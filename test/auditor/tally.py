"""Counts the cases that the checks have met. A check that never ran has shown nothing."""
import collections

seen = collections.Counter()
