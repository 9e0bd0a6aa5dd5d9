"""Checks of what a chronicle says against its log, a subject to a module."""
