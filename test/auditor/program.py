"""Runs the built program, $PROGRAM."""
import os
import subprocess


def run(*arguments):
    command = [os.environ["PROGRAM"], *map(str, arguments)]
    return subprocess.run(command, check=True, capture_output=True).stdout.decode()
