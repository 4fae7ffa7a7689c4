"""Runs the built program, $PROGRAM."""
import os
import subprocess
from pathlib import Path

FORTY = Path(__file__).resolve().parents[2] / "palettes" / "forty.csv"


def run(*arguments, variables={}, **options):
    """Returns how the program ended, and what it printed as bytes. `options` are subprocess.run's."""
    command = [os.environ["PROGRAM"], *map(str, arguments)]
    return subprocess.run(command, capture_output=True, env=os.environ | variables, **options)


def output_of(*arguments, **variables):
    """Returns the lines that the program prints. It has to succeed."""
    result = run(*arguments, variables=variables)
    assert result.returncode == 0, f"{result.args} exited with {result.returncode}: {result.stderr.decode()}"
    return result.stdout.decode().splitlines()


def paint(*arguments, **variables):
    """Returns the last line that the program prints."""
    return output_of(*arguments, **variables)[-1]
