"""Runs the built program, $PROGRAM, for the scripts."""
import os
import subprocess

from model import describe


def attempt(command, number, level, added=(), class_file=None):
    """Returns the finished process. `class_file` is the text for `mark` to read."""
    arguments = [os.environ["PROGRAM"], command, str(number)]
    if class_file is not None:
        arguments.append("-")
    arguments += ["--level", level]
    for gem in added:
        arguments += ["--add", describe(gem)]
    return subprocess.run(arguments, input=class_file, encoding="utf-8", capture_output=True)


def run(command, number, level, added=(), class_file=None):
    """Returns the output of a command that has to succeed."""
    outcome = attempt(command, number, level, added, class_file)
    assert outcome.returncode == 0, f"{outcome.args} exits {outcome.returncode}: {outcome.stderr}"
    return outcome.stdout
