"""Starts the built program, for all the scripts."""
import os
import resource
import subprocess
from collections import namedtuple

# The seconds are those of all cores together. Other scripts run beside this one, so the clock would
# be no measure.
Run = namedtuple("Run", ["exit_code", "output", "seconds"])


def run(text, *options, is_timed=False):
    """Gives it the text as its model. A timed run is stopped at the equal of 30 seconds on four cores."""
    before = os.times().children_user
    result = subprocess.run(
        [os.environ["PROGRAM"], *options],
        input=text,
        capture_output=True,
        text=True,
        preexec_fn=limit_time if is_timed else None,
    )
    assert result.returncode >= 0, f"{options} was stopped, perhaps after using too much time"
    assert result.stderr == "", result.stderr
    return Run(result.returncode, result.stdout, os.times().children_user - before)


def limit_time():
    resource.setrlimit(resource.RLIMIT_CPU, (120, 120))
