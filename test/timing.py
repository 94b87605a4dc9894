"""Compares the program's processor time on two sites, which says the same on any machine."""
import math
import resource

from audit import audit
from program import run_on


def timed_run(site, most_seconds=resource.RLIM_INFINITY):
    before = resource.getrusage(resource.RUSAGE_CHILDREN).ru_utime
    run = run_on(site, preexec_fn=lambda: resource.setrlimit(resource.RLIMIT_CPU, (most_seconds, most_seconds)))
    return run, resource.getrusage(resource.RUSAGE_CHILDREN).ru_utime - before


def seconds_for(site):
    run, seconds = timed_run(site)
    assert run.returncode in (0, 1), run
    return seconds


def finish_within(seconds, name, site):
    """Returns whether there's a plan, which has to pass the audit."""
    run, _ = timed_run(site, math.ceil(seconds))
    assert run.returncode >= 0, f"{name} was stopped after {seconds:.0f} s of processor time"
    if run.returncode == 0:
        audit(site, run.stdout)
    else:
        assert run.returncode == 1 and "no plan was found" in run.stderr, run
    return run.returncode == 0
