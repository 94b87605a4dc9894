"""Runs the built program, $PROGRAM, on a site."""
import json
import os
import subprocess

from audit import audit


def run_on(site, **options):
    return subprocess.run([os.environ["PROGRAM"], "-"], input=json.dumps(site), text=True, capture_output=True,
                          **options)


def report_for(site):
    """Returns the printed plan of a site that has to get one."""
    run = run_on(site)
    assert run.returncode == 0, run.stderr
    return run.stdout


def audited_plan(site):
    return audit(site, report_for(site))
