"""Runs the built program on a table of counts, for the scripts that check what a report costs."""
import os
import resource
import subprocess
import tempfile
from collections import namedtuple

Run = namedtuple("Run", "report seconds megabytes")


def scale_for(table):
    return ["--scale", ",".join(f"a{answer}" for answer in range(len(table[0])))]


def run(table, options=(), most_seconds=30):
    """Returns the report, with its processor time and its peak memory. A slow run is stopped."""
    with tempfile.TemporaryFile("w+") as csv, tempfile.TemporaryFile("w+") as report:
        csv.write(f"group,{scale_for(table)[1]}\n")
        csv.writelines(f"g{group:06},{','.join(map(str, row))}\n" for group, row in enumerate(table))
        csv.seek(0)
        child = subprocess.Popen(
            [os.environ["PROGRAM"], "counts", *options], stdin=csv, stdout=report,
            preexec_fn=lambda: resource.setrlimit(resource.RLIMIT_CPU, (most_seconds, most_seconds)),
        )
        _, status, usage = os.wait4(child.pid, 0)
        seconds = usage.ru_utime + usage.ru_stime
        assert status == 0, f"status {status} after {seconds:.1f} s: {table[:3]} {options}"
        report.seek(0)
        return Run(report.read(), seconds, usage.ru_maxrss / 1024)
