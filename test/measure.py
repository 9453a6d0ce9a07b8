"""Runs the built program for the other scripts, and measures what a report costs."""
import os
import resource
import subprocess
import tempfile
from collections import namedtuple

Run = namedtuple("Run", "report seconds megabytes")


def scale_for(table):
    return ["--scale", ",".join(f"a{answer}" for answer in range(len(table[0])))]


def run(table, options=(), most_seconds=30):
    """Runs the program on a table of counts."""
    lines = (f"g{group:06},{','.join(map(str, row))}\n" for group, row in enumerate(table))
    return run_on(f"group,{scale_for(table)[1]}\n", lines, ["counts", *options], most_seconds)


def run_rows(table, options, rng):
    """Runs the program on a table's raw rows, in a random order."""
    lines = [f"g{g},a{a}\n" for g, row in enumerate(table) for a, n in enumerate(row) for _ in range(n)]
    rng.shuffle(lines)
    return run_on("group,answer\n", lines, ["rows", *options], most_seconds=30)


def run_on(header, lines, arguments, most_seconds):
    """Returns the report, with its processor time and its peak memory. A slow run is stopped."""
    with tempfile.TemporaryFile("w+") as csv, tempfile.TemporaryFile("w+") as report:
        csv.write(header)
        csv.writelines(lines)
        csv.seek(0)
        child = subprocess.Popen(
            [os.environ["PROGRAM"], *arguments], stdin=csv, stdout=report,
            preexec_fn=lambda: resource.setrlimit(resource.RLIMIT_CPU, (most_seconds, most_seconds)),
        )
        _, status, usage = os.wait4(child.pid, 0)
        seconds = usage.ru_utime + usage.ru_stime
        csv.seek(0)
        assert status == 0, f"status {status} after {seconds:.1f} s: {csv.read(200)!r} {arguments}"
        report.seek(0)
        return Run(report.read(), seconds, usage.ru_maxrss / 1024)
