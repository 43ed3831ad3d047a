#!/usr/bin/env python3
"""Times the usual cook of 30,000 steps, which takes 0.1 s on four cores and 0.2 s on one."""
import resource
import time

from helpers.program import output_of, skip_unless_optimized

skip_unless_optimized()


def timed(threads, clock):
    start = clock()
    output_of("--seed 1", threads=threads)
    return clock() - start


def processor_time():
    usage = resource.getrusage(resource.RUSAGE_CHILDREN)
    return usage.ru_utime + usage.ru_stime


# Other scripts run at the same time, so each figure is the best of several.
work = min(timed(1, processor_time) for _ in range(5))
wait = min(timed(4, time.monotonic) for _ in range(5))
print(f"{work:.2f}s of work on one core, and {wait:.2f}s of waiting on four")
assert work < 1 and wait < 1
