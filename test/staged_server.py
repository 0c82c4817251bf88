"""A server whose master and workers do as they're told: python3 staged_server.py FOLDER WORKERS ...

It serves nobody. Its old workers stay until they're ended, and it starts as many new ones at SIGHUP.
Times are in seconds. It stops by itself after five minutes, and its workers with it.
"""
import argparse
import os
import resource
import signal
import time
from pathlib import Path

parser = argparse.ArgumentParser()
parser.add_argument("folder", type=Path)
parser.add_argument("workers", type=int)
parser.add_argument("--crash-after", type=float, help="the master dumps core this long after SIGHUP")
parser.add_argument("--new-life", type=float, default=300, help="each new worker exits at this age")
options = parser.parse_args()

END = time.monotonic() + 300
CORE_BYTES = 4 << 30  # Writing this takes a few seconds.


def stay():
    time.sleep(max(END - time.monotonic(), 0))


def work_as_new():
    time.sleep(min(options.new_life, END - time.monotonic()))


def spawn(work):
    pid = os.fork()
    if pid == 0:
        try:
            work()
        finally:
            os._exit(0)
    return pid


def crash_at(moment):
    _, limit = resource.getrlimit(resource.RLIMIT_CORE)
    resource.setrlimit(resource.RLIMIT_CORE, (limit, limit))
    _memory = b"x" * CORE_BYTES
    time.sleep(max(moment - time.monotonic(), 0))
    os.abort()


def supervise():
    reloads = []
    signal.signal(signal.SIGHUP, lambda *_: reloads.append(time.monotonic()))
    old_workers = [spawn(stay) for _ in range(options.workers)]
    Path("old").write_text(" ".join(map(str, old_workers)))
    Path("pid").write_text(f"{os.getpid()}\n")
    while not reloads and time.monotonic() < END:
        time.sleep(0.005)
    for _ in range(options.workers):
        spawn(work_as_new)
    if options.crash_after:
        crash_at(reloads[0] + options.crash_after)
    stay()


os.chdir(options.folder)
supervise()
