"""A server whose master and workers do as they're told: python3 staged_server.py FOLDER WORKERS ...

It serves nobody. Its old workers stay until they're ended, and it starts as many new ones at SIGHUP.
Times are in seconds. It stops by itself after five minutes, and its workers with it.
"""
import argparse
import os
import resource
import signal
import socket
import time
from pathlib import Path

parser = argparse.ArgumentParser()
parser.add_argument("folder", type=Path)
parser.add_argument("workers", type=int)
parser.add_argument("--crash-after", type=float, help="the master dumps core this long after SIGHUP")
parser.add_argument("--new-life", type=float, default=300, help="each new worker exits at this age")
parser.add_argument("--replace", action="store_true", help="and is replaced at once")
parser.add_argument("--old-life", type=float, help="the old workers leave this long after SIGHUP")
parser.add_argument("--old-sockets", type=int, default=0, help="each of them holds this many sockets")
parser.add_argument("--old-files", type=int, default=0, help="each old worker holds this many files")
parser.add_argument("--reconnect", type=float, help="and replaces its one socket this often")
parser.add_argument("--reopen", type=float, help="or opens and closes another file this often")
options = parser.parse_args()

END = time.monotonic() + 300
CORE_BYTES = 4 << 30  # Writing this takes a few seconds.


def stay():
    time.sleep(max(END - time.monotonic(), 0))


def work_as_old():
    _, limit = resource.getrlimit(resource.RLIMIT_NOFILE)
    resource.setrlimit(resource.RLIMIT_NOFILE, (limit, limit))
    _sockets = [socket.socket() for _ in range(options.old_sockets)]
    _files = [open(os.devnull) for _ in range(options.old_files)]
    while options.reconnect and time.monotonic() < END:
        _connection = socket.socket()  # The last one only closes once this is open.
        time.sleep(options.reconnect)
    while options.reopen and time.monotonic() < END:
        open(os.devnull).close()
        time.sleep(options.reopen)
    stay()


def work_as_new():
    time.sleep(min(options.new_life, END - time.monotonic()))


def spawn(work):
    pid = os.fork()
    if pid == 0:
        try:
            work()
        finally:
            os._exit(0)
    return pid


def crash_at(moment):
    _, limit = resource.getrlimit(resource.RLIMIT_CORE)
    resource.setrlimit(resource.RLIMIT_CORE, (limit, limit))
    _memory = b"x" * CORE_BYTES
    time.sleep(max(moment - time.monotonic(), 0))
    os.abort()


def supervise():
    reloads = []
    signal.signal(signal.SIGHUP, lambda *_: reloads.append(time.monotonic()))
    old_workers = [spawn(work_as_old) for _ in range(options.workers)]
    Path("old").write_text(" ".join(map(str, old_workers)))
    Path("pid").write_text(f"{os.getpid()}\n")
    while not reloads and time.monotonic() < END:
        time.sleep(0.005)
    for _ in range(options.workers):
        spawn(work_as_new)
    if options.crash_after:
        crash_at(reloads[0] + options.crash_after)
    if options.old_life:
        signal.signal(signal.SIGALRM, lambda *_: [os.kill(pid, signal.SIGTERM) for pid in old_workers])
        signal.setitimer(signal.ITIMER_REAL, options.old_life)
    while time.monotonic() < END:
        try:
            pid, _ = os.wait()
        except ChildProcessError:
            return stay()
        if pid in old_workers:
            old_workers.remove(pid)
        elif options.replace:
            spawn(work_as_new)


os.chdir(options.folder)
supervise()
