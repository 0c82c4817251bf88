"""Starts the demo server or a staged one, and runs the built program on it."""
import contextlib
import os
import re
import signal
import socket
import subprocess
import sys
import tempfile
import time
import unittest
from pathlib import Path

SERVER = Path(__file__).resolve().parent.parent / "demo" / "server.py"
STAGED_SERVER = Path(__file__).resolve().parent / "staged_server.py"

# The test runner's own streams may be sockets, which the server would share with its workers.
NO_STREAMS = dict.fromkeys(["stdin", "stdout", "stderr"], subprocess.DEVNULL)

# A run inherits any of these that the test runner ignores, as it does after a script's `&`.
signal.signal(signal.SIGINT, signal.default_int_handler)
signal.signal(signal.SIGHUP, signal.SIG_DFL)


class ServerTest(unittest.TestCase):
    def start_server(self, workers):
        self.start_master([sys.executable, SERVER], workers)
        self.port = int((self.folder / "port").read_text())

    def stage_server(self, workers, *options):
        self.start_master([sys.executable, STAGED_SERVER], workers, *options)
        self.old_workers = [int(pid) for pid in (self.folder / "old").read_text().split()]

    def start_master(self, command, workers, *options):
        temporary = tempfile.TemporaryDirectory()
        self.addCleanup(temporary.cleanup)
        self.folder = Path(temporary.name)
        self.workers = workers
        self.master = self.start([*command, self.folder, str(workers), *options])
        pid_file = self.folder / "pid"
        end = time.monotonic() + 30
        while not (pid_file.exists() and pid_file.read_text()):
            self.assertLess(time.monotonic(), end, "the server didn't start")
            time.sleep(0.01)

    def start(self, command, **options):
        """Starts a process, which is killed along with its children when the test ends."""
        process = subprocess.Popen(command, start_new_session=True, **{**NO_STREAMS, **options})
        self.addCleanup(stop, process)
        return process

    def configure(self, word):
        (self.folder / "config").write_text(word)

    def connect(self):
        """Returns an open connection, and the pid of the worker that accepted it."""
        client = socket.create_connection(("127.0.0.1", self.port), timeout=30)
        self.addCleanup(client.close)
        return client, int(client.recv(100))

    def occupy_workers(self):
        """Returns an open connection to each worker that's accepting them, by the worker's pid."""
        clients = {}
        end = time.monotonic() + 30
        while len(clients) < self.workers:
            self.assertLess(time.monotonic(), end, "a worker accepts no connections")
            client, worker = self.connect()
            if clients.setdefault(worker, client) is not client:
                client.close()
        return clients

    def start_handover(self, *options, trial="500ms", timeout="30s", stdout=subprocess.PIPE,
                       stderr=subprocess.STDOUT):
        command = [os.environ["PROGRAM"], "--pid-file", self.folder / "pid"]
        command += ["--state", self.folder / "state", "-w", str(self.workers)]
        command += ["--trial", trial, "--timeout", timeout, *options]
        return self.start(command, stdout=stdout, stderr=stderr, text=True)

    def read_until(self, run, text):
        seen = ""
        while text not in seen:
            line = run.stdout.readline()
            self.assertTrue(line, f"{text!r} wasn't in:\n{seen}")
            seen += line
        return seen

    def finish(self, run, exit_code):
        output = run.stdout.read()
        self.assertEqual(run.wait(), exit_code, output)
        return output

    def handover(self, exit_code, *options, **times):
        return self.finish(self.start_handover(*options, **times), exit_code)


def status_of(pid):
    return Path(f"/proc/{pid}/status").read_text()


def is_alive(pid):
    try:
        return "\nState:\tZ" not in status_of(pid)
    except (FileNotFoundError, ProcessLookupError):
        return False


def children_of(parent):
    children = set()
    for pid in filter(str.isdigit, os.listdir("/proc")):
        with contextlib.suppress(FileNotFoundError, ProcessLookupError):
            if f"\nPPid:\t{parent}\n" in status_of(pid):
                children.add(int(pid))
    return children


def sent_line(worker, connections="1 connection", generation=0):
    return f"  worker {worker} (generation {generation}) was sent SIGTERM with {connections} open"


def signals_in(output):
    """Returns the time, the signal and the pid from each progress line about a worker's signal."""
    found = re.findall(r"([\d.]+)s  sent SIG(\w+) to worker (\d+)", output)
    return [(float(seconds), name, int(pid)) for seconds, name, pid in found]


def stop(process):
    if process.returncode is None:
        os.killpg(process.pid, signal.SIGKILL)
    process.communicate()
