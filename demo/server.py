"""A small pre-forking server to try handover on: python3 server.py FOLDER [WORKERS] [PORT]

It writes its pid and port to FOLDER/pid and FOLDER/port, and reloads at SIGHUP. An old worker stays
until its clients hang up, or it gets SIGTERM. A word in FOLDER/config decides how the next reload goes:

    crash     each new worker dies after a moment
    vanish    each new worker dies at once, and the master pauses before it tries again
    stubborn  each new worker ignores SIGTERM
    linger    each new worker will stay when it's old, even without clients
    stuck     the same, and it ignores SIGTERM
    farewell  the same, but it answers SIGTERM by opening a connection
    helper    the master also starts a `sleep`, which stays through later reloads
    reject    the master keeps its old workers

It stops at SIGTERM, or by itself after ten minutes.
"""
import os
import selectors
import signal
import socket
import subprocess
import sys
import time
from pathlib import Path

folder = Path(sys.argv[1])
worker_count = int(sys.argv[2]) if len(sys.argv) > 2 else 2
port = int(sys.argv[3]) if len(sys.argv) > 3 else 0
listener = socket.create_server(("127.0.0.1", port), backlog=4096)
listener.setblocking(False)
master = os.getpid()
signals = []


def work(config):
    is_stubborn = config in ("stubborn", "stuck")
    signal.signal(signal.SIGTERM, signal.SIG_IGN if is_stubborn else signal.SIG_DFL)
    if config == "vanish":
        return
    if config == "crash":
        time.sleep(0.25)
        return
    selector = selectors.DefaultSelector()
    selector.register(listener, selectors.EVENT_READ)
    clients = set()
    if config == "farewell":
        address = listener.getsockname()
        signal.signal(signal.SIGTERM, lambda *_: clients.add(socket.create_connection(address)))
    lingers = config in ("linger", "stuck", "farewell")
    is_accepting = True
    while (is_accepting or clients or lingers) and os.getppid() == master:
        if is_accepting and signal.SIGQUIT in signals:
            is_accepting = False
            selector.unregister(listener)  # It stays open, as it does in many real servers.
        for key, _ in selector.select(0.05):
            try:
                if key.fileobj is listener:
                    client, _ = listener.accept()
                    clients.add(client)
                    selector.register(client, selectors.EVENT_READ)
                    client.sendall(b"%d\n" % os.getpid())
                    continue
                if key.fileobj.recv(4096):
                    continue
            except BlockingIOError:
                continue
            except ConnectionError:
                pass
            if key.fileobj in clients:
                clients.remove(key.fileobj)
                selector.unregister(key.fileobj)
                key.fileobj.close()


def spawn(config):
    # Python forgets a signal that reaches a child just after the fork, unless it's blocked.
    signal.pthread_sigmask(signal.SIG_BLOCK, [signal.SIGQUIT])
    pid = os.fork()
    signal.pthread_sigmask(signal.SIG_UNBLOCK, [signal.SIGQUIT])
    if pid == 0:
        try:
            work(config)
        finally:
            os._exit(0)
    if config == "vanish":
        os.waitpid(pid, 0)
        time.sleep(0.15)
    return pid


def read_config():
    path = folder / "config"
    return path.read_text().strip() if path.exists() else ""


def supervise():
    config = ""
    current = {spawn(config) for _ in range(worker_count)}
    (folder / "port").write_text(f"{listener.getsockname()[1]}\n")
    (folder / "pid").write_text(f"{master}\n")
    end = time.monotonic() + 600
    while signal.SIGTERM not in signals and time.monotonic() < end:
        time.sleep(0.01)
        if signal.SIGHUP in signals:
            signals.remove(signal.SIGHUP)
            if read_config() != "reject":
                config = read_config()
                if config == "helper":
                    subprocess.Popen(["sleep", "60"])
                old, current = current, {spawn(config) for _ in range(worker_count)}
                for pid in old:
                    os.kill(pid, signal.SIGQUIT)
        try:
            while pid := os.waitpid(-1, os.WNOHANG)[0]:
                current.discard(pid)
        except ChildProcessError:
            pass
        if config == "vanish":
            current.clear()
        current |= {spawn(config) for _ in range(worker_count - len(current))}


for number in signal.SIGHUP, signal.SIGQUIT, signal.SIGTERM:
    signal.signal(number, lambda received, _: signals.append(received))
folder.mkdir(exist_ok=True)
supervise()
