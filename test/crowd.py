#!/usr/bin/env python3
"""Runs the built program with many vessels and many callers at once, some of them faulty."""
import json
import os
import socket
import subprocess
import sys
import time
from concurrent.futures import ThreadPoolExecutor

VESSELS = int(sys.argv[1]) if len(sys.argv) > 1 else 500
WATCHED = int(sys.argv[2]) if len(sys.argv) > 2 else VESSELS // 2  # These only report their levels.
CALLERS = 50
PROGRAM = os.environ["PROGRAM"]


def connect():
    caller = socket.socket(socket.AF_UNIX)
    caller.settimeout(60)
    caller.connect("lab/socket")
    return caller


def send_all(lines, answer="ok"):
    with connect() as caller, caller.makefile() as replies:
        for line in lines:
            caller.sendall(f"{line}\n".encode())
            reply = replies.readline()
            assert reply == f"{answer}\n", (line, reply)


def output_of(command):
    return subprocess.check_output([PROGRAM, command, "lab"], text=True)


def wait_for(is_ready):
    deadline = time.time() + 30
    while not is_ready():
        assert time.time() < deadline
        time.sleep(0.05)


def faulty_callers_change_nothing():
    with connect() as cut_off:
        cut_off.sendall(b"tank 12")
        cut_off.shutdown(socket.SHUT_WR)
        assert cut_off.recv(100) == b""
    with connect() as endless:
        try:
            endless.sendall(b"tank " + b"0" * 1_000_000)
            assert endless.recv(100) == b""
        except (BrokenPipeError, ConnectionResetError):
            pass
    assert output_of("status").startswith("tank: no reading\n")


def tank_is(litres):
    return output_of("status").startswith(f"tank: {litres} L")


def unread_answers_hold_up_no_line():
    # These are more than a socket holds, and so are their answers.
    lines = b"cancel v0\nunpark nobody\n" * 10_000
    answers = b"refused: that vessel isn't waiting\nrefused: site.json has no such vessel\n" * 10_000

    with connect() as leaves:
        leaves.sendall(lines + b"tank 1\n")
    wait_for(lambda: tank_is(1))
    with connect() as reads_last, reads_last.makefile("rb") as replies:
        reads_last.sendall(lines + b"tank 2\n")
        wait_for(lambda: tank_is(2))
        reads_last.shutdown(socket.SHUT_WR)
        assert replies.read() == answers + b"ok\n"


def everyone_is_filled_in_one_run():
    requests = [f"{'level' if n < WATCHED else 'request'} v{n} 50" for n in range(VESSELS)]
    with ThreadPoolExecutor(CALLERS) as pool:
        list(pool.map(send_all, [requests[n::CALLERS] for n in range(CALLERS)]))
    assert output_of("status").count("waiting") == VESSELS

    send_all((f"fill v{n}" for n in range(VESSELS)), "refused: the tank has no reading")
    send_all(["tank 1000000000", "bag 0"])
    send_all(f"done {n} 50" for n in range(1, VESSELS))
    send_all([f"failed {VESSELS} 50"])  # This ends the run without waiting for the hose.
    totals = [int(cell) for cell in output_of("report").split()[-5:]]
    assert totals == [VESSELS, VESSELS * 50, VESSELS * 5, 7, VESSELS * 55 + 7], totals
    assert output_of("status").count(": 100 L, low in") == WATCHED


with open(os.path.join(os.path.dirname(__file__), "../example/site.json")) as example:
    site = json.load(example)
site["tank"]["capacity"] = 10**9
site["bag"].update(capacity=10**9, pause_at=10**9)
dewar = site["vessels"]["dewar-2"]
site["vessels"] = {f"v{n}": dict(dewar, group=f"g{n % 40}") for n in range(VESSELS)}
for n in range(WATCHED):
    site["vessels"][f"v{n}"]["watch"] = {"refill_at": 50, "reading_lasts": "6h"}
os.mkdir("lab")
with open("lab/site.json", "w") as file:
    json.dump(site, file)

worker = subprocess.Popen([PROGRAM, "run", "lab"], stdin=subprocess.DEVNULL, stdout=subprocess.DEVNULL)
try:
    wait_for(lambda: subprocess.run([PROGRAM, "send", "lab", "level v0 60"], stderr=subprocess.DEVNULL).returncode == 0)
    with connect() as stalled:
        stalled.sendall(b"request v0")
        faulty_callers_change_nothing()
        everyone_is_filled_in_one_run()
        unread_answers_hold_up_no_line()
        worker.terminate()
        assert worker.wait(10) == 0
finally:
    worker.kill()
