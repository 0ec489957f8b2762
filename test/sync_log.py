#!/usr/bin/env python3
# Runs the built program with a log of a million lines, and with logs that could make it wait.
import fcntl
import os
import pathlib
import sys
import time

sys.dont_write_bytecode = True
sys.path.insert(0, str(pathlib.Path(__file__).resolve().parent.parent / "demo"))
import services
from harness import command_for

PORT = int(os.environ["PORT"])


def now():
    return time.strftime("%Y-%m-%dT%H:%M:%SZ", time.gmtime(time.time()))


def test_long_log():
    landing, mailer = services.Service("one"), services.Service("two")
    command = command_for(landing, mailer, PORT, "long_log")
    members = [f"member{number}@example.com" for number in range(200_000)]
    for address in members:
        landing.join(address, ["news"], hours_ago=3)
        mailer.join(address, ["news"], by="staff", hours_ago=2)
    assert command("sync") == []

    log = pathlib.Path("long_log/sync.log")
    old = [f"2027-01-01T09:30:00Z mailer: add {address} to news" for address in members] * 5
    log.write_text("\n".join(old) + "\n")
    for number in range(2_000):
        mailer.leave(members[number], hours_ago=1)
        landing.join(f"new{number}@example.com", ["news"])

    began, started = now(), time.monotonic()
    printed = command("sync", TZ="JST-9")
    print(f"adding 6,000 lines to a million took {time.monotonic() - started:.1f} s")
    ended, lines = now(), log.read_text().splitlines()
    added = [line.split(" ", 1) for line in lines[len(old):]]
    assert len(printed) == 6_000 and [text for _, text in added] == printed
    assert all(began <= at <= ended for at, _ in added)
    assert lines[:len(old)] == old and log.stat().st_mode & 0o777 == 0o600

    command("erase", members[1])
    assert log.read_text().splitlines() == [line for line in lines if members[1] not in line]
    assert log.stat().st_mode & 0o777 == 0o600


def test_no_wait():
    landing, mailer = services.story()
    command = command_for(landing, mailer, PORT + 2, "no_wait")
    log = pathlib.Path("no_wait/sync.log")
    log.parent.mkdir(0o700)
    os.mkfifo(log)
    assert len(command("sync", exit_code=1)) == 5
    assert command("erase", "ann@example.com")[-1] == "data: erase ann@example.com"

    log.unlink()
    landing.join("di@example.com", ["news"])
    with log.open("w") as held:
        fcntl.flock(held, fcntl.LOCK_EX)
        assert len(command("sync", exit_code=1)) == 2
        assert command("erase", "di@example.com")[-1] == "data: erase di@example.com"


test_no_wait()
test_long_log()
