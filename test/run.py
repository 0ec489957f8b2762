#!/usr/bin/env python3
# Runs the built program, $PROGRAM, over real sockets: on the demo's story, a large list and a long history.
import os
import pathlib
import sys

sys.dont_write_bytecode = True
sys.path.insert(0, str(pathlib.Path(__file__).resolve().parent.parent / "demo"))
import services
from harness import command_for, contents

PORT = int(os.environ["PORT"])
MEMBERS, NEWCOMERS, LEAVERS = 50_000, 500, 500


def test_story():
    landing, mailer = services.story()
    command = command_for(landing, mailer, PORT, "story")
    assert command("sync", exit_code=3, MAILER_TOKEN="wrong") == []
    planned = command("sync", "--dry-run")
    written = command("sync")
    assert written == [
        "landing: remove bob@example.com",
        "mailer: remove cy@example.com",
        "mailer: add ann@example.com to news, offers",
        "mailer: add cy@example.org to news",
        "mailer: welcome ann@example.com",
    ], written
    assert sorted(planned) == sorted(written), planned
    assert command("sync") == []
    assert command("why", "cy@example.org")[0] == "Mail cy@example.org about news."
    assert command("why", "bob@example.com", exit_code=1)[0].startswith("Don't mail")

    planned = command("erase", "CY@example.com", "--dry-run")
    assert len(planned) == 8 and command("erase", "CY@example.com") == planned, planned
    assert b"cy@" not in contents("story")
    assert command("sync") == []


def test_large_list():
    landing, mailer = services.Service("one"), services.Service("two")
    command = command_for(landing, mailer, PORT + 2, "large")
    members = [f"member{number}@example.com" for number in range(MEMBERS)]
    newcomers = [f"new{number}@example.com" for number in range(NEWCOMERS)]
    for address in members:
        landing.join(address, ["news"], hours_ago=3)
        mailer.join(address, ["news"], by="staff", hours_ago=2)
    for address in members[:LEAVERS]:
        mailer.leave(address, hours_ago=1)
    for address in newcomers:
        landing.join(address, ["news"])

    # Anyone can send the form for an address, as often as they like.
    for _ in range(50_000):
        landing.record(members[-1], "signed_up", topics=["offers"])

    assert len(command("sync")) == LEAVERS + 2 * NEWCOMERS
    expected = {address: ["news"] for address in members[LEAVERS:] + newcomers}
    assert landing.subscribers() == expected and mailer.subscribers() == expected
    assert command("sync") == []
    assert sorted(mailer.welcomed) == sorted(newcomers)
    assert len(command("why", members[-1])) == 3

    # Whole pages of events have no number, and an unsubscribe follows them.
    first = len(landing.events)
    for address in members:
        landing.record(address, "signed_up", topics=["offers"])
    whole = landing.events[first:]
    landing.events[first:] = [dict(event, seq=None) for event in whole]
    landing.leave(members[-2])
    landing.join("late@example.com", ["news"])
    assert command("sync", exit_code=3) == [f"mailer: remove {members[-2]}"]
    landing.events[first:first + len(whole)] = whole
    assert command("sync") == ["mailer: add late@example.com to news", "mailer: welcome late@example.com"]


def test_long_history():
    landing, mailer = services.Service("one"), services.Service("two")
    command = command_for(landing, mailer, PORT + 4, "long")
    topics = [f"topic{number:05}" for number in range(5_000)]
    landing.join("ann0@example.com", topics)
    for number in range(20_000):
        landing.move(f"ann{number % 2}@example.com", f"ann{(number + 1) % 2}@example.com")

    assert len(command("sync")) == 2
    assert mailer.subscribers() == {"ann0@example.com": topics}
    assert len(command("why", "ann0@example.com")) == 20_003
    assert len(command("erase", "ann1@example.com")) == 8


test_story()
test_large_list()
test_long_history()
