#!/usr/bin/env python3
# Staff erase 1,000 of 200,000 people on the mailer, and one sync of the built program erases them all.
import os
import pathlib
import sys
import time

sys.dont_write_bytecode = True
sys.path.insert(0, str(pathlib.Path(__file__).resolve().parent.parent / "demo"))
import services
from harness import command_for, contents

landing, mailer = services.Service("one"), services.Service("two")
command = command_for(landing, mailer, int(os.environ["PORT"]), "erasures")
kept = [f"kept{number}@example.com" for number in range(199_000)]
gone = [f"gone{number}@example.com" for number in range(1_000)]
for address in gone + kept:
    landing.join(address, ["news"], hours_ago=3)
    mailer.join(address, ["news"], by="staff", hours_ago=2)
assert command("sync") == []
for address in gone:
    mailer.erase(address, by="staff")

started = time.monotonic()
lines = command("sync")
print(f"erasing 1,000 of 200,000 took {time.monotonic() - started:.1f} s")
actions = ["landing: remove", "landing: erase", "mailer: erase", "data: erase"]
assert sorted(lines) == sorted(f"{action} {address}" for action in actions for address in gone)
assert list(landing.contacts) == kept and list(mailer.contacts) == kept
assert b"gone" not in contents("erasures")
assert command("sync") == []
