#!/usr/bin/env python3
# The built program has 50,000 removals for the mailer, which refuses one in 20.
import os
import pathlib
import sys
import time

sys.dont_write_bytecode = True
sys.path.insert(0, str(pathlib.Path(__file__).resolve().parent.parent / "demo"))
import services
from harness import command_for

landing, mailer = services.Service("one"), services.Service("two")
command = command_for(landing, mailer, int(os.environ["PORT"]), "refusals")
members = [f"member{number}@example.com" for number in range(50_000)]
for address in members:
    landing.join(address, ["news", "offers"], hours_ago=3)
    mailer.join(address, ["news", "offers"], by="staff", hours_ago=2)
landing.join("ann@example.com", ["news"], hours_ago=1)
assert len(command("sync")) == 2

for address in members:
    landing.drop(address, "offers", by="staff")
landing.leave("ann@example.com")
mailer.refused, mailer.history_reads = set(members[19::20]), 0

started = time.monotonic()
command("sync", exit_code=1)
print(f"50,000 removals took {time.monotonic() - started:.1f} s and {mailer.history_reads} reads of the history")
assert mailer.subscribers() == {
    address: ["news", "offers"] if address in mailer.refused else ["news"] for address in members}
assert mailer.history_reads < 10_000
