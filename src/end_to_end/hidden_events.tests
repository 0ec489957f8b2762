// Contacts that were changed by an event which the service's history doesn't show.
import server/scenarios { Behavior, CommandResult, Peers, run_command, set_peer_behavior, wait }
import /src/main { with_services }
import ./support/acts { happen, happen_ahead, happen_unseen, join, join_now, leave, move, turning }
import ./support/commands { lists, on_both, synced, synced_in_part }
import ./support/fakes { Entry, Flaw, World }

with scenarios
with Peers = World.new()

// ## Hidden unsubscribes

test "someone who's off the mailer's list for a forgotten reason isn't put back" {
  with_services(() => {
    join("ann@x")
    leave("mailer", "ann@x")
    Peers.forget_events("mailer")
    happen("mailer", Entry { address: "bob@x", kind: "bounced" })
    expect synced() == "landing: remove ann@x\n"
  })
}

// Ann unsubscribes, and a sync finds her off that list, with the service's history past the event.
fn with_hidden_unsubscribe(side: Str, scene: fn()) {
  with_services(() => {
    join("ann@x")
    _ = synced()
    happen_unseen(side, Entry { address: "ann@x", kind: "unsubscribed" })
    _ = synced()
    scene()
  })
}

test "someone who's off a list by an event that isn't shown stays off when their contact changes" {
  with_hidden_unsubscribe("mailer", () => {
    happen("mailer", Entry { address: "ann@x", kind: "topic_off", topic: "offers" })
    expect synced() == ""
  })
}

test "after an unsubscribe that isn't shown, a fresh signup brings someone back, and nothing else" {
  (left, side) = (each("landing", "mailer"), each("landing", "mailer"))
  kind = each("topic_on", "topic_off", "confirmed", "signed_up", "address_changed", "welcomed")
  by = each("person", "staff")
  with_hidden_unsubscribe(left, () => {
    entry = Entry { address: "ann@x", kind, by, topic: "offers", topics: ["news"], signup_seq: 1 }
    happen(side, Entry { ..entry, new_address: "anna@y" })
    _ = synced()
    expect lists() == on_both("")

    join("ann@x")
    _ = synced()
    expect lists() == on_both("ann@x:news")
  })
}

// ## Hidden topic drops

test "a topic that's dropped by an event that isn't shown stays off until it's asked for" {
  with_services(() => {
    join("ann@x", ["news", "offers"])
    _ = synced()
    happen_unseen("mailer", turning("off", "offers"))
    removed = run_command("sync").stdout
    wait(10m)
    happen("mailer", turning("on", "tips"))
    _ = synced()
    expect lists() == on_both("ann@x:news,tips")
    expect removed == "landing: remove ann@x from offers\n"

    happen("mailer", turning("on", "offers"))
    _ = synced()
    expect lists() == on_both("ann@x:news,offers,tips")
  })
}

test "why shows a hidden drop for as long as the topic is off" {
  with_services(() => {
    join("ann@x", ["news", "offers"])
    _ = synced()
    happen_unseen("mailer", turning("off", "offers"))
    expect run_command("sync --dry-run").stdout == synced()

    drop =
      "mailer #3: ann@x turned off offers (by an event that wasn't shown) (its time is in doubt)"
    for (way, exit_code) in [("off", 1), ("on", 0)] {
      happen("mailer", turning(way, "news"))
      run = run_command("why ann@x")
      expect run.exit_code == exit_code and run.stdout.contains(drop)
    }

    happen("landing", turning("on", "offers"))
    expect not run_command("why ann@x").stdout.contains("turned off")
  })
}

test "a hidden drop counts though a bounce had stopped the mail when it was found" {
  with_services(() => {
    join("ann@x", ["news", "offers"])
    _ = synced()
    happen_unseen("landing", turning("off", "offers"))
    happen("mailer", Entry { address: "ann@x", kind: "bounced", by: "mailer" })
    _ = synced()
    move("landing", "ann@x", "anna@y")
    _ = synced()
    expect lists() == on_both("anna@y:news")
  })
}

test "a hidden drop is remembered though the next event is broken" {
  with_services(() => {
    join("ann@x", ["news", "offers"])
    _ = synced()
    happen_unseen("mailer", turning("off", "offers"))
    Peers.garble_last_event("mailer", Flaw { fields: [each("address", "seq")] })
    expect synced_in_part() == "landing: remove ann@x from offers\n"

    happen("mailer", turning("on", "tips"))
    Peers.mend_records("mailer")
    _ = synced()
    expect lists() == on_both("ann@x:news,tips")
  })
}

test "a broken event isn't taken for a hidden one" {
  flaw = each(
    Flaw { fields: ["address"] },
    Flaw { fields: ["seq"] },
    Flaw { fields: ["address", "seq"] },
  )
  with_services(() => {
    join("ann@x")
    _ = synced()
    happen("landing", turning("on", "offers"))
    happen("mailer", turning("on", "tips"))
    Peers.garble_last_event("mailer", flaw)
    leave("mailer", "bob@x")
    expect synced_in_part() == "mailer: remove ann@x from tips\n"

    Peers.mend_records("mailer")
    _ = synced()
    expect lists() == on_both("ann@x:news,offers,tips")
  })
}

// ## Events that the history hasn't reached

// A sync finds Ann off the mailer's list, by an event of this kind that's ahead of its history.
fn with_ann_found_off(kind: Text, scene: fn()) {
  with_services(() => {
    join("ann@x", ["news", "offers"])
    _ = synced()
    happen_ahead("mailer", Entry { address: "ann@x", kind })
    expect synced() == "landing: remove ann@x\n"
    scene()
  })
}

test "someone who was found off a list stays off when their contact changes, until they sign up" {
  change = each(
    Entry { ..turning("off", "offers"), by: "staff" },
    Entry { address: "ann@x", kind: "address_changed", new_address: "anna@y" },
    Entry { address: "ann@x", kind: "signed_up", topics: ["news"] },
  )
  with_ann_found_off("unsubscribed", () => {
    happen("mailer", change)
    Peers.raise_version("mailer", "ann@x")
    expect synced() == "" and lists() == on_both("")
    expect run_command("why ann@x").exit_code == 1 and run_command("why anna@y").exit_code == 1

    join_now("mailer", "ann@x", ["tips"])
    expect synced() == "landing: add ann@x to tips\n" and lists() == on_both("ann@x:tips")
  })
}

test "the signup that passes a hidden unsubscribe over is fresh" {
  with_ann_found_off("unsubscribed", () => {
    join_now("mailer", "ann@x", ["tips"])
    expect synced() == "landing: add ann@x to tips\n" and lists() == on_both("ann@x:tips")
  })
}

test "a bounce that's shown after a sync found its contact off the list is just a bounce" {
  is_broken = each(false, true)
  with_ann_found_off("bounced", () => {
    Peers.show_held_back("mailer")
    if is_broken {
      Peers.garble_last_event("mailer", Flaw { fields: [each("address", "seq")] })
      expect synced_in_part() == ""
      Peers.mend_records("mailer")
    }

    move("landing", "ann@x", "anna@y")
    _ = synced()
    expect lists() == on_both("anna@y:news,offers")
  })
}

test "the command's own removal doesn't cover a topic that a sync found missing" {
  with_services(() => {
    join("ann@x", ["news", "offers", "tips"])
    _ = synced()
    happen_ahead("mailer", turning("off", "offers"))
    waiting = run_command("sync")
    expect (waiting.exit_code, waiting.stdout) == (1, "")

    wait(1h)
    happen("landing", turning("off", "tips"))
    expect synced() == "mailer: remove ann@x from tips\nlanding: remove ann@x from offers\n"
    expect lists() == on_both("ann@x:news")

    happen("landing", turning("on", "offers"))
    _ = synced()
    expect lists() == on_both("ann@x:news,offers")
  })
}

test "a hidden drop counts against a request that its own service only showed later" {
  with_services(() => {
    join("ann@x")
    _ = synced()
    happen("mailer", turning("on", "offers"))
    happen_ahead("mailer", turning("off", "offers"))
    behind = `{"last_seq":2,"events":[]}`
    set_peer_behavior("mailer", Behavior { path: "/events?after=2", body: behind })
    expect run_command("sync").exit_code == 1

    set_peer_behavior("mailer", Behavior { path: "/events?after=2" })
    happen("mailer", turning("on", "tips"))
    _ = synced()
    expect lists() == on_both("ann@x:news,tips")
  })
}

test "a hidden event doesn't cost a topic that's chosen just after the sync that found it" {
  with_services(() => {
    join("ann@x")
    _ = synced()
    happen_ahead("mailer", turning("off", "offers"))
    expect run_command("sync").exit_code == 1

    happen("landing", turning("on", "tips"))
    leave("mailer", "bob@x")
    expect synced() == "mailer: add ann@x to news, tips\n"
  })
}

test "what a sync found after a broken event counts once that's deleted, and not if it's mended" {
  (is_ahead, is_deleted) = (each(false, true), each(false, true))
  with_services(() => {
    join("ann@x", ["news", "offers"])
    _ = synced()
    happen_ahead("mailer", turning("off", "offers"))
    if is_ahead { expect run_command("sync").exit_code == 1 }

    Peers.show_held_back("mailer")
    Peers.garble_last_event("mailer", Flaw { fields: ["address"] })
    expect synced_in_part() == ""

    Peers.mend_records("mailer")
    if is_deleted { Peers.hide_last_event("mailer") }
    happen("mailer", turning("on", "tips"))
    _ = synced()
    expect lists() == on_both("ann@x:news,tips")
    expect run_command("why ann@x").stdout.contains("wasn't shown") == is_deleted
  })
}

test "someone who's off a list by an event that's only late is judged by it once it's shown" {
  with_services(() => {
    join("ann@x")
    _ = synced()
    move("mailer", "ann@x", "anna@y")
    behind = `{"last_seq":2,"events":[]}`
    set_peer_behavior("mailer", Behavior { path: "/events?after=2", body: behind })
    expect synced() == "landing: remove ann@x\nmailer: remove anna@y\n"

    set_peer_behavior("mailer", Behavior { path: "/events?after=2" })
    expect synced() == "landing: add anna@y to news\nmailer: add anna@y to news\n"
  })
}

test "nothing is added or planned while a contact's last event may yet be shown" {
  with_services(() => {
    join("ann@x", ["news", "offers"])
    happen_ahead("landing", Entry { address: "ann@x", kind: "topic_off", topic: "offers" })
    expect run_command("sync --dry-run") == CommandResult {}

    run = run_command("sync")
    expect (run.exit_code, run.stdout) == (1, "")
    expect run.stderr.contains("hasn't shown what last changed them")
  })
}

test "of two people with no shown event, the one whose event was passed over is removed first" {
  with_services(() => {
    entry = Entry { address: "ann@x", kind: "confirmed", by: "staff" }
    happen_ahead("landing", entry)
    happen_unseen("mailer", Entry { ..entry, address: "bob@x" })
    expect synced() == "mailer: remove bob@x\nlanding: remove ann@x\n"
  })
}
