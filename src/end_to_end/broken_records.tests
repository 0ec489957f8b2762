// Pages and records that can't be read.
import server/scenarios { Behavior, Peers, run_command, set_peer_behavior, wait }
import /src/main { with_services }
import ./support/acts { happen, import_by_hand, join, join_now, leave, move }
import ./support/commands { lists, on_both, synced, synced_in_part }
import ./support/fakes { Entry, Flaw, World }

with scenarios
with Peers = World.new()

// ## Whole pages

table BadAnswer | path: Str   | body: Str                             | complaint: Str {
  not_json      | "/events"   | "<html>"                              | "can't read its history"
  no_address    | "/events"   | `{"last_seq":1,"events":[{"seq":1}]}` | "can't be read"
  stuck         | "/events"   | `{"last_seq":2,"events":[{"seq":1,"address":"a"}]}` | "came after"
  cut_short     | "/events"   | `{"last_seq":2,"events":[]}`          | "ends at event 2"
  no_list       | "/contacts" | `{}`                                  | "can't read its list"
  circle        | "/contacts" | `{"contacts":[],"next":"0"}`          | "circle"
}

test "nothing is concluded from a history or a list that can't be read whole" {
  answer = each(BadAnswer.all)
  with_services(() => {
    join("ann@x")
    set_peer_behavior("mailer", Behavior { path: answer.path, body: answer.body })
    run = run_command("why ann@x")
    expect (run.exit_code, run.stdout) == (3, "")
    expect run.stderr.contains("mailer: ") and run.stderr.contains(answer.complaint)
  })
}

test "nothing is written if a whole page makes no sense" {
  answer = each(BadAnswer.all.filter(answer => answer != :no_address))
  with_services(() => {
    import_by_hand("ann@x")
    set_peer_behavior("landing", Behavior { path: answer.path, body: answer.body })
    expect run_command("sync").exit_code == 3 and Peers.writes.is_empty()
  })
}

// ## Single records

test "while an event is broken only removals are written, and it counts once it's mended" {
  (field, place) = each(("address", "landing: event 5 "), ("seq", "landing: the event after 4 "))
  with_services(() => {
    join("ann@x")
    join("cy@x")
    _ = synced()
    Peers.record_in_history_only(
      "landing",
      Entry { address: "cy@x", kind: "unsubscribed" },
      Clock.now(),
    )
    Peers.garble_last_event("landing", Flaw { fields: [field] })
    leave("landing", "ann@x")
    join("bob@x")

    planned = run_command("sync --dry-run")
    expect (planned.exit_code, planned.stdout) == (3, "mailer: remove ann@x\n")
    expect planned.stderr.contains(place)
    expect synced_in_part() == "mailer: remove ann@x\n"
    for command in ["sync", "why bob@x"] {
      run = run_command(command)
      expect (run.exit_code, run.stdout) == (3, "") and run.stderr.contains(place)
    }

    Peers.mend_records("landing")
    expect run_command("why cy@x").exit_code == 1
    expect synced().lines() == [
      "landing: remove cy@x",
      "mailer: remove cy@x",
      "mailer: add bob@x to news",
      "mailer: welcome bob@x",
    ]
    expect synced() == ""
  })
}

test "a broken contact doesn't hold up somebody else's removal" {
  with_services(() => {
    join("cy@x")
    join("ann@x")
    _ = synced()
    Peers.garble_contact("mailer", "cy@x", Flaw { fields: ["version"], value: `"x"` })
    leave("landing", "ann@x")
    expect synced_in_part() == "mailer: remove ann@x\n"
    expect run_command("sync").stderr.contains("mailer: contact 1 on page 1 (cy@x) can't be read")
  })
}

test "a contact that's off its list needs no topics" {
  flaw = each(Flaw { fields: ["topics"] }, Flaw { fields: ["topics"], value: none })
  with_services(() => {
    join("ann@x")
    _ = synced()
    leave("mailer", "ann@x")
    Peers.garble_contact("mailer", "ann@x", flaw)
    expect synced() == "landing: remove ann@x\n"
  })
}

test "a subscribed contact with null topics is broken, and holds up every addition" {
  with_services(() => {
    for number in 0..7 { join("p{number}@x") }
    Peers.garble_contact("landing", "p6@x", Flaw { fields: ["topics"] })
    expect synced_in_part() == ""
    for command in ["sync --dry-run", "why p0@x"] {
      run = run_command(command)
      expect (run.exit_code, run.stdout) == (3, "")
      expect run.stderr.contains("landing: contact 2 on page 2 (p6@x) can't be read")
    }
  })
}

test "someone whose contact on the mailer was broken at the first run isn't a newcomer" {
  field = each("address", "version")
  with_services(() => {
    join("ann@x")
    import_by_hand("ann@x")
    Peers.garble_contact("mailer", "ann@x", Flaw { fields: [field] })
    expect synced_in_part() == ""

    Peers.mend_records("mailer")
    expect synced() == ""

    join_now("mailer", "bob@x", ["news"])
    expect synced() == "landing: add bob@x to news\nmailer: welcome bob@x\n"
  })
}

test "a mended signup keeps its confirmation, and a mended unsubscribe the signup that followed" {
  flaw = Flaw { fields: [each("address", "seq")] }
  with_services(() => {
    _ = synced()
    signup = Entry { address: "ann@x", kind: "signed_up", topics: ["news"] }
    happen("landing", signup)
    Peers.garble_last_event("landing", flaw)
    happen("landing", Entry { ..signup, kind: "confirmed", signup_seq: 1 })
    leave("mailer", "bob@x")
    Peers.garble_last_event("mailer", flaw)
    join("bob@x")
    _ = synced_in_part()

    for side in ["landing", "mailer"] { Peers.mend_records(side) }
    _ = synced()
    expect Peers.list("mailer") == "ann@x:news bob@x:news"
  })
}

test "an unsubscribe after a broken event counts, though the service then forgets both" {
  with_services(() => {
    join("ann@x")
    _ = synced()
    leave("landing", "cy@x")
    Peers.garble_last_event("landing", Flaw { fields: ["address"] })
    Peers.record_in_history_only(
      "landing",
      Entry { address: "ann@x", kind: "unsubscribed" },
      Clock.now(),
    )
    expect synced_in_part() == "landing: remove ann@x\nmailer: remove ann@x\n"

    Peers.forget_events("landing")
    for _ in 0..2 { expect synced() == "" }
  })
}

test "after whichever write an event breaks, the run's later writes only remove" {
  (count, side) = (each(1..=3), each("landing", "mailer"))
  with_services(() => {
    join("ann@x")
    join("bob@x")
    entry = Entry { address: "cy@x", kind: "unsubscribed" }
    cue = Peers.record_after_writes(count, side, entry, Flaw { fields: [each("address", "seq")] })
    expect run_command("sync").exit_code == 3
    expect Peers.writes.size == cue
  })
}

test "whatever fails as an event breaks and is mended, the next run acts on it" {
  set_time_limit(120s)
  is_mended = each(false, true)
  with_services(() => {
    join("ann@x")
    _ = synced()
    move("landing", "ann@x", "anna@y")
    Peers.garble_last_event("landing", Flaw { fields: ["seq"] })
    if is_mended {
      _ = synced_in_part()
      Peers.mend_records("landing")
    }

    _ = simulate(() => run_command("sync"))
    wait(10m)  // A removal that seemed to fail may still be carried out.
    Peers.mend_records("landing")
    _ = synced()
    expect lists() == on_both("anna@y:news")
  })
}
