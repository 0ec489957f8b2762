// What one run saves for the next.
import server/scenarios {
  Behavior, Peers, read_file, run_command, set_peer_behavior, wait, write_file,
}
import /src/main { with_services }
import ./support/acts { happen, import_by_hand, join, leave, move }
import ./support/commands { synced }
import ./support/fakes { Entry, World }

with scenarios
with Peers = World.new()

test "an unsubscribe counts after the service has forgotten it" {
  with_services(() => {
    join("ann@x")
    leave("mailer", "ann@x")
    _ = synced()
    Peers.forget_events("mailer")
    import_by_hand("ann@x")
    expect synced() == "mailer: remove ann@x\n"
  })
}

test "a later run saves its new events too" {
  with_services(() => {
    join("ann@x")
    _ = synced()
    move("mailer", "ann@x", "anna@y")
    _ = synced()
    leave("mailer", "anna@y")
    _ = synced()
    for side in ["landing", "mailer"] { Peers.forget_events(side) }
    join("bob@x")
    import_by_hand("ann@x")
    expect synced() == "mailer: remove ann@x\nmailer: add bob@x to news\nmailer: welcome bob@x\n"

    join("anna@y")
    expect synced() == "mailer: add anna@y to news\n"
  })
}

// The event comes after a run's first write, and the run fails after its second.
fn sync_cut_short_after(side: Str, entry: Entry) {
  join("bob@x")
  join("cy@x")
  _ = Peers.record_after_writes(1, side, entry)
  Peers.go_down_after_writes(2)
  expect run_command("sync").exit_code == 3
  Peers.come_back()
  wait(10m)
}

test "an unsubscribe that's read during a run counts, though the run fails and it's forgotten" {
  with_services(() => {
    join("ann@x")
    _ = synced()
    sync_cut_short_after("mailer", Entry { address: "ann@x", kind: "unsubscribed" })
    Peers.forget_events("mailer")
    import_by_hand("ann@x")
    _ = run_command("sync")
    expect not Peers.list("mailer").contains("ann@x")
  })
}

test "whatever is read between two writes is remembered, though the run fails" {
  side = each("landing", "mailer")
  (kind, by) = each(
    ("unsubscribed", "person"),
    ("unsubscribed", "staff"),
    ("topic_off", "person"),
    ("address_changed", "person"),
    ("bounced", "consent-sync"),
    ("complained", "mailer"),
  )
  with_services(() => {
    join("ann@x")
    _ = synced()
    entry = Entry { address: "ann@x", kind, by, topic: "news", new_address: "anna@y" }
    sync_cut_short_after(side, entry)
    verdict = run_command("why ann@x").stdout.lines()[0]
    expect verdict.starts_with("Don't mail")

    Peers.forget_events_of(side, "ann@x")
    happen(side, Entry { address: "di@x", kind: "bounced" })
    expect run_command("why ann@x").stdout.lines()[0] == verdict
  })
}

test "a history from before gaps and dropped topics were saved means what it did" {
  with_services(() => {
    join("ann@x")
    join("bob@x")
    unshown = `"unshown":[{"side":"landing","seq":0,"address":"ann@x"}]`
    reading = `{"at":"2027-03-01T09:15:00Z","landing":[],"mailer":[],` + unshown + "}"
    write_file("data/history.json", `{"founders":[],"readings":[` + reading + "]}")
    import_by_hand("bob@x")
    expect synced() == "landing: remove ann@x\nmailer: welcome bob@x\n"
  })
}

test "a damaged history stops the run, and is left as it is" {
  with_services(() => {
    import_by_hand("ann@x")
    write_file("data/history.json", `{"readings":[`)
    run = run_command("sync")
    expect run.exit_code == 3 and run.stderr.contains("history.json is damaged")
    expect Peers.list("mailer") == "ann@x:news"
    expect read_file("data/history.json") == `{"readings":[`
  })
}

test "a history that has gone backward stops the run" {
  with_services(() => {
    join("ann@x")
    _ = synced()
    set_peer_behavior("landing", Behavior { path: "/events", body: `{"last_seq":0,"events":[]}` })
    run = run_command("sync")
    expect run.exit_code == 3 and run.stderr.contains("ends at event 0, and not at 2")
  })
}
