// What happens while a sync is running.
// The fakes themselves fail a test if anyone is welcomed twice, or resubscribed with no new signup.
import tasks
import server/scenarios { CommandResult, Peers, run_command, set_peer }
import /src/main { with_services }
import ./support/acts { happen, import_by_hand, join, leave, move }
import ./support/commands { lists, on_both, synced }
import ./support/data_folder { logged }
import ./support/fakes { Entry, World }

with scenarios
with Peers = World.new()

// ## People who act during a run

// Runs a sync against a slow mailer, and records this event after a delay.
fn sync_during(side: Str, entry: Entry, delay: Duration) -> CommandResult {
  set_peer("mailer", :slow(1s))
  (run, _) = tasks.all(
    () => run_command("sync"),
    () => {
      _ = tasks.sleep(delay)
      Peers.record(side, entry, Clock.now())
    },
  )
  set_peer("mailer", :ok, optional: true)
  run
}

test "an unsubscribe on the mailer is never overwritten, whenever in a run it comes" {
  delay = 500ms * each(0..16)
  with_services(() => {
    join("ann@x")
    _ = synced()
    happen("landing", Entry { address: "ann@x", kind: "topic_on", topic: "offers" })
    expect sync_during("mailer", Entry { address: "ann@x", kind: "unsubscribed" }, delay).exit_code
      == 0
    expect Peers.list("mailer") == ""
  })
}

test "a long run notices an unsubscribe on the other service" {
  with_services(() => {
    for number in 0..25 { join("p{number}@x") }
    run = sync_during("landing", Entry { address: "p24@x", kind: "unsubscribed" }, 10s)
    expect run.exit_code == 0 and run.stdout.contains("p23@x") and not run.stdout.contains("p24@x")
  })
}

test "someone who unsubscribes while another is being welcomed isn't welcomed next" {
  with_services(() => {
    join("ann@x")
    join("bob@x")
    _ = Peers.record_after_writes(3, "landing", Entry { address: "bob@x", kind: "unsubscribed" })
    _ = synced()
    expect Peers.welcomed == ["ann@x"]
  })
}

test "after whichever write someone says no, the run's later writes give them nothing" {
  (count, side) = (each(1..=6), each("landing", "mailer"))
  (address, kind, by) = each(
    ("bobby@y", "unsubscribed", "person"),
    ("bob@x", "unsubscribed", "staff"),
    ("bob@x", "topic_off", "person"),
    ("bobby@y", "bounced", "consent-sync"),
  )
  with_services(() => {
    _ = synced()
    join("ann@x")
    join("bob@x")
    move("mailer", "bob@x", "bobby@y")
    cue = Peers.record_after_writes(count, side, Entry { address, kind, by, topic: "news" })
    _ = synced()
    expect Peers.writes[cue..].all(write => write.contains("removals") or not write.contains("bob"))
  })
}

// With a slow mailer, this is after the landing page's history is read, and before any write.
const just_after_planning = 1500ms

test "nothing is added for someone who leaves, at any address, just after the round is planned" {
  entry = each(
    Entry { address: "ann@x", kind: "unsubscribed" },
    Entry { address: "anna@y", kind: "unsubscribed" },
    Entry { address: "annie@z", kind: "address_changed", new_address: "ann@x" },
  )
  with_services(() => {
    join("ann@x")
    move("landing", "ann@x", "anna@y")
    leave("landing", "annie@z")
    run = sync_during("landing", entry, just_after_planning)
    expect run.exit_code == 0 and not run.stdout.contains("add")
    expect lists() == on_both("")
  })
}

test "someone who leaves after their welcome was refused is still removed" {
  with_services(() => {
    join("ann@x")
    Peers.break_action("welcomes", 422)
    _ = Peers.record_after_writes(2, "landing", Entry { address: "ann@x", kind: "unsubscribed" })
    _ = run_command("sync")
    expect Peers.list("mailer") == ""
  })
}

test "someone who leaves during the fifth round of additions is still removed" {
  with_services(() => {
    join("ann@x")
    _ = synced()
    join("bob@x")
    Peers.break_action("subscriptions", 409)
    _ = Peers.record_after_writes(5, "landing", Entry { address: "ann@x", kind: "unsubscribed" })
    _ = run_command("sync")
    expect Peers.list("mailer") == ""
  })
}

// ## Failures, and two runs at once

test "whatever fails, nobody is welcomed twice, and the next run finishes the job" {
  with_services(() => {
    join("ann@x")
    _ = simulate(() => run_command("sync"))
    move("landing", "ann@x", "anna@y")
    _ = synced()
    expect lists() == on_both("anna@y:news")
  })
}

test "whatever fails, a write that's cut short never resubscribes someone who then leaves" {
  with_services(() => {
    join("ann@x")
    join("bob@x")
    _ = synced()
    leave("landing", "bob@x")
    happen("landing", Entry { address: "ann@x", kind: "topic_on", topic: "offers" })
    simulate(() => {
      _ = run_command("sync")
      leave("mailer", "ann@x")
    })

    _ = synced()
    expect lists() == on_both("")
  })
}

test "of two syncs at once, one does the work" {
  with_services(() => {
    join("ann@x")
    set_peer("mailer", :slow(1s))
    runs = simulate(only: [], () => tasks.map_index(2, _ => run_command("sync")))
    expect runs.map(run => run.exit_code).sorted() == [0, 3]
    expect runs.any(run => run.stderr == "consent-sync: another sync is running\n")
    expect Peers.welcomed == ["ann@x"]
    expect logged() == ["mailer: add ann@x to news", "mailer: welcome ann@x"]
  })
}

test "whichever grants fail, and after whichever write someone says no, the run acts on it" {
  set_time_limit(120s)
  (action, status) = (each("subscriptions", "welcomes"), each(409, 422, 500))
  (count, side) = (each(1..=10), each("landing", "mailer"))
  (kind, left) = each(("unsubscribed", "ann@x"), ("topic_off", "ann@x:news"))
  with_services(() => {
    _ = synced()
    join("ann@x", ["news", "offers"])
    import_by_hand("ann@x")
    join("bob@x")
    Peers.break_action(action, status)
    cue = Peers.record_after_writes(count, side, Entry { address: "ann@x", kind, topic: "news" })
    _ = run_command("sync")
    if Peers.writes.size < cue { return }

    expect not Peers.list("landing").contains(left) and not Peers.list("mailer").contains(left)
  })
}

test "removals go on at one service after the other has gone down" {
  with_services(() => {
    for address in ["ann@x", "bob@x"] {
      join(address)
      leave("mailer", address)
    }

    import_by_hand("cy@x")
    join("di@x")
    set_peer("mailer", :slow(1s))
    (run, _) = tasks.all(
      () => run_command("sync"),
      () => {
        _ = tasks.sleep(1500ms)
        set_peer("landing", :down)
      },
    )
    expect (run.exit_code, run.stdout) == (3, "mailer: remove cy@x\n")
  })
}
