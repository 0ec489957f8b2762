// What a sync adds to sync.log, and what an erasure takes out.
import time
import server/scenarios {
  Behavior, PeerResponse, Peers, main_host, read_file, remove_file, run_command, set_peer_behavior,
  wait, write_file,
}
import /src/main { with_services }
import ./support/acts { erase_by_hand, happen, import_by_hand, join, leave }
import ./support/ann_and_bob {
  ann_after, ann_before, ann_for_tips, bob_alone, erasure_lines, has_only_bob, is_clean,
  with_ann_and_bob,
}
import ./support/commands { dry_run_of, erased, lists, on_both, printed, synced, synced_in_part }
import ./support/data_folder { folder_has, log_path, logged, with_log_denied, without_times }
import ./support/fakes { Entry, Flaw, World }

with scenarios
with Peers = World.new()

// ## Adding to the log

// Runs a sync, and returns the lines that it added to the log, whose times have to lie within it.
fn logged_by_sync(exit_code: Int = 0) -> List<Text> {
  (earlier, began) = (read_file(log_path) else "", Clock.now())
  expect run_command("sync").exit_code == exit_code

  log = read_file(log_path) else ""
  expect log.starts_with(earlier)
  added = log[earlier.size..]
  for line in added.lines() {
    expect line[19..21] == "Z "
    expect time.parse(line[..20]) is some(at) and began - 1s < at <= Clock.now()
  }

  wait(1h)
  without_times(added)
}

const anns_arrival: List<Text> = [
  "mailer: add ann@example.com to news, offers",
  "mailer: welcome ann@example.com",
]

const bobs_arrival: List<Text> = [
  "mailer: add bob@example.com to news",
  "mailer: welcome bob@example.com",
]

fn with_ann_logged(scene: fn()) {
  with_services(() => {
    join("ann@example.com", ["news", "offers"])
    expect dry_run_of("sync").exit_code == 0 and read_file(log_path) is none
    expect logged_by_sync() == anns_arrival
    scene()
  })
}

test "a sync logs what it prints, and an idle one, why and dry runs leave the log as it was" {
  with_ann_logged(() => {
    log = read_file(log_path)
    expect logged_by_sync().is_empty()
    join("bob@example.com")
    for command in ["why ann@example.com", "sync --dry-run", "erase ann@example.com --dry-run"] {
      expect run_command(command).exit_code == 0 and read_file(log_path) == log
    }
  })
}

test "neither an idle sync nor erase makes a log" {
  with_services(() => {
    _ = synced()
    join("ann@x")
    Peers.break_action("mailer erasures", 500)
    expect run_command("erase ann@x").stdout == "landing: remove ann@x\nlanding: erase ann@x\n"
    Peers.accept_all_writes()
    _ = erased("ann@x")
    expect read_file(log_path) is none
  })
}

test "each sync carries on at the log's end" {
  with_ann_logged(() => {
    happen("mailer", Entry { address: "ann@example.com", kind: "topic_off", topic: "offers" })
    expect logged_by_sync() == ["landing: remove ann@example.com from offers"]
    leave("landing", "ann@example.com")
    expect logged_by_sync() == ["mailer: remove ann@example.com"]
  })
}

test "a welcome in doubt has a line in the log alone, and a refused one has none" {
  is_in_doubt = each(false, true)
  with_services(() => {
    join("ann@example.com")
    response: PeerResponse = if is_in_doubt { :drop } else { :status(429) }
    set_peer_behavior("mailer", Behavior { path: "/welcomes", response })
    run = run_command("sync")
    expect (run.exit_code, run.stdout) == (1, "mailer: add ann@example.com to news\n")

    set_peer_behavior("mailer", Behavior { path: "/welcomes" })
    if is_in_doubt {
      expect logged() == printed(run.stdout + "mailer: welcome ann@example.com (in doubt)")
      expect logged_by_sync().is_empty()
    } else {
      expect logged() == printed(run.stdout)
      expect logged_by_sync() == ["mailer: welcome ann@example.com"]
    }
  })
}

test "any other write that's refused, or whose reply is lost, has no line" {
  response = each(PeerResponse.drop, PeerResponse.status(409), PeerResponse.status(500))
  with_services(() => {
    join("ann@x")
    import_by_hand("bob@x")
    erase_by_hand("mailer", "cy@x")
    for path in ["/subscriptions", "/removals", "/erasures"] {
      set_peer_behavior("mailer", Behavior { path, response })
    }

    expect logged_by_sync(exit_code: 1) == ["landing: erase cy@x"]
  })
}

test "while a record is broken, the log gains just the removals" {
  with_ann_logged(() => {
    leave("mailer", "ann@example.com")
    join("bob@example.com")
    happen("landing", Entry { address: "cy@x", kind: "signed_up" })
    Peers.garble_last_event("landing", Flaw { fields: ["address"] })
    expect logged_by_sync(exit_code: 3) == ["landing: remove ann@example.com"]
  })
}

test "a run that loses its services keeps the lines for what it did" {
  with_ann_logged(() => {
    join("bob@example.com")
    Peers.go_down_after_writes(1)
    expect logged_by_sync(exit_code: 3) == bobs_arrival[..1]
  })
}

test "a deleted log is begun again, and nobody is welcomed twice" {
  with_ann_logged(() => {
    remove_file(log_path)
    join("bob@example.com")
    expect logged_by_sync() == bobs_arrival
    expect Peers.welcomed == ["ann@example.com", "bob@example.com"]
  })
}

test "a sync that can't write the log complains once, carries on, and exits with 1" {
  with_ann_logged(() => {
    remove_file(log_path)
    main_host().edit_disk((edit disk) => { disk.folders[log_path] = true })
    leave("mailer", "ann@example.com")
    join("bob@example.com")
    run = run_command("sync")
    lines = printed(run.stdout)
    expect lines[0] == "landing: remove ann@example.com" and lines[1..] == bobs_arrival
    expect run.exit_code == 1 and run.stderr.lines().size == 1 and run.stderr.contains("sync.log")
    expect lists() == on_both(bob_alone) and synced() == ""

    leave("mailer", "bob@example.com")
    Peers.garble_contact("mailer", "ann@example.com", Flaw { fields: ["version"] })
    expect synced_in_part() == "landing: remove bob@example.com\n"
  })
}

// Ann drops a topic, and Bob joins.
fn with_three_writes_due(scene: fn()) {
  with_ann_logged(() => {
    happen("mailer", Entry { address: "ann@example.com", kind: "topic_off", topic: "offers" })
    join("bob@example.com")
    scene()
  })
}

// Returns a line for each write that the services show to have been made in that scene.
fn writes_made() -> List<Text> {
  var lines = copy anns_arrival
  if not Peers.list("landing").contains("offers") {
    lines.push("landing: remove ann@example.com from offers")
  }

  if Peers.list("mailer").contains("bob@example.com") { lines.push(bobs_arrival[0]) }
  if Peers.welcomed.has("bob@example.com") { lines.push(bobs_arrival[1]) }
  lines
}

test "a sync that's killed loses at most its last line" {
  with_three_writes_due(() => {
    _ = simulate(only: [:crash], () => run_command("sync"))
    wait(10m)
    made = writes_made()
    expect logged() == made or logged() == made[..made.size - 1]
  })
}

test "whatever fails, the log keeps its old lines, and says nothing that wasn't done" {
  set_time_limit(120s)
  with_three_writes_due(() => {
    run = simulate(() => run_command("sync"))
    wait(10m)
    if run.exit_code == 0 { expect logged() == anns_arrival + printed(run.stdout) }

    import_by_hand("cy@x")
    next = printed(synced())
    (lines, made) = (logged(), writes_made())
    expect lines[..2] == anns_arrival and lines.last_items(next.size) == next
    expect Set.of(lines).size == lines.size
    for line in lines[..lines.size - next.size] {
      expect made.has(line) or line == "mailer: welcome bob@example.com (in doubt)"
    }
  })
}

// ## Erasing from the log

const line_about_bob = "2027-02-01T09:00:00Z mailer: welcome bob@example.com\n"

fn write_old_log() {
  write_file(
    log_path,
    "2027-02-01T08:00:00Z mailer: add {ann_before} to news, offers\n"
      + line_about_bob
      + "2027-02-01T10:00:00Z landing: remove Ann@Example.org\n",
  )
}

test "an erasure takes just that person's lines out of the log, and does again after a restore" {
  with_ann_and_bob(() => {
    for _ in 0..2 {
      write_old_log()
      _ = erased()
      expect read_file(log_path) == line_about_bob and is_clean()
    }
  })
}

test "a pending erasure's lines are logged, and none is left or added once it's finished" {
  with_ann_and_bob(() => {
    erase_by_hand("mailer", ann_after)
    Peers.break_action("mailer erasures", 500)
    expect logged_by_sync(exit_code: 1) == erasure_lines.filter(line => line.starts_with("landing"))

    Peers.accept_all_writes()
    _ = synced()
    expect logged() == bobs_arrival

    import_by_hand(ann_after)
    expect synced() == "mailer: remove ann@example.org\n" and logged() == bobs_arrival
  })
}

test "someone who comes back is logged again, and keeps those lines when another is erased" {
  with_ann_and_bob(() => {
    _ = erased()
    join(ann_after, ["tips"])
    _ = synced()
    _ = erased("bob@example.com")
    expect logged() == ["mailer: add ann@example.org to tips"]
  })
}

test "an address leaves the log once a mended event links it to an erased one" {
  with_ann_and_bob(() => {
    _ = erased()
    import_by_hand(ann_after)
    change = Entry { address: ann_after, kind: "address_changed", new_address: "ann@example.net" }
    happen("mailer", Entry { ..change, by: "staff" })
    Peers.garble_last_event("mailer", Flaw { fields: ["address"] })
    expect logged_by_sync(exit_code: 3) == ["mailer: remove ann@example.net"]

    Peers.mend_records("mailer")
    expect synced() == "" and is_clean() and logged() == bobs_arrival
  })
}

test "a log that can't be cleaned is reported by each run, until a sync has cleaned it" {
  (command, is_deleted) = (each("sync", "erase ann@example.com"), each(false, true))
  with_ann_and_bob(() => {
    write_old_log()
    erase_by_hand("mailer", ann_after)
    with_log_denied(
      () => for run in [run_command(command), run_command("sync")] {
        expect run.exit_code == 1 and not run.stdout.contains("data: erase")
        expect run.stderr.count("sync.log") == 1 and has_only_bob()
      }
    )

    if is_deleted { remove_file(log_path) }
    expect synced() == "" and is_clean()
    expect is_deleted or read_file(log_path) == line_about_bob
    with_log_denied(() => { expect synced() == "" })
  })
}

test "a log that can't be cleaned doesn't keep someone who was erased from coming back" {
  with_ann_and_bob(() => {
    write_old_log()
    with_log_denied(() => {
      expect run_command("erase {ann_before}").exit_code == 1
      wait(1h)
      join(ann_after, ["tips"])
      expect run_command("sync").stdout == "mailer: add ann@example.org to tips\n"
    })

    expect synced() == ""
      and lists() == on_both(ann_for_tips)
      and read_file(log_path) == line_about_bob
  })
}

test "whatever fails as the log is cleaned, others' lines stay, and no copy outlasts their erasure" {
  set_time_limit(120s)
  with_services(() => {
    join(ann_before)
    join("bob@example.com")
    _ = synced()
    _ = simulate(() => run_command("erase {ann_before}"))
    wait(10m)
    expect logged().filter(line => not line.contains(ann_before)) == bobs_arrival

    remove_file(log_path)
    _ = erased("bob@example.com")
    expect not folder_has("bob@example.com")
  })
}
