// Erasures that a sync learns of from a service's history.
import server/scenarios { Peers, run_command, wait }
import /src/main { with_services }
import ./support/acts { erase_by_hand, happen, import_by_hand, join, send_form }
import ./support/ann_and_bob {
  ann_after, ann_before, ann_for_tips, erasure_lines, has_only_bob, is_clean, with_ann_and_bob,
}
import ./support/commands {
  dry_run_of, erased, is_called_erased, lists, on_both, printed, synced, synced_in_part,
}
import ./support/data_folder { Backup, back_up, folder_has, restore }
import ./support/fakes { Entry, Flaw, World }

with scenarios
with Peers = World.new()

// ## Erasures by staff

test "a sync erases someone whom staff have erased on one service" {
  with_ann_and_bob(() => {
    erase_by_hand("mailer", ann_after)
    lines = erasure_lines.filter(line => line != "mailer: remove {ann_after}")
    expect printed(dry_run_of("sync").stdout) == lines and printed(synced()) == lines
    expect is_clean() and has_only_bob() and synced() == ""
  })
}

test "a certainly later signup calls off a service's erasure, even after another person's" {
  with_ann_and_bob(() => {
    erase_by_hand("mailer", ann_after)
    if each(false, true) {
      import_by_hand("cy@x")
      expect erased("cy@x").lines().all(line => line.ends_with(" cy@x"))
    }

    join(ann_after, ["tips"])
    expect synced() == "mailer: add ann@example.org to tips\n"
    expect lists() == on_both(ann_for_tips) and synced() == ""
  })
}

test "a form that's too close to a service's erasure, or isn't confirmed, doesn't call it off" {
  is_confirmed = each(false, true)
  with_ann_and_bob(() => {
    _ = Peers.record("mailer", Entry { address: ann_after, kind: "erased" }, Clock.now())
    wait(if is_confirmed { 4m } else { 1h })
    link = send_form(ann_after, ["tips"])
    if is_confirmed { happen("landing", link) }
    _ = synced()
    expect is_clean() and has_only_bob()
  })
}

test "once a sync has taken up a service's erasure, a new signup is erased with the rest" {
  is_broken = each(false, true)
  with_ann_and_bob(() => {
    erase_by_hand("mailer", ann_after)
    if is_broken {
      Peers.garble_contact("landing", "bob@example.com", Flaw { fields: ["version"] })
    } else {
      Peers.break_action("erasures", 500)
    }

    expect run_command("sync").exit_code == if is_broken { 3 } else { 1 }

    wait(1h)
    join(ann_after, ["tips"])
    Peers.mend_records("landing")
    Peers.accept_all_writes()
    _ = synced()
    expect is_clean() and has_only_bob()
  })
}

test "a later signup that was only broken calls off a service's erasure once it's mended" {
  with_ann_and_bob(() => {
    erase_by_hand("mailer", ann_after)
    join(ann_after, ["tips"])
    Peers.garble_last_event("landing", Flaw { fields: [each("address", "seq")] })
    expect synced_in_part() == "landing: remove ann@example.org\n"

    Peers.mend_records("landing")
    _ = synced()
    expect lists() == on_both(ann_for_tips)
  })
}

test "a service's erasure is carried out once, whatever its date, even at an unreadable address" {
  (was_erased, ahead) = (each(false, true), each(0s, 4m, 24h))
  with_ann_and_bob(() => {
    if was_erased { _ = erased() }
    report = Entry { address: ann_after, kind: "erased", by: "staff" }
    _ = Peers.record("mailer", report, Clock.now() + ahead)
    expect synced().contains("landing: erase ann@example.org\n")
    expect is_clean() and synced() == ""
  })
}

test "a second erasure stays pending until both services accept it, and stays unreadable" {
  is_reported = each(false, true)
  with_ann_and_bob(() => {
    _ = erased()
    Peers.break_action("mailer erasures", 500)
    if is_reported { erase_by_hand("mailer", ann_after) }
    for command in [if is_reported { "sync" } else { "erase ann@example.org" }, "sync"] {
      expect run_command(command).exit_code == 1 and is_clean()
    }

    Peers.accept_all_writes()
    expect printed(synced()) == erasure_lines.filter(line => line.ends_with("erase {ann_after}"))
    expect is_clean() and synced() == ""
  })
}

// ## Erasures that the folder doesn't know of

test "someone who was erased is erased again after the folder is lost or restored" {
  has_backup = each(false, true)
  with_ann_and_bob(() => {
    backup = if has_backup { back_up() } else { Backup {} }
    _ = erased()
    restore(backup)
    planned = dry_run_of("sync").stdout

    // If the services leave her move out, her addresses are two people's, and come in that order.
    expect synced() == planned and printed(planned).sorted() == erasure_lines[2..].sorted()
    expect is_clean() and has_only_bob() and is_called_erased(ann_before) and synced() == ""
  })
}

test "someone who came back after an erasure keeps their mail when the folder is lost" {
  hides_erased = each(false, true)
  with_services(() => {
    if hides_erased { Peers.hide_erased_events() }

    join("ann@x")
    _ = synced()
    _ = erased("ann@x")
    join("ann@x", ["tips"])
    _ = synced()
    restore()
    expect synced() == "" and lists() == on_both("ann@x:tips")
  })
}

test "a backup from before someone's welcome and erasure gets them no second welcome" {
  is_back_first = each(false, true)
  with_services(() => {
    _ = synced()
    backup = back_up()
    join("ann@x")
    _ = synced()
    _ = erased("ann@x")
    restore(backup)
    if not is_back_first { _ = synced() }

    join("ann@x", ["tips"])
    expect synced() == "mailer: add ann@x to tips\n"
  })
}

test "a second erasure is made again after a backup from any time since the first is restored" {
  step = each(0, 1)
  with_ann_and_bob(() => {
    _ = erased()
    var backups: List<Backup> = [back_up()]
    join(ann_after, ["tips"])
    _ = synced()
    backups.push(back_up())
    _ = erased(ann_after)
    restore(backups[step])
    expect printed(synced()) == erasure_lines.filter(line => line.ends_with("erase {ann_after}"))
    expect is_clean() and has_only_bob() and synced() == ""
  })
}

test "the late report of an erasure that the folder knows of changes nothing" {
  (date, is_back) =
    each(("true", false), ("true", true), ("missing", false), ("missing", true), ("late", false))
  with_ann_and_bob(() => {
    Peers.report_no_erasures("mailer")
    erased_at = Clock.now()
    _ = erased()
    if is_back { join(ann_after, ["tips"]) }

    report = Entry { address: ann_after, kind: "erased", by: "consent-sync" }
    _ = Peers.record("mailer", report, if date == "true" { erased_at } else { Clock.now() })
    if date == "missing" { Peers.garble_last_event("mailer", Flaw { fields: ["at"] }) }
    expect synced() == if is_back { "mailer: add ann@example.org to tips\n" } else { "" }
    expect synced() == ""
  })
}

test "after whichever write another folder erases someone, the run gives them nothing more" {
  count = each(1..=3)
  with_services(() => {
    join("ann@x")
    join("bob@x")
    report = Entry { address: "bob@x", kind: "erased", by: "consent-sync" }
    cue = Peers.record_after_writes(count, "landing", report)
    _ = synced()
    expect not Peers.writes[cue..].has("mailer subscriptions bob@x") and Peers.welcomed == ["ann@x"]
    expect not folder_has("bob@x")
  })
}

test "someone who was erased gets no second welcome after the data folder is lost" {
  with_ann_and_bob(() => {
    _ = erased()
    join(ann_after, ["tips"])

    // If her move is no longer shown, no signup calls off the erasure of her old address.
    again = erasure_lines.filter(line => Peers.hides_erased() and line.ends_with(ann_before))
    lines = printed(run_command("DATA=lost sync").stdout)
    expect lines[0] == "mailer: add ann@example.org to tips" and lines[1..] == again
  })
}
