// These tests run the real main against two fake services. Each begins on 2027-03-01 at 09:00 UTC.
import random { Rng }
import tasks
import time
import server/scenarios {
  Behavior, CommandResult, PeerResponse, Peers, main_host, peer_address, read_file, remove_file,
  run_command, set_peer, set_peer_behavior, wait, write_file,
}
import ./event { Side }
import ./stories { pick }
import ./end_to_end/support/acts {
  erase_by_hand, happen, happen_ahead, happen_unseen, import_by_hand, join, join_now, leave, move,
  send_form,
}
import ./end_to_end/support/ann_and_bob {
  ann_after, ann_before, ann_for_tips, bob_alone, erasure_lines, has_only_bob, is_clean,
  with_ann_and_bob,
}
import ./end_to_end/support/commands {
  dry_run_of, erased, is_called_erased, lists, on_both, printed, synced, synced_in_part,
}
import ./end_to_end/support/data_folder {
  Backup, back_up, folder_has, log_path, logged, restore, with_log_denied, without_times,
}
import ./end_to_end/support/fakes { Entry, Flaw, Listing, World }
import ./end_to_end/support/members { Member, Topic, expect_lists_and_welcomes, list_of }

with scenarios
with Peers = World.new()

pub fn with_services(scene: fn()) {
  variables: [Str] = [
    "LANDING_URL={peer_address("landing")}",
    "LANDING_TOKEN=landing-token",
    "MAILER_URL={peer_address("mailer")}",
    "MAILER_TOKEN=mailer-token",
  ]
  scenarios.run(main, autostart: false, settings: variables, scene)
}

test "a missing setting or a wrong command line exits with 2" {
  scenarios.run(main, autostart: false, () => {
    run = run_command("why ann@x")
    expect run.exit_code == 2 and run.stderr.contains("LANDING_URL")
    expect run_command("why").exit_code == 2
  })
}

// ## Dry runs

test "a dry run prints what a sync then writes, and changes nothing" {
  with_services(() => {
    join("ann@x")
    join("bob@x", ["news", "offers"])
    import_by_hand("bob@x")
    import_by_hand("cy@x")
    planned = run_command("sync --dry-run")
    expect planned.exit_code == 0
    expect planned.stdout.lines() == [
      "mailer: remove cy@x",
      "mailer: add ann@x to news",
      "mailer: add bob@x to news, offers",
      "mailer: welcome ann@x",
    ]
    expect Peers.list("mailer") == "bob@x:news cy@x:news" and read_file("data/history.json") is none
    expect synced() == planned.stdout
  })
}

// ## Erasing

test "erase takes a person off both services and out of the folder, and leaves others as they were" {
  with_ann_and_bob(() => {
    evidence = run_command("why bob@example.com")
    planned = dry_run_of("erase ANN@example.com")
    expect planned.exit_code == 0 and printed(planned.stdout) == erasure_lines
    expect printed(erased("ANN@example.com")) == erasure_lines
    expect is_clean() and not folder_has("offers") and has_only_bob()

    writes = Peers.writes.size
    expect synced() == "" and is_clean() and Peers.writes.size == writes
    expect is_called_erased(ann_before) and is_called_erased(ann_after)
    expect run_command("why bob@example.com") == evidence
  })
}

test "erasing an address that's unknown or blank changes nothing" {
  with_ann_and_bob(() => {
    import_by_hand(" ")
    (saved, writes) = (read_file("data/history.json"), Peers.writes.size)
    run = run_command(each("erase nobody@example.com", "erase ' '", "erase nobody@x --dry-run"))
    expect (run.exit_code, run.stdout) == (1, "") and run.stderr.contains("nothing was erased")
    expect read_file("data/history.json") == saved and Peers.writes.size == writes
  })
}

test "other people's events don't keep an erased address, and still count as they did" {
  with_ann_and_bob(() => {
    form = Entry {
      address: "cy@x",
      kind: "signed_up",
      topics: ["news"],
      name: "via Ann@Example.com",
    }

    signup_seq = Peers.record("landing", form, Clock.now())
    happen("landing", Entry { ..form, kind: "confirmed", signup_seq, name: "Cy Dee" })
    _ = synced()
    evidence = run_command("why cy@x")
    _ = erased()
    expect is_clean() and folder_has("Cy Dee") and run_command("why cy@x") == evidence

    happen("mailer", Entry { address: "cy@x", kind: "unsubscribed", by: ann_after })
    expect synced() == "landing: remove cy@x\n" and is_clean()
  })
}

// Bob joins with this text as a note, or staff change his topics under that name.
fn have_bob_mention(text: Text, is_author: Bool) {
  form = Entry { address: "bob@example.com", kind: "signed_up", topics: ["news", "tips"] }
  signup_seq =
    Peers.record("landing", Entry { ..form, name: if is_author { "" } else { text } }, Clock.now())
  happen("landing", Entry { ..form, kind: "confirmed", signup_seq })
  if is_author {
    happen("landing", Entry { ..form, kind: "topic_off", topic: "tips", by: text })
  }

  _ = synced()
}

test "an erased address doesn't stay in somebody else's event, whatever is written around it" {
  set_time_limit(120s)
  (address, text) = each(
    (ann_before, "ann@example.com's friend"),
    (ann_before, "“ann@example.com”"),
    (ann_before, "ann@example.com—a friend"),
    (ann_before, "紹介者：ann@example.com"),
    (ann_before, "from%20ann@example.com"),
    (ann_before, "https://x.test/?next=%2Fjoin%3Fref%3Dann%40example.com"),
    (ann_before, "ref%253Dann%2540example.com"),
    ("r&d@example.com", "by r&d@example.com"),
  )
  (is_author, is_later) = (each(false, true), each(false, true))
  with_services(() => {
    join(address)
    if not is_later { have_bob_mention(text, is_author) }

    evidence = run_command("why bob@example.com")
    _ = erased("'{address}'")
    expect run_command("why bob@example.com") == evidence

    if is_later { have_bob_mention(text, is_author) }
    expect not folder_has(address) and not folder_has(text) and synced() == ""
  })
}

test "someone whom only an older build's file knows is erased from it" {
  name = each("ann@x", "bob@x")
  with_services(() => {
    unshown = `"unshown":[{"side":"landing","seq":0,"address":" Ann@X"}]`
    reading = `{"at":"2027-03-01T08:00:00Z","landing":[],"mailer":[],` + unshown + "}"
    write_file("data/history.json", `{"founders":["bob@x"],"readings":[` + reading + "]}")
    expect erased(name) == "landing: erase {name}\nmailer: erase {name}\ndata: erase {name}\n"
    expect not folder_has(name)
  })
}

test "while a record is broken, erase records a request only for an address that it can find" {
  (field, is_found) = each(("version", true), ("address", false))
  with_services(() => {
    happen_ahead("mailer", Entry { address: "ann@x", kind: "confirmed", by: "staff" })
    Peers.garble_contact("mailer", "ann@x", Flaw { fields: [field] })
    run = run_command("erase ann@x")
    expect run.exit_code == 3 and run.stderr.contains("Ask again") != is_found

    Peers.mend_records("mailer")
    expect synced().contains("data: erase ann@x") == is_found
  })
}

test "erasing someone again is fine" {
  with_ann_and_bob(() => {
    _ = erased()
    expect printed(erased(ann_after))
      == erasure_lines.filter(line => line.contains("erase ann@example.org"))
    expect is_clean() and synced() == ""
  })
}

test "an erasure that a service refuses is pending, and a later sync finishes it" {
  with_ann_and_bob(() => {
    Peers.break_action("mailer erasures", 500)
    run = run_command("erase {ann_before}")
    expect run.exit_code == 1 and printed(run.stdout) == erasure_lines[..4]

    wait(1h)
    join(ann_after)
    expect is_called_erased(ann_before) and is_called_erased(ann_after)

    join("cy@example.com")
    pending = run_command("sync")
    expect pending.exit_code == 1
      and pending.stdout.lines() == [
        "landing: remove ann@example.org",
        "mailer: add cy@example.com to news",
        "mailer: welcome cy@example.com",
        "landing: erase ann@example.com",
        "landing: erase ann@example.org",
      ]

    Peers.accept_all_writes()
    expect printed(dry_run_of("sync").stdout) == erasure_lines[2..]
    expect printed(synced()) == erasure_lines[2..]
    expect is_clean()
      and Peers.contacts(each("landing", "mailer")) == "bob@example.com cy@example.com"
  })
}

test "while a record is broken an erasure only removes, and then follows the link that it held" {
  with_ann_and_bob(() => {
    change = Entry { address: ann_after, kind: "address_changed", new_address: "ann@example.net" }
    Peers.record_in_history_only("landing", change, Clock.now())
    Peers.garble_last_event("landing", Flaw { fields: ["address"] })
    for run in [dry_run_of("erase {ann_before}"), run_command("erase {ann_before}")] {
      expect run.exit_code == 3 and printed(run.stdout) == erasure_lines[..2]
    }

    expect dry_run_of("sync").stdout == ""
    expect synced_in_part() == "" and not Peers.writes.any(write => write.contains("erasures"))
    expect is_called_erased(ann_before)

    Peers.mend_records("landing")
    expect printed(synced()) == ["landing", "mailer", "data"].flat_map(
      place => ["com", "org", "net"].map(ending => "{place}: erase ann@example.{ending}")
    )
    expect is_clean() and has_only_bob()
  })
}

test "no erasure is sent until the person is off both lists, and that holds up nobody else" {
  with_ann_and_bob(() => {
    Peers.break_address(ann_after, 422)
    run = run_command("erase {ann_before}")
    expect (run.exit_code, run.stdout) == (1, "")

    happen("mailer", Entry { address: "bob@example.com", kind: "erased", by: "staff" })
    expect run_command("sync").exit_code == 1 and not folder_has("bob@example.com")
    expect not Peers.writes.any(write => write.contains("erasures ann"))
  })
}

test "erase writes nothing for anybody else, and uses each service's own spellings" {
  with_ann_and_bob(() => {
    import_by_hand("ann@example.org ")
    leave("landing", "bob@example.com")
    join("cy@x")
    earlier = Peers.writes.size
    _ = erased()
    expect Peers.writes[earlier..].all(write => write.lower_ascii().contains(" ann@example."))
    expect Peers.writes.has("landing erasures Ann@Example.com")
    expect Peers.contacts("mailer") == "bob@example.com"
  })
}

test "erase changes nothing if a service is down at the start, and is pending if one goes down" {
  count = each(0..=6)
  with_ann_and_bob(() => {
    saved = read_file("data/history.json")
    Peers.go_down_after_writes(count)
    expect run_command("erase {ann_before}").exit_code == if count == 0 { 3 } else { 1 }
    expect (read_file("data/history.json") == saved) == (count == 0)

    Peers.come_back()
    _ = synced()
    expect is_clean() == (count > 0) and has_only_bob() == (count > 0)
  })
}

test "after whichever write someone is put back or moves, that's erased too" {
  (count, side) = (each(1..=6), each("landing", "mailer"))
  entry = each(
    Entry { address: ann_after, kind: "confirmed", signup_seq: 1, topics: ["news"] },
    Entry { address: ann_after, kind: "address_changed", new_address: "ann@example.net" },
  )
  with_services(() => {
    join(ann_before)
    _ = synced()
    move("landing", ann_before, ann_after)
    _ = synced()
    _ = Peers.record_after_writes(count, side, entry)
    _ = erased()
    expect is_clean() and Peers.contacts("landing") == "" and Peers.contacts("mailer") == ""
  })
}

test "whatever fails once erase has written anything, the next sync finishes it" {
  set_time_limit(120s)
  with_ann_and_bob(() => {
    (saved, writes) = (read_file("data/history.json"), Peers.writes.size)
    _ = simulate(() => run_command("erase {ann_before}"))
    wait(10m)  // A write that seemed to fail may still be carried out.
    has_begun = read_file("data/history.json") != saved or Peers.writes.size > writes
    _ = synced()
    expect is_clean() == has_begun and has_only_bob() == has_begun
  })
}

test "neither an erasure nor a sync starts while the other is running" {
  (first, second) = each(("sync", "erase ann@example.com"), ("erase ann@example.com", "sync"))
  with_ann_and_bob(() => {
    set_peer("mailer", :slow(1s))
    (earlier, later) = tasks.all(
      () => run_command(first),
      () => {
        _ = tasks.sleep(500ms)
        run_command(second)
      },
    )
    expect (earlier.exit_code, later.exit_code, later.stdout) == (0, 3, "")
    expect is_clean() == (second == "sync")
  })
}

// ## Coming back

test "neither an old link nor an import brings back someone who was erased, or makes them readable" {
  with_ann_and_bob(() => {
    _ = erased()
    link = Entry {
      address: "Ann@Example.com",
      kind: "confirmed",
      signup_seq: 1,
      topics: ["offers"],
    }

    happen("landing", Entry { ..link, name: "Ann Lee" })
    import_by_hand(ann_after, ["offers"])
    expect synced() == "landing: remove Ann@Example.com\nmailer: remove ann@example.org\n"
    expect is_clean() and not folder_has("offers") and is_called_erased(ann_before)
    expect synced() == ""
  })
}

test "a fresh signup brings back just that address and its topics, with no second welcome" {
  with_ann_and_bob(() => {
    _ = erased()
    join(ann_after, ["tips"])
    expect synced() == "mailer: add ann@example.org to tips\n"
    expect run_command("why {ann_after}").stdout == """
      Mail ann@example.org about tips.
        2027-03-01T10:10:00.000Z landing #9: ann@example.org signed up for [tips]
        2027-03-01T10:10:00.000Z landing #10: ann@example.org confirmed signup #9

      """
    expect not folder_has(ann_before) and not folder_has("Ann Lee") and is_called_erased(ann_before)
    expect synced() == ""
  })
}

test "a form that's sent within five minutes of the erasure doesn't count, on either service" {
  side = each("landing", "mailer")
  with_ann_and_bob(() => {
    expect run_command("erase {ann_before}").exit_code == 0
    wait(2m)
    form = Entry { address: ann_after, kind: "signed_up", topics: ["tips"] }
    signup_seq = Peers.record(side, form, Clock.now())
    wait(1h)
    happen(side, Entry { ..form, kind: "confirmed", signup_seq })
    expect synced() == "{side}: remove ann@example.org\n"
    expect is_clean() and not folder_has("tips")
  })
}

test "a no at an address that's still unreadable counts as usual" {
  (kind, topic, is_mailed) = each(
    ("unsubscribed", "", false),
    ("complained", "", false),
    ("topic_off", "tips", false),
    ("topic_off", "news", true),
    ("bounced", "", true),
  )
  with_ann_and_bob(() => {
    _ = erased()
    join(ann_after, ["tips"])
    _ = synced()
    happen("mailer", Entry { address: ann_before, kind, topic })
    for _ in 0..2 {
      _ = synced()
      expect lists() == on_both(if is_mailed { ann_for_tips } else { bob_alone })
    }

    expect not folder_has(ann_before)
  })
}

test "an unsubscribe at an unreadable address stops a form that isn't certainly later" {
  with_ann_and_bob(() => {
    _ = erased()
    _ = Peers.record("mailer", Entry { address: ann_before, kind: "unsubscribed" }, Clock.now())
    expect run_command("sync") == CommandResult {}
    wait(2m)
    join(ann_after, ["tips"])
    _ = synced()
    expect lists() == on_both(bob_alone) and not folder_has(ann_before)
    expect run_command("why {ann_after}").stdout == """
      Don't mail ann@example.org: they unsubscribed, and have no confirmed signup that's certainly later.
        2027-03-01T10:10:00.000Z mailer #11: an erased address unsubscribed
        2027-03-01T10:12:00.000Z landing #9: ann@example.org signed up for [tips]
        2027-03-01T10:12:00.000Z landing #10: ann@example.org confirmed signup #9
        2027-03-01T10:22:00.000Z landing #11: ann@example.org unsubscribed (by this command)

      """
  })
}

test "an unsubscribe that's dated before the erasure isn't lost if it's shown after the return" {
  with_ann_and_bob(() => {
    _ = erased()
    join(ann_after, ["tips"])
    _ = Peers.record("mailer", Entry { address: ann_after, kind: "unsubscribed" }, Moment.epoch())
    _ = synced()
    expect lists() == on_both(bob_alone)
  })
}

test "an address that staff link to an unreadable one is unreadable until its owner uses it" {
  (from, to) = each((ann_after, "ann@example.net"), ("ann@example.net", ann_after))
  with_ann_and_bob(() => {
    _ = erased()
    happen("mailer", Entry { address: from, kind: "address_changed", new_address: to, by: "staff" })
    _ = synced()
    expect is_clean() and is_called_erased("ann@example.net")

    join("ann@example.net", ["tips"])
    expect synced() == "mailer: add ann@example.net to tips\n"
    expect not folder_has(ann_before) and not folder_has(ann_after)
  })
}

test "an address that's found before its link to an unreadable one is shown becomes unreadable" {
  with_ann_and_bob(() => {
    _ = erased()
    import_by_hand(ann_after, ["offers"])
    change = Entry { address: ann_after, kind: "address_changed", new_address: "ann@example.net" }
    happen_ahead("mailer", Entry { ..change, by: "staff" })
    Peers.break_action("removals", 422)
    expect run_command("sync").exit_code == 1 and not folder_has(ann_after)

    Peers.accept_all_writes()
    Peers.show_held_back("mailer")
    expect synced() == "mailer: remove ann@example.net\n"
    expect is_clean() and not folder_has("offers") and is_called_erased("ann@example.net")
  })
}

test "a hidden event at an unreadable address counts as usual, and leaves nothing readable" {
  (entry, left) = each(
    (Entry { address: ann_before, kind: "unsubscribed" }, bob_alone),
    (Entry { address: ann_before, kind: "confirmed", topics: ["news"] }, bob_alone),
    (Entry { address: ann_before, kind: "confirmed", topics: ["tips"] }, ann_for_tips),
  )
  with_ann_and_bob(() => {
    _ = erased()
    join(ann_after, ["tips"])
    _ = synced()
    happen_ahead("mailer", Entry { ..entry, by: "staff" })
    _ = synced()
    leave("mailer", "cy@x")
    _ = synced()
    expect lists() == on_both(left) and not folder_has(ann_before)
  })
}

test "linking a known address to an unreadable one loses nothing that's known about it" {
  with_ann_and_bob(() => {
    _ = erased()
    move("mailer", "bob@example.com", ann_after)
    _ = synced()
    expect lists() == on_both("") and folder_has("bob@example.com") and not folder_has(ann_before)
  })
}

test "someone can be erased again after their return, and still gets no second welcome" {
  with_ann_and_bob(() => {
    _ = erased()
    join(ann_after, ["tips"])
    _ = synced()
    _ = erased(each(ann_before, ann_after))
    expect is_clean() and not folder_has("tips") and has_only_bob()

    join(ann_before)
    expect synced() == "mailer: add ann@example.com to news\n" and not folder_has(ann_after)
  })
}

test "whoever was past a welcome gets none on their return, at any address, and others get theirs" {
  past = each("founder", "welcomed by staff", "never")
  with_services(() => {
    if past == "founder" { import_by_hand("ann@x") }
    _ = synced()
    if past == "welcomed by staff" {
      happen("mailer", Entry { address: "ann@x", kind: "welcomed", by: "staff" })
    }

    move("landing", "ann@x", "anna@y")
    _ = erased("anna@y")
    expect not folder_has("ann@x")

    join("anna@y")
    _ = synced()
    expect Peers.list("mailer") == "anna@y:news" and Peers.welcomed.is_empty() == (past != "never")
  })
}

test "an erasure before the first sync isn't the first run for anybody else" {
  with_services(() => {
    import_by_hand("ann@x")
    _ = erased("ann@x")
    join_now("mailer", "bob@x", ["news"])
    join("ann@x")
    expect synced() == "mailer: add ann@x to news\nlanding: add bob@x to news\n"
  })
}

// ## Erasures that a service reports

test "a sync erases someone whom staff have erased on one service" {
  with_ann_and_bob(() => {
    erase_by_hand("mailer", ann_after)
    lines = erasure_lines.filter(line => line != "mailer: remove {ann_after}")
    expect printed(dry_run_of("sync").stdout) == lines and printed(synced()) == lines
    expect is_clean() and has_only_bob() and synced() == ""
  })
}

test "a certainly later signup calls off a service's erasure, even after another person's" {
  with_ann_and_bob(() => {
    erase_by_hand("mailer", ann_after)
    if each(false, true) {
      import_by_hand("cy@x")
      expect erased("cy@x").lines().all(line => line.ends_with(" cy@x"))
    }

    join(ann_after, ["tips"])
    expect synced() == "mailer: add ann@example.org to tips\n"
    expect lists() == on_both(ann_for_tips) and synced() == ""
  })
}

test "a form that's too close to a service's erasure, or isn't confirmed, doesn't call it off" {
  is_confirmed = each(false, true)
  with_ann_and_bob(() => {
    _ = Peers.record("mailer", Entry { address: ann_after, kind: "erased" }, Clock.now())
    wait(if is_confirmed { 4m } else { 1h })
    link = send_form(ann_after, ["tips"])
    if is_confirmed { happen("landing", link) }
    _ = synced()
    expect is_clean() and has_only_bob()
  })
}

test "once a sync has taken up a service's erasure, a new signup is erased with the rest" {
  is_broken = each(false, true)
  with_ann_and_bob(() => {
    erase_by_hand("mailer", ann_after)
    if is_broken {
      Peers.garble_contact("landing", "bob@example.com", Flaw { fields: ["version"] })
    } else {
      Peers.break_action("erasures", 500)
    }

    expect run_command("sync").exit_code == if is_broken { 3 } else { 1 }

    wait(1h)
    join(ann_after, ["tips"])
    Peers.mend_records("landing")
    Peers.accept_all_writes()
    _ = synced()
    expect is_clean() and has_only_bob()
  })
}

test "a later signup that was only broken calls off a service's erasure once it's mended" {
  with_ann_and_bob(() => {
    erase_by_hand("mailer", ann_after)
    join(ann_after, ["tips"])
    Peers.garble_last_event("landing", Flaw { fields: [each("address", "seq")] })
    expect synced_in_part() == "landing: remove ann@example.org\n"

    Peers.mend_records("landing")
    _ = synced()
    expect lists() == on_both(ann_for_tips)
  })
}

test "a service's erasure is carried out once, whatever its date, even at an unreadable address" {
  (was_erased, ahead) = (each(false, true), each(0s, 4m, 24h))
  with_ann_and_bob(() => {
    if was_erased { _ = erased() }
    report = Entry { address: ann_after, kind: "erased", by: "staff" }
    _ = Peers.record("mailer", report, Clock.now() + ahead)
    expect synced().contains("landing: erase ann@example.org\n")
    expect is_clean() and synced() == ""
  })
}

test "a second erasure stays pending until both services accept it, and stays unreadable" {
  is_reported = each(false, true)
  with_ann_and_bob(() => {
    _ = erased()
    Peers.break_action("mailer erasures", 500)
    if is_reported { erase_by_hand("mailer", ann_after) }
    for command in [if is_reported { "sync" } else { "erase ann@example.org" }, "sync"] {
      expect run_command(command).exit_code == 1 and is_clean()
    }

    Peers.accept_all_writes()
    expect printed(synced()) == erasure_lines.filter(line => line.ends_with("erase {ann_after}"))
    expect is_clean() and synced() == ""
  })
}

test "someone who was erased gets no second welcome after the data folder is lost" {
  with_ann_and_bob(() => {
    _ = erased()
    join(ann_after, ["tips"])

    // If her move is no longer shown, no signup calls off the erasure of her old address.
    again = erasure_lines.filter(line => Peers.hides_erased() and line.ends_with(ann_before))
    lines = printed(run_command("DATA=lost sync").stdout)
    expect lines[0] == "mailer: add ann@example.org to tips" and lines[1..] == again
  })
}

// ## Erasures that the folder doesn't know of

test "someone who was erased is erased again after the folder is lost or restored" {
  has_backup = each(false, true)
  with_ann_and_bob(() => {
    backup = if has_backup { back_up() } else { Backup {} }
    _ = erased()
    restore(backup)
    planned = dry_run_of("sync").stdout

    // If the services leave her move out, her addresses are two people's, and come in that order.
    expect synced() == planned and printed(planned).sorted() == erasure_lines[2..].sorted()
    expect is_clean() and has_only_bob() and is_called_erased(ann_before) and synced() == ""
  })
}

test "someone who came back after an erasure keeps their mail when the folder is lost" {
  hides_erased = each(false, true)
  with_services(() => {
    if hides_erased { Peers.hide_erased_events() }

    join("ann@x")
    _ = synced()
    _ = erased("ann@x")
    join("ann@x", ["tips"])
    _ = synced()
    restore()
    expect synced() == "" and lists() == on_both("ann@x:tips")
  })
}

test "a backup from before someone's welcome and erasure gets them no second welcome" {
  is_back_first = each(false, true)
  with_services(() => {
    _ = synced()
    backup = back_up()
    join("ann@x")
    _ = synced()
    _ = erased("ann@x")
    restore(backup)
    if not is_back_first { _ = synced() }

    join("ann@x", ["tips"])
    expect synced() == "mailer: add ann@x to tips\n"
  })
}

test "a second erasure is made again after a backup from any time since the first is restored" {
  step = each(0, 1)
  with_ann_and_bob(() => {
    _ = erased()
    var backups: List<Backup> = [back_up()]
    join(ann_after, ["tips"])
    _ = synced()
    backups.push(back_up())
    _ = erased(ann_after)
    restore(backups[step])
    expect printed(synced()) == erasure_lines.filter(line => line.ends_with("erase {ann_after}"))
    expect is_clean() and has_only_bob() and synced() == ""
  })
}

test "the late report of an erasure that the folder knows of changes nothing" {
  (date, is_back) =
    each(("true", false), ("true", true), ("missing", false), ("missing", true), ("late", false))
  with_ann_and_bob(() => {
    Peers.report_no_erasures("mailer")
    erased_at = Clock.now()
    _ = erased()
    if is_back { join(ann_after, ["tips"]) }

    report = Entry { address: ann_after, kind: "erased", by: "consent-sync" }
    _ = Peers.record("mailer", report, if date == "true" { erased_at } else { Clock.now() })
    if date == "missing" { Peers.garble_last_event("mailer", Flaw { fields: ["at"] }) }
    expect synced() == if is_back { "mailer: add ann@example.org to tips\n" } else { "" }
    expect synced() == ""
  })
}

test "after whichever write another folder erases someone, the run gives them nothing more" {
  count = each(1..=3)
  with_services(() => {
    join("ann@x")
    join("bob@x")
    report = Entry { address: "bob@x", kind: "erased", by: "consent-sync" }
    cue = Peers.record_after_writes(count, "landing", report)
    _ = synced()
    expect not Peers.writes[cue..].has("mailer subscriptions bob@x") and Peers.welcomed == ["ann@x"]
    expect not folder_has("bob@x")
  })
}

// ## The log

// Runs a sync, and returns the lines that it added to the log, whose times have to lie within it.
fn logged_by_sync(exit_code: Int = 0) -> List<Text> {
  (earlier, began) = (read_file(log_path) else "", Clock.now())
  expect run_command("sync").exit_code == exit_code

  log = read_file(log_path) else ""
  expect log.starts_with(earlier)
  added = log[earlier.size..]
  for line in added.lines() {
    expect line[19..21] == "Z "
    expect time.parse(line[..20]) is some(at) and began - 1s < at <= Clock.now()
  }

  wait(1h)
  without_times(added)
}

const anns_arrival: List<Text> = [
  "mailer: add ann@example.com to news, offers",
  "mailer: welcome ann@example.com",
]

const bobs_arrival: List<Text> = [
  "mailer: add bob@example.com to news",
  "mailer: welcome bob@example.com",
]

fn with_ann_logged(scene: fn()) {
  with_services(() => {
    join("ann@example.com", ["news", "offers"])
    expect dry_run_of("sync").exit_code == 0 and read_file(log_path) is none
    expect logged_by_sync() == anns_arrival
    scene()
  })
}

test "a sync logs what it prints, and an idle one, why and dry runs leave the log as it was" {
  with_ann_logged(() => {
    log = read_file(log_path)
    expect logged_by_sync().is_empty()
    join("bob@example.com")
    for command in ["why ann@example.com", "sync --dry-run", "erase ann@example.com --dry-run"] {
      expect run_command(command).exit_code == 0 and read_file(log_path) == log
    }
  })
}

test "neither an idle sync nor erase makes a log" {
  with_services(() => {
    _ = synced()
    join("ann@x")
    Peers.break_action("mailer erasures", 500)
    expect run_command("erase ann@x").stdout == "landing: remove ann@x\nlanding: erase ann@x\n"
    Peers.accept_all_writes()
    _ = erased("ann@x")
    expect read_file(log_path) is none
  })
}

test "each sync carries on at the log's end" {
  with_ann_logged(() => {
    happen("mailer", Entry { address: "ann@example.com", kind: "topic_off", topic: "offers" })
    expect logged_by_sync() == ["landing: remove ann@example.com from offers"]
    leave("landing", "ann@example.com")
    expect logged_by_sync() == ["mailer: remove ann@example.com"]
  })
}

test "a welcome in doubt has a line in the log alone, and a refused one has none" {
  is_in_doubt = each(false, true)
  with_services(() => {
    join("ann@example.com")
    response: PeerResponse = if is_in_doubt { :drop } else { :status(429) }
    set_peer_behavior("mailer", Behavior { path: "/welcomes", response })
    run = run_command("sync")
    expect (run.exit_code, run.stdout) == (1, "mailer: add ann@example.com to news\n")

    set_peer_behavior("mailer", Behavior { path: "/welcomes" })
    if is_in_doubt {
      expect logged() == printed(run.stdout + "mailer: welcome ann@example.com (in doubt)")
      expect logged_by_sync().is_empty()
    } else {
      expect logged() == printed(run.stdout)
      expect logged_by_sync() == ["mailer: welcome ann@example.com"]
    }
  })
}

test "any other write that's refused, or whose reply is lost, has no line" {
  response = each(PeerResponse.drop, PeerResponse.status(409), PeerResponse.status(500))
  with_services(() => {
    join("ann@x")
    import_by_hand("bob@x")
    erase_by_hand("mailer", "cy@x")
    for path in ["/subscriptions", "/removals", "/erasures"] {
      set_peer_behavior("mailer", Behavior { path, response })
    }

    expect logged_by_sync(exit_code: 1) == ["landing: erase cy@x"]
  })
}

test "while a record is broken, the log gains just the removals" {
  with_ann_logged(() => {
    leave("mailer", "ann@example.com")
    join("bob@example.com")
    happen("landing", Entry { address: "cy@x", kind: "signed_up" })
    Peers.garble_last_event("landing", Flaw { fields: ["address"] })
    expect logged_by_sync(exit_code: 3) == ["landing: remove ann@example.com"]
  })
}

test "a run that loses its services keeps the lines for what it did" {
  with_ann_logged(() => {
    join("bob@example.com")
    Peers.go_down_after_writes(1)
    expect logged_by_sync(exit_code: 3) == bobs_arrival[..1]
  })
}

test "a deleted log is begun again, and nobody is welcomed twice" {
  with_ann_logged(() => {
    remove_file(log_path)
    join("bob@example.com")
    expect logged_by_sync() == bobs_arrival
    expect Peers.welcomed == ["ann@example.com", "bob@example.com"]
  })
}

test "a sync that can't write the log complains once, carries on, and exits with 1" {
  with_ann_logged(() => {
    remove_file(log_path)
    main_host().edit_disk((edit disk) => { disk.folders[log_path] = true })
    leave("mailer", "ann@example.com")
    join("bob@example.com")
    run = run_command("sync")
    lines = printed(run.stdout)
    expect lines[0] == "landing: remove ann@example.com" and lines[1..] == bobs_arrival
    expect run.exit_code == 1 and run.stderr.lines().size == 1 and run.stderr.contains("sync.log")
    expect lists() == on_both(bob_alone) and synced() == ""

    leave("mailer", "bob@example.com")
    Peers.garble_contact("mailer", "ann@example.com", Flaw { fields: ["version"] })
    expect synced_in_part() == "landing: remove bob@example.com\n"
  })
}

// Ann drops a topic, and Bob joins.
fn with_three_writes_due(scene: fn()) {
  with_ann_logged(() => {
    happen("mailer", Entry { address: "ann@example.com", kind: "topic_off", topic: "offers" })
    join("bob@example.com")
    scene()
  })
}

// Returns a line for each write that the services show to have been made in that scene.
fn writes_made() -> List<Text> {
  var lines = copy anns_arrival
  if not Peers.list("landing").contains("offers") {
    lines.push("landing: remove ann@example.com from offers")
  }

  if Peers.list("mailer").contains("bob@example.com") { lines.push(bobs_arrival[0]) }
  if Peers.welcomed.has("bob@example.com") { lines.push(bobs_arrival[1]) }
  lines
}

test "a sync that's killed loses at most its last line" {
  with_three_writes_due(() => {
    _ = simulate(only: [:crash], () => run_command("sync"))
    wait(10m)
    made = writes_made()
    expect logged() == made or logged() == made[..made.size - 1]
  })
}

test "whatever fails, the log keeps its old lines, and says nothing that wasn't done" {
  set_time_limit(120s)
  with_three_writes_due(() => {
    run = simulate(() => run_command("sync"))
    wait(10m)
    if run.exit_code == 0 { expect logged() == anns_arrival + printed(run.stdout) }

    import_by_hand("cy@x")
    next = printed(synced())
    (lines, made) = (logged(), writes_made())
    expect lines[..2] == anns_arrival and lines.last_items(next.size) == next
    expect Set.of(lines).size == lines.size
    for line in lines[..lines.size - next.size] {
      expect made.has(line) or line == "mailer: welcome bob@example.com (in doubt)"
    }
  })
}

// ## Erasing from the log

const line_about_bob = "2027-02-01T09:00:00Z mailer: welcome bob@example.com\n"

fn write_old_log() {
  write_file(
    log_path,
    "2027-02-01T08:00:00Z mailer: add {ann_before} to news, offers\n"
      + line_about_bob
      + "2027-02-01T10:00:00Z landing: remove Ann@Example.org\n",
  )
}

test "an erasure takes just that person's lines out of the log, and does again after a restore" {
  with_ann_and_bob(() => {
    for _ in 0..2 {
      write_old_log()
      _ = erased()
      expect read_file(log_path) == line_about_bob and is_clean()
    }
  })
}

test "a pending erasure's lines are logged, and none is left or added once it's finished" {
  with_ann_and_bob(() => {
    erase_by_hand("mailer", ann_after)
    Peers.break_action("mailer erasures", 500)
    expect logged_by_sync(exit_code: 1) == erasure_lines.filter(line => line.starts_with("landing"))

    Peers.accept_all_writes()
    _ = synced()
    expect logged() == bobs_arrival

    import_by_hand(ann_after)
    expect synced() == "mailer: remove ann@example.org\n" and logged() == bobs_arrival
  })
}

test "someone who comes back is logged again, and keeps those lines when another is erased" {
  with_ann_and_bob(() => {
    _ = erased()
    join(ann_after, ["tips"])
    _ = synced()
    _ = erased("bob@example.com")
    expect logged() == ["mailer: add ann@example.org to tips"]
  })
}

test "an address leaves the log once a mended event links it to an erased one" {
  with_ann_and_bob(() => {
    _ = erased()
    import_by_hand(ann_after)
    change = Entry { address: ann_after, kind: "address_changed", new_address: "ann@example.net" }
    happen("mailer", Entry { ..change, by: "staff" })
    Peers.garble_last_event("mailer", Flaw { fields: ["address"] })
    expect logged_by_sync(exit_code: 3) == ["mailer: remove ann@example.net"]

    Peers.mend_records("mailer")
    expect synced() == "" and is_clean() and logged() == bobs_arrival
  })
}

test "a log that can't be cleaned is reported by each run, until a sync has cleaned it" {
  (command, is_deleted) = (each("sync", "erase ann@example.com"), each(false, true))
  with_ann_and_bob(() => {
    write_old_log()
    erase_by_hand("mailer", ann_after)
    with_log_denied(
      () => for run in [run_command(command), run_command("sync")] {
        expect run.exit_code == 1 and not run.stdout.contains("data: erase")
        expect run.stderr.count("sync.log") == 1 and has_only_bob()
      }
    )

    if is_deleted { remove_file(log_path) }
    expect synced() == "" and is_clean()
    expect is_deleted or read_file(log_path) == line_about_bob
    with_log_denied(() => { expect synced() == "" })
  })
}

test "a log that can't be cleaned doesn't keep someone who was erased from coming back" {
  with_ann_and_bob(() => {
    write_old_log()
    with_log_denied(() => {
      expect run_command("erase {ann_before}").exit_code == 1
      wait(1h)
      join(ann_after, ["tips"])
      expect run_command("sync").stdout == "mailer: add ann@example.org to tips\n"
    })

    expect synced() == ""
      and lists() == on_both(ann_for_tips)
      and read_file(log_path) == line_about_bob
  })
}

test "whatever fails as the log is cleaned, others' lines stay, and no copy outlasts their erasure" {
  set_time_limit(120s)
  with_services(() => {
    join(ann_before)
    join("bob@example.com")
    _ = synced()
    _ = simulate(() => run_command("erase {ann_before}"))
    wait(10m)
    expect logged().filter(line => not line.contains(ann_before)) == bobs_arrival

    remove_file(log_path)
    _ = erased("bob@example.com")
    expect not folder_has("bob@example.com")
  })
}

// ## Generated lives

type Act = join(Topic) | on(Side, Topic) | off(Side, Topic) | move(Side) | leave(Side) | sync
type Acts = List<Act> where it.size <= 12

test "both lists end up as one person's acts say, however the syncs fall between them" (
  acts: Acts,
) {
  set_time_limit(120s)
  with_services(() => {
    _ = synced()
    var address: Text = "ann0@x", is_subscribed = false, wanted = Set<Text>(), welcomes = 0
    for step, act in acts + [Act.sync] {
      match act {
        :join(topic) => {
          join(address, ["{topic.name}"])
          is_subscribed = true
          wanted = Set.of(["{topic.name}"])
        }
        :on(side, topic) => {
          happen(side.name, Entry { address, kind: "topic_on", topic: topic.name })
          wanted.add("{topic.name}")
        }
        :off(side, topic) => {
          happen(side.name, Entry { address, kind: "topic_off", topic: topic.name })
          wanted.retain(other => other != topic.name)
        }
        :move(side) => {
          next = "ann{step + 1}@x"
          move(side.name, address, next)
          address = next
        }
        :leave(side) => {
          leave(side.name, address)
          is_subscribed = false
        }
        :sync => {
          _ = synced()
          is_mailed = is_subscribed and not wanted.is_empty()
          if is_mailed { welcomes = 1 }
          expected = if is_mailed { "{address}:{wanted.keys().sorted().join(",")}" } else { "" }
          expect lists() == on_both(expected)
          expect Peers.welcomed.size == welcomes
        }
      }
    }
  })
}

fn Member.gets_unwanted_mail(self, side: Side) -> Bool {
  Peers.list(side.name).words().any(listing => {
    (address, some(topics)) = listing.cut(':') else panic("a listing has a colon")
    is_wanted = @listing() is not none
      and address == @address()
      and topics.split(',').all(topic => topic == "" or @wanted.has(topic))
    address.starts_with(@name) and not is_wanted
  })
}

fn any_flaw(edit rng: Rng, fields: [Text]) -> Flaw {
  values: List<Text?> = [none, "null", "1.5", "[7]"]
  Flaw {
    fields: Set.of([pick(edit rng, fields), pick(edit rng, fields)]).keys(),
    value: pick(edit rng, values),
  }
}

test "whichever records break, others' removals go on, nothing is granted, and mending loses nothing" {
  set_time_limit(120s)
  var rng = random.new(each(0..60))
  with_services(() => {
    for side in Side.all {
      Peers.set_paging(side.name, pick(edit rng, [1, 2, 5]), pick(edit rng, [1, 1, 3, 1_000_000]))
    }

    _ = synced()
    var members = ["ann", "bob", "eve"].map(name => Member { name })
    var flawed = Set<(Side, Text)>(), ever_mailed = Set<Text>()
    for turn in 1..=6 {
      for _ in 0..3 {
        side = pick(edit rng, Side.all)
        edit member = members[rng.below(3)]
        name = member.name
        member.act(edit rng, side, (edit dice) => if dice.chance(0.2) {
          Peers.garble_last_event(side.name, any_flaw(edit dice, ["seq", "address"]))
          flawed.add((side, name))
        })

        if rng.chance(0.08) {
          flaw = any_flaw(edit rng, ["address", "subscribed", "version"])
          Peers.garble_contact(side.name, member.address(), flaw)
          flawed.add((side, name))
        }
      }

      for side in Side.all {
        if turn < 6 and rng.chance(0.7) { continue }

        Peers.mend_records(side.name)
        flawed.retain(record => record.0 != side)
      }

      if flawed.is_empty() {
        _ = synced()
        expect_lists_and_welcomes(members, edit ever_mailed)
      } else {
        _ = synced_in_part()
        for member in members {
          if flawed.any(record => record.1 == member.name) { continue }
          expect not Side.all.any(side => member.gets_unwanted_mail(side))
        }
      }
    }
  })
}

test "whichever events are hidden, a topic that a sync found missing is off until it's asked for" {
  set_time_limit(120s)
  var rng = random.new(each(0..40))
  with_services(() => {
    all: List<Text> = ["news", "offers", "tips"]
    var ann = Member { name: "ann", is_subscribed: true, wanted: Set.of(all + ["kept"]) }
    join(ann.address(), ann.wanted.keys())
    _ = synced()
    for _ in 0..8 {
      (side, other) = pick(edit rng, [("landing", "mailer"), ("mailer", "landing")])
      is_hidden = rng.chance(0.5)
      topic = pick(edit rng, all)

      // A hidden event costs a topic that was chosen on the other service since the last sync.
      chosen = pick(edit rng, all)
      if rng.chance(0.3) {
        happen(other, Entry { address: ann.address(), kind: "topic_on", topic: chosen })
        if not is_hidden { ann.wanted.add(chosen) }
      }

      var entry = Entry { address: ann.address(), kind: "topic_on", topic }
      match rng.below(4) {
        0 | 1 => {
          entry.kind = "topic_off"
          ann.wanted.retain(name => name != topic)
        }
        2 if not is_hidden => { ann.wanted.add(topic) }
        3 if not is_hidden => {
          ann.moves += 1
          entry = Entry { ..entry, kind: "address_changed", new_address: ann.address() }
        }
        else => entry.topic = "kept"
      }

      if is_hidden { happen_unseen(side, entry) } else { happen(side, entry) }
      run = run_command("sync")
      expect ann.listing() is some(listing) and lists() == on_both(listing)
      expect run.exit_code == 0
      wait(10m)

      // Nobody else can bring one back.
      if rng.chance(0.3) {
        happen(side, Entry { address: ann.address(), kind: "topic_on", by: "staff", topic })
        _ = synced()
        expect ann.listing() == Peers.list(side)
      }
    }
  })
}

// Anything that the person or staff may do to the person's contact, but for a signup.
fn Member.any_change(self, edit rng: Rng) -> Entry {
  Entry {
    address: @address(),
    kind: pick(edit rng, ["unsubscribed", "topic_off", "topic_off", "topic_on", "confirmed"]),
    by: pick(edit rng, ["person", "staff"]),
    topic: pick(edit rng, Topic.all).name,
    topics: ["news", "offers", "kept"],
  }
}

fn Member.count_shown(edit self, change: Entry) {
  match change.kind {
    "unsubscribed" => @is_subscribed = false
    "topic_off" => @wanted.retain(topic => topic != change.topic)
    "topic_on" if change.by == "person" => { @wanted.add(change.topic) }
    else => {}
  }
}

fn Member.count_hidden(edit self, contact: Listing) {
  if not contact.subscribed { @is_subscribed = false }
  @wanted.retain(topic => contact.topics.has(topic))
}

test "whatever a sync finds after a hidden event lasts, until the person asks again" {
  set_time_limit(120s)
  var rng = random.new(each(0..80))
  with_services(() => {
    var ann = Member { name: "ann" }, seen = Set<(Side, Int)>()
    for turn in 0..12 {
      side = pick(edit rng, Side.all)
      change = ann.any_change(edit rng)
      var is_late = false
      match if turn == 0 { 0 } else { rng.below(12) } {
        0 | 1 => {
          ann = Member { ..ann, is_subscribed: true, wanted: Set.of(change.topics) }
          join_now(side.name, ann.address(), change.topics)
          wait(10m)
        }
        2..=6 => {
          is_late = not Peers.is_behind(side.name) and rng.chance(0.3)
          happen_ahead(side.name, change)
        }
        7 => Peers.delete_with_no_event(side.name, ann.address())
        8 => happen(side.name, Entry { address: "zed@x", kind: "signed_up" })
        9 => {
          ann.moves += 1
          move(side.name, change.address, ann.address())
        }
        else => {
          happen(side.name, change)
          ann.count_shown(change)
        }
      }

      found =
        Peers.hidden_contacts(side.name).filter(contact => not seen.has((side, contact.version)))
      seen.extend(found.map(contact => (side, contact.version)))
      var run = run_command("sync")
      wait(10m)

      // One of the command's own writes may have passed a late event over.
      if is_late and Peers.is_behind(side.name) {
        Peers.show_held_back(side.name)
        ann.count_shown(change)
        run = run_command("sync")
        wait(10m)
      } else {
        for contact in found { ann.count_hidden(contact) }
      }

      if ann.is_subscribed and Side.all.any(other => Peers.is_behind(other.name)) {
        expect not run.stdout.contains(" add ")
      } else {
        expect run.exit_code == 0 and lists() == on_both(ann.listing() else "")
      }
    }
  })
}

test "whoever is erased and whatever follows, the lists, the welcomes and the folder are right" {
  set_time_limit(120s)
  var rng = random.new(each(0..60))
  with_services(() => {
    if rng.chance(0.5) { Peers.hide_erased_events() }

    _ = synced()
    var members = ["ann", "bob", "eve"].map(name => Member { name })
    var unreadable = Set<Text>(), ever_mailed = Set<Text>()
    for _ in 0..16 {
      side = pick(edit rng, Side.all)
      edit member = members[rng.below(3)]
      addresses = List.filled_by(member.moves + 1, moves => "{member.name}{moves}@x")
      match rng.below(8) {
        0 | 1 => {
          // Nobody can be erased until a service knows them.
          happen(side.name, Entry { address: member.address(), kind: "signed_up", by: "staff" })
          if rng.chance(0.5) {
            _ = erased(pick(edit rng, addresses))
          } else {
            erase_by_hand(side.name, pick(edit rng, addresses))
          }

          member.is_subscribed = false
          unreadable.extend(addresses)
        }
        2 => {
          leave(side.name, pick(edit rng, addresses))
          member.is_subscribed = false
        }
        else => {
          var is_broken = false
          member.act(edit rng, side, (edit dice) => if dice.chance(0.15) {
            Peers.garble_last_event(side.name, any_flaw(edit dice, ["seq", "address"]))
            is_broken = true
          })

          if is_broken { _ = synced_in_part() }
          Peers.mend_records(side.name)
          if member.is_subscribed { unreadable.retain(address => address != member.address()) }
        }
      }

      _ = synced()
      expect_lists_and_welcomes(members, edit ever_mailed)
      expect not unreadable.any(address => folder_has(address))
    }
  })
}

test "whenever the folder is lost or restored, nobody who was erased is mailed until they sign up" {
  set_time_limit(120s)
  var rng = random.new(each(0..40))
  with_services(() => {
    if rng.chance(0.5) { Peers.hide_erased_events() }

    var members =
      ["ann", "bob"].map(name => Member { name, is_subscribed: true, wanted: Set.of(["news"]) })

    for member in members { join(member.address()) }
    _ = synced()
    var backups: List<Backup> = [Backup {}, back_up()]
    var unreadable = Set<Text>()
    for _ in 0..12 {
      edit member = members[rng.below(2)]
      if member.is_subscribed and rng.chance(0.6) {
        _ = erased(member.address())
        member.is_subscribed = false
        unreadable.add(member.address())
      } else {
        member = Member {
          ..member,
          is_subscribed: true,
          wanted: Set.of([copy pick(edit rng, Topic.all).name]),
        }

        join_now(pick(edit rng, Side.all).name, member.address(), member.wanted.keys())
        unreadable.retain(address => address != member.address())
        wait(10m)
        _ = synced()
      }

      if rng.chance(0.5) { restore(pick(edit rng, backups)) }
      _ = synced()
      expect lists() == on_both(list_of(members))
      expect not unreadable.any(address => folder_has(address)) and synced() == ""
      backups.push(back_up())
    }
  })
}

test "whatever happens to the log between syncs, the lists and the welcomes are right" {
  set_time_limit(120s)
  var rng = random.new(each(0..30))
  with_services(() => {
    _ = synced()
    var members = ["ann", "bob", "eve"].map(name => Member { name }), ever_mailed = Set<Text>()
    for _ in 0..16 {
      side = pick(edit rng, Side.all)
      edit member = members[rng.below(3)]
      if rng.chance(0.2) {
        erase_by_hand(side.name, member.address())
        member.is_subscribed = false
      } else {
        member.act(edit rng, side, (edit _) => {})
      }

      if rng.chance(0.2) { remove_file(log_path) }
      if rng.chance(0.5) {
        with_log_denied(() => {
          run = run_command("sync")
          complaints = run.stderr.count("sync.log")
          expect complaints <= 1 and run.exit_code == complaints
          wait(10m)
        })
      } else {
        _ = synced()
      }

      expect_lists_and_welcomes(members, edit ever_mailed)
    }
  })
}
