// The `erase` command.
import tasks
import server/scenarios { Peers, read_file, run_command, set_peer, wait, write_file }
import /src/main { with_services }
import ./support/acts { happen, happen_ahead, import_by_hand, join, leave, move }
import ./support/ann_and_bob {
  ann_after, ann_before, erasure_lines, has_only_bob, is_clean, with_ann_and_bob,
}
import ./support/commands { dry_run_of, erased, is_called_erased, printed, synced, synced_in_part }
import ./support/data_folder { back_up, folder_has, log_path }
import ./support/fakes { Entry, Flaw, World }

with scenarios
with Peers = World.new()

test "erase takes a person off both services and out of the folder, and leaves others as they were" {
  with_ann_and_bob(() => {
    evidence = run_command("why bob@example.com")
    planned = dry_run_of("erase ANN@example.com")
    expect planned.exit_code == 0 and printed(planned.stdout) == erasure_lines
    expect printed(erased("ANN@example.com")) == erasure_lines
    expect is_clean() and not folder_has("offers") and has_only_bob()

    writes = Peers.writes.size
    expect synced() == "" and is_clean() and Peers.writes.size == writes
    expect is_called_erased(ann_before) and is_called_erased(ann_after)
    expect run_command("why bob@example.com") == evidence
  })
}

test "erasing an address that's unknown or blank changes nothing" {
  with_ann_and_bob(() => {
    import_by_hand(" ")
    (saved, writes) = (read_file("data/history.json"), Peers.writes.size)
    run = run_command(each("erase nobody@example.com", "erase ' '", "erase nobody@x --dry-run"))
    expect (run.exit_code, run.stdout) == (1, "") and run.stderr.contains("nothing was erased")
    expect read_file("data/history.json") == saved and Peers.writes.size == writes
  })
}

test "an address that only the log has is unknown to erase" {
  with_services(() => {
    join("bob@example.com")
    _ = synced()
    log = read_file(log_path) else panic("Bob's arrival was logged")
    write_file(log_path, log + "2027-01-01T09:00:00Z mailer: welcome ann@example.com\n")
    (folder, writes) = (back_up(), Peers.writes.size)
    run = run_command("erase ann@example.com")
    expect (run.exit_code, run.stdout) == (1, "")
    expect back_up() == folder and Peers.writes.size == writes
  })
}

test "other people's events don't keep an erased address, and still count as they did" {
  with_ann_and_bob(() => {
    form = Entry {
      address: "cy@x",
      kind: "signed_up",
      topics: ["news"],
      name: "via Ann@Example.com",
    }

    signup_seq = Peers.record("landing", form, Clock.now())
    happen("landing", Entry { ..form, kind: "confirmed", signup_seq, name: "Cy Dee" })
    _ = synced()
    evidence = run_command("why cy@x")
    _ = erased()
    expect is_clean() and folder_has("Cy Dee") and run_command("why cy@x") == evidence

    happen("mailer", Entry { address: "cy@x", kind: "unsubscribed", by: ann_after })
    expect synced() == "landing: remove cy@x\n" and is_clean()
  })
}

// Bob joins with this text as a note, or staff change his topics under that name.
fn have_bob_mention(text: Text, is_author: Bool) {
  form = Entry { address: "bob@example.com", kind: "signed_up", topics: ["news", "tips"] }
  signup_seq =
    Peers.record("landing", Entry { ..form, name: if is_author { "" } else { text } }, Clock.now())
  happen("landing", Entry { ..form, kind: "confirmed", signup_seq })
  if is_author {
    happen("landing", Entry { ..form, kind: "topic_off", topic: "tips", by: text })
  }

  _ = synced()
}

test "an erased address doesn't stay in somebody else's event, whatever is written around it" {
  set_time_limit(120s)
  (address, text) = each(
    (ann_before, "ann@example.com's friend"),
    (ann_before, "“ann@example.com”"),
    (ann_before, "ann@example.com—a friend"),
    (ann_before, "紹介者：ann@example.com"),
    (ann_before, "from%20ann@example.com"),
    (ann_before, "https://x.test/?next=%2Fjoin%3Fref%3Dann%40example.com"),
    (ann_before, "ref%253Dann%2540example.com"),
    ("r&d@example.com", "by r&d@example.com"),
  )
  (is_author, is_later) = (each(false, true), each(false, true))
  with_services(() => {
    join(address)
    if not is_later { have_bob_mention(text, is_author) }

    evidence = run_command("why bob@example.com")
    _ = erased("'{address}'")
    expect run_command("why bob@example.com") == evidence

    if is_later { have_bob_mention(text, is_author) }
    expect not folder_has(address) and not folder_has(text) and synced() == ""
  })
}

test "someone whom only an older build's file knows is erased from it" {
  name = each("ann@x", "bob@x")
  with_services(() => {
    unshown = `"unshown":[{"side":"landing","seq":0,"address":" Ann@X"}]`
    reading = `{"at":"2027-03-01T08:00:00Z","landing":[],"mailer":[],` + unshown + "}"
    write_file("data/history.json", `{"founders":["bob@x"],"readings":[` + reading + "]}")
    expect erased(name) == "landing: erase {name}\nmailer: erase {name}\ndata: erase {name}\n"
    expect not folder_has(name)
  })
}

test "while a record is broken, erase records a request only for an address that it can find" {
  (field, is_found) = each(("version", true), ("address", false))
  with_services(() => {
    happen_ahead("mailer", Entry { address: "ann@x", kind: "confirmed", by: "staff" })
    Peers.garble_contact("mailer", "ann@x", Flaw { fields: [field] })
    run = run_command("erase ann@x")
    expect run.exit_code == 3 and run.stderr.contains("Ask again") != is_found

    Peers.mend_records("mailer")
    expect synced().contains("data: erase ann@x") == is_found
  })
}

test "erasing someone again is fine" {
  with_ann_and_bob(() => {
    _ = erased()
    expect printed(erased(ann_after))
      == erasure_lines.filter(line => line.contains("erase ann@example.org"))
    expect is_clean() and synced() == ""
  })
}

test "an erasure that a service refuses is pending, and a later sync finishes it" {
  with_ann_and_bob(() => {
    Peers.break_action("mailer erasures", 500)
    run = run_command("erase {ann_before}")
    expect run.exit_code == 1 and printed(run.stdout) == erasure_lines[..4]

    wait(1h)
    join(ann_after)
    expect is_called_erased(ann_before) and is_called_erased(ann_after)

    join("cy@example.com")
    pending = run_command("sync")
    expect pending.exit_code == 1
      and pending.stdout.lines() == [
        "landing: remove ann@example.org",
        "mailer: add cy@example.com to news",
        "mailer: welcome cy@example.com",
        "landing: erase ann@example.com",
        "landing: erase ann@example.org",
      ]

    Peers.accept_all_writes()
    expect printed(dry_run_of("sync").stdout) == erasure_lines[2..]
    expect printed(synced()) == erasure_lines[2..]
    expect is_clean()
      and Peers.contacts(each("landing", "mailer")) == "bob@example.com cy@example.com"
  })
}

test "while a record is broken an erasure only removes, and then follows the link that it held" {
  with_ann_and_bob(() => {
    change = Entry { address: ann_after, kind: "address_changed", new_address: "ann@example.net" }
    Peers.record_in_history_only("landing", change, Clock.now())
    Peers.garble_last_event("landing", Flaw { fields: ["address"] })
    for run in [dry_run_of("erase {ann_before}"), run_command("erase {ann_before}")] {
      expect run.exit_code == 3 and printed(run.stdout) == erasure_lines[..2]
    }

    expect dry_run_of("sync").stdout == ""
    expect synced_in_part() == "" and not Peers.writes.any(write => write.contains("erasures"))
    expect is_called_erased(ann_before)

    Peers.mend_records("landing")
    expect printed(synced()) == ["landing", "mailer", "data"].flat_map(
      place => ["com", "org", "net"].map(ending => "{place}: erase ann@example.{ending}")
    )
    expect is_clean() and has_only_bob()
  })
}

test "no erasure is sent until the person is off both lists, and that holds up nobody else" {
  with_ann_and_bob(() => {
    Peers.break_address(ann_after, 422)
    run = run_command("erase {ann_before}")
    expect (run.exit_code, run.stdout) == (1, "")

    happen("mailer", Entry { address: "bob@example.com", kind: "erased", by: "staff" })
    expect run_command("sync").exit_code == 1 and not folder_has("bob@example.com")
    expect not Peers.writes.any(write => write.contains("erasures ann"))
  })
}

test "erase writes nothing for anybody else, and uses each service's own spellings" {
  with_ann_and_bob(() => {
    import_by_hand("ann@example.org ")
    leave("landing", "bob@example.com")
    join("cy@x")
    earlier = Peers.writes.size
    _ = erased()
    expect Peers.writes[earlier..].all(write => write.lower_ascii().contains(" ann@example."))
    expect Peers.writes.has("landing erasures Ann@Example.com")
    expect Peers.contacts("mailer") == "bob@example.com"
  })
}

test "erase changes nothing if a service is down at the start, and is pending if one goes down" {
  count = each(0..=6)
  with_ann_and_bob(() => {
    saved = read_file("data/history.json")
    Peers.go_down_after_writes(count)
    expect run_command("erase {ann_before}").exit_code == if count == 0 { 3 } else { 1 }
    expect (read_file("data/history.json") == saved) == (count == 0)

    Peers.come_back()
    _ = synced()
    expect is_clean() == (count > 0) and has_only_bob() == (count > 0)
  })
}

test "after whichever write someone is put back or moves, that's erased too" {
  (count, side) = (each(1..=6), each("landing", "mailer"))
  entry = each(
    Entry { address: ann_after, kind: "confirmed", signup_seq: 1, topics: ["news"] },
    Entry { address: ann_after, kind: "address_changed", new_address: "ann@example.net" },
  )
  with_services(() => {
    join(ann_before)
    _ = synced()
    move("landing", ann_before, ann_after)
    _ = synced()
    _ = Peers.record_after_writes(count, side, entry)
    _ = erased()
    expect is_clean() and Peers.contacts("landing") == "" and Peers.contacts("mailer") == ""
  })
}

test "whatever fails once erase has written anything, the next sync finishes it" {
  set_time_limit(120s)
  with_ann_and_bob(() => {
    (saved, writes) = (read_file("data/history.json"), Peers.writes.size)
    _ = simulate(() => run_command("erase {ann_before}"))
    wait(10m)  // A write that seemed to fail may still be carried out.
    has_begun = read_file("data/history.json") != saved or Peers.writes.size > writes
    _ = synced()
    expect is_clean() == has_begun and has_only_bob() == has_begun
  })
}

test "neither an erasure nor a sync starts while the other is running" {
  (first, second) = each(("sync", "erase ann@example.com"), ("erase ann@example.com", "sync"))
  with_ann_and_bob(() => {
    set_peer("mailer", :slow(1s))
    (earlier, later) = tasks.all(
      () => run_command(first),
      () => {
        _ = tasks.sleep(500ms)
        run_command(second)
      },
    )
    expect (earlier.exit_code, later.exit_code, later.stdout) == (0, 3, "")
    expect is_clean() == (second == "sync")
  })
}
