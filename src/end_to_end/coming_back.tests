// What happens at an address after it has been erased.
import server/scenarios { CommandResult, Peers, run_command, wait }
import /src/main { with_services }
import ./support/acts { happen, happen_ahead, import_by_hand, join, join_now, leave, move }
import ./support/ann_and_bob {
  ann_after, ann_before, ann_for_tips, bob_alone, has_only_bob, is_clean, with_ann_and_bob,
}
import ./support/commands { erased, is_called_erased, lists, on_both, synced }
import ./support/data_folder { folder_has }
import ./support/fakes { Entry, World }

with scenarios
with Peers = World.new()

test "neither an old link nor an import brings back someone who was erased, or makes them readable" {
  with_ann_and_bob(() => {
    _ = erased()
    link = Entry {
      address: "Ann@Example.com",
      kind: "confirmed",
      signup_seq: 1,
      topics: ["offers"],
    }

    happen("landing", Entry { ..link, name: "Ann Lee" })
    import_by_hand(ann_after, ["offers"])
    expect synced() == "landing: remove Ann@Example.com\nmailer: remove ann@example.org\n"
    expect is_clean() and not folder_has("offers") and is_called_erased(ann_before)
    expect synced() == ""
  })
}

test "a fresh signup brings back just that address and its topics, with no second welcome" {
  with_ann_and_bob(() => {
    _ = erased()
    join(ann_after, ["tips"])
    expect synced() == "mailer: add ann@example.org to tips\n"
    expect run_command("why {ann_after}").stdout == """
      Mail ann@example.org about tips.
        2027-03-01T10:10:00.000Z landing #9: ann@example.org signed up for [tips]
        2027-03-01T10:10:00.000Z landing #10: ann@example.org confirmed signup #9

      """
    expect not folder_has(ann_before) and not folder_has("Ann Lee") and is_called_erased(ann_before)
    expect synced() == ""
  })
}

test "a form that's sent within five minutes of the erasure doesn't count, on either service" {
  side = each("landing", "mailer")
  with_ann_and_bob(() => {
    expect run_command("erase {ann_before}").exit_code == 0
    wait(2m)
    form = Entry { address: ann_after, kind: "signed_up", topics: ["tips"] }
    signup_seq = Peers.record(side, form, Clock.now())
    wait(1h)
    happen(side, Entry { ..form, kind: "confirmed", signup_seq })
    expect synced() == "{side}: remove ann@example.org\n"
    expect is_clean() and not folder_has("tips")
  })
}

test "a no at an address that's still unreadable counts as usual" {
  (kind, topic, is_mailed) = each(
    ("unsubscribed", "", false),
    ("complained", "", false),
    ("topic_off", "tips", false),
    ("topic_off", "news", true),
    ("bounced", "", true),
  )
  with_ann_and_bob(() => {
    _ = erased()
    join(ann_after, ["tips"])
    _ = synced()
    happen("mailer", Entry { address: ann_before, kind, topic })
    for _ in 0..2 {
      _ = synced()
      expect lists() == on_both(if is_mailed { ann_for_tips } else { bob_alone })
    }

    expect not folder_has(ann_before)
  })
}

test "an unsubscribe at an unreadable address stops a form that isn't certainly later" {
  with_ann_and_bob(() => {
    _ = erased()
    _ = Peers.record("mailer", Entry { address: ann_before, kind: "unsubscribed" }, Clock.now())
    expect run_command("sync") == CommandResult {}
    wait(2m)
    join(ann_after, ["tips"])
    _ = synced()
    expect lists() == on_both(bob_alone) and not folder_has(ann_before)
    expect run_command("why {ann_after}").stdout == """
      Don't mail ann@example.org: they unsubscribed, and have no confirmed signup that's certainly later.
        2027-03-01T10:10:00.000Z mailer #11: an erased address unsubscribed
        2027-03-01T10:12:00.000Z landing #9: ann@example.org signed up for [tips]
        2027-03-01T10:12:00.000Z landing #10: ann@example.org confirmed signup #9
        2027-03-01T10:22:00.000Z landing #11: ann@example.org unsubscribed (by this command)

      """
  })
}

test "an unsubscribe that's dated before the erasure isn't lost if it's shown after the return" {
  with_ann_and_bob(() => {
    _ = erased()
    join(ann_after, ["tips"])
    _ = Peers.record("mailer", Entry { address: ann_after, kind: "unsubscribed" }, Moment.epoch())
    _ = synced()
    expect lists() == on_both(bob_alone)
  })
}

test "an address that staff link to an unreadable one is unreadable until its owner uses it" {
  (from, to) = each((ann_after, "ann@example.net"), ("ann@example.net", ann_after))
  with_ann_and_bob(() => {
    _ = erased()
    happen("mailer", Entry { address: from, kind: "address_changed", new_address: to, by: "staff" })
    _ = synced()
    expect is_clean() and is_called_erased("ann@example.net")

    join("ann@example.net", ["tips"])
    expect synced() == "mailer: add ann@example.net to tips\n"
    expect not folder_has(ann_before) and not folder_has(ann_after)
  })
}

test "an address that's found before its link to an unreadable one is shown becomes unreadable" {
  with_ann_and_bob(() => {
    _ = erased()
    import_by_hand(ann_after, ["offers"])
    change = Entry { address: ann_after, kind: "address_changed", new_address: "ann@example.net" }
    happen_ahead("mailer", Entry { ..change, by: "staff" })
    Peers.break_action("removals", 422)
    expect run_command("sync").exit_code == 1 and not folder_has(ann_after)

    Peers.accept_all_writes()
    Peers.show_held_back("mailer")
    expect synced() == "mailer: remove ann@example.net\n"
    expect is_clean() and not folder_has("offers") and is_called_erased("ann@example.net")
  })
}

test "a hidden event at an unreadable address counts as usual, and leaves nothing readable" {
  (entry, left) = each(
    (Entry { address: ann_before, kind: "unsubscribed" }, bob_alone),
    (Entry { address: ann_before, kind: "confirmed", topics: ["news"] }, bob_alone),
    (Entry { address: ann_before, kind: "confirmed", topics: ["tips"] }, ann_for_tips),
  )
  with_ann_and_bob(() => {
    _ = erased()
    join(ann_after, ["tips"])
    _ = synced()
    happen_ahead("mailer", Entry { ..entry, by: "staff" })
    _ = synced()
    leave("mailer", "cy@x")
    _ = synced()
    expect lists() == on_both(left) and not folder_has(ann_before)
  })
}

test "linking a known address to an unreadable one loses nothing that's known about it" {
  with_ann_and_bob(() => {
    _ = erased()
    move("mailer", "bob@example.com", ann_after)
    _ = synced()
    expect lists() == on_both("") and folder_has("bob@example.com") and not folder_has(ann_before)
  })
}

test "someone can be erased again after their return, and still gets no second welcome" {
  with_ann_and_bob(() => {
    _ = erased()
    join(ann_after, ["tips"])
    _ = synced()
    _ = erased(each(ann_before, ann_after))
    expect is_clean() and not folder_has("tips") and has_only_bob()

    join(ann_before)
    expect synced() == "mailer: add ann@example.com to news\n" and not folder_has(ann_after)
  })
}

test "whoever was past a welcome gets none on their return, at any address, and others get theirs" {
  past = each("founder", "welcomed by staff", "never")
  with_services(() => {
    if past == "founder" { import_by_hand("ann@x") }
    _ = synced()
    if past == "welcomed by staff" {
      happen("mailer", Entry { address: "ann@x", kind: "welcomed", by: "staff" })
    }

    move("landing", "ann@x", "anna@y")
    _ = erased("anna@y")
    expect not folder_has("ann@x")

    join("anna@y")
    _ = synced()
    expect Peers.list("mailer") == "anna@y:news" and Peers.welcomed.is_empty() == (past != "never")
  })
}

test "an erasure before the first sync isn't the first run for anybody else" {
  with_services(() => {
    import_by_hand("ann@x")
    _ = erased("ann@x")
    join_now("mailer", "bob@x", ["news"])
    join("ann@x")
    expect synced() == "mailer: add ann@x to news\nlanding: add bob@x to news\n"
  })
}
