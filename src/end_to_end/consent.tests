// Which signups count, given when they were sent and when their links were followed.
import server/scenarios { Peers, run_command, wait }
import /src/main { with_services }
import ./support/acts { happen, import_by_hand, join, join_now, leave, move, send_form }
import ./support/commands { lists, on_both, synced }
import ./support/fakes { Entry, World }

with scenarios
with Peers = World.new()

test "an address that staff chose is mailed once the person makes the same change" {
  with_services(() => {
    join("a@x.com")
    _ = synced()
    change = Entry { address: "a@x.com", kind: "address_changed", new_address: "b@x.com" }
    happen("mailer", Entry { ..change, by: "staff" })
    expect synced() == "landing: remove a@x.com\nmailer: remove b@x.com\n"

    happen("landing", change)
    expect synced() == "landing: add b@x.com to news\nmailer: add b@x.com to news\n"
    expect run_command("why b@x.com").stdout.lines().last()
      == "  2027-03-01T09:40:00.000Z landing #4: a@x.com moved to b@x.com"
  })
}

test "the command's own write doesn't undo an unsubscribe that reached it late" {
  with_services(() => {
    join("ann@x")
    left_at = Clock.now()
    wait(1h)
    _ = synced()
    _ = Peers.record("landing", Entry { address: "ann@x", kind: "unsubscribed" }, left_at)
    expect synced() == "mailer: remove ann@x\n"
  })
}

test "someone who left is back only after a fresh, confirmed signup" {
  with_services(() => {
    join("ann@x")
    _ = synced()
    leave("mailer", "ann@x")
    _ = synced()
    happen("landing", Entry {
      address: "ann@x",
      kind: "confirmed",
      signup_seq: 1,
      topics: ["news"],
    })

    expect synced() == "landing: remove ann@x\n"

    join("ann@x", ["offers"])
    expect synced() == "mailer: add ann@x to offers\n"
  })
}

test "a topic that a signup left out isn't added, though that signup may not be fresh" {
  with_services(() => {
    _ = Peers.record("landing", Entry { address: "a@x.com", kind: "unsubscribed" }, Clock.now())
    wait(1m)
    join_now("landing", "a@x.com", ["news", "offers"])
    wait(1m)
    join_now("mailer", "a@x.com", ["news"])
    expect synced() == "landing: remove a@x.com from offers\n"
    expect lists() == on_both("a@x.com:news")
  })
}

test "a signup that was dated ahead doesn't override an unsubscribe once its time has come" {
  with_services(() => {
    tomorrow = Clock.now() + 24h
    signup = Entry { address: "ann@x", kind: "signed_up", topics: ["news"] }
    signup_seq = Peers.record("landing", signup, tomorrow)
    _ = Peers.record("landing", Entry { ..signup, kind: "confirmed", signup_seq }, tomorrow)
    leave("mailer", "ann@x")
    expect synced() == "landing: remove ann@x\n"

    wait(25h)
    expect synced() == ""
  })
}

test "an unsubscribe that's dated 1970 isn't taken to be older than the signup" {
  with_services(() => {
    join("ann@x")
    import_by_hand("ann@x")
    _ = Peers.record("mailer", Entry { address: "ann@x", kind: "unsubscribed" }, Moment.epoch())
    expect synced() == "landing: remove ann@x\n"
  })
}

test "addresses that differ by a dot or a plus tag are different people's" {
  with_services(() => {
    addresses: List<Text> = ["ann@example.com", "ann+news@example.com", "a.nn@example.com"]
    for address in addresses { join(address) }
    _ = synced()
    expect Peers.welcomed == addresses

    leave("landing", "ann+news@example.com")
    expect synced() == "mailer: remove ann+news@example.com\n"
    expect lists() == on_both("a.nn@example.com:news ann@example.com:news")
  })
}

// ## Old links

test "following a link again neither takes someone from their new address nor brings them back" {
  has_left = each(false, true)
  with_services(() => {
    link = send_form("ann@x", ["news"])
    happen("landing", link)
    move("landing", "ann@x", "anna@y")
    _ = synced()
    if has_left { leave("landing", "anna@y") }
    happen("landing", link)
    expect synced()
      == "landing: remove ann@x\n" + if has_left { "mailer: remove anna@y\n" } else { "" }
    expect lists() == on_both(if has_left { "" } else { "anna@y:news" })
    expect Peers.welcomed == ["anna@y"]
  })
}

test "an old form that's confirmed late changes neither the address nor the topics" {
  with_services(() => {
    link = send_form("ann@x", ["offers"])
    wait(1h)
    join("ann@x")
    move("landing", "ann@x", "anna@y")
    join("anna@y", ["tips"])
    happen("landing", link)
    _ = synced()
    expect lists() == on_both("anna@y:tips")
  })
}

test "a link whose form was sent too close to a move leaves neither address on a list" {
  with_services(() => {
    join("ann@x")
    _ = synced()
    link = send_form("ann@x", ["news"])
    wait(2m)
    move("mailer", "ann@x", "anna@y")
    happen("landing", link)
    _ = synced()
    expect lists() == on_both("")
  })
}
