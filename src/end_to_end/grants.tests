// Putting people on the lists, and welcoming them.
import server/scenarios {
  Behavior, CommandResult, PeerResponse, Peers, run_command, set_peer_behavior,
}
import /src/main { with_services }
import ./support/acts { happen, import_by_hand, join, leave, move }
import ./support/commands { lists, on_both, synced }
import ./support/fakes { Entry, World }

with scenarios
with Peers = World.new()

// ## Additions

test "a confirmed signup reaches the mailer, and one that isn't confirmed doesn't" {
  with_services(() => {
    join("ann@x", ["offers", "news"])
    happen("landing", Entry { address: "bob@x", kind: "signed_up", topics: ["news"] })
    expect synced() == "mailer: add ann@x to news, offers\nmailer: welcome ann@x\n"
    expect Peers.list("mailer") == "ann@x:news,offers"
    expect synced() == ""
  })
}

test "every removal is written before any addition" {
  with_services(() => {
    join("ann@x")
    join("bob@x")
    _ = synced()
    move("mailer", "ann@x", "anna@y")
    happen("landing", Entry { address: "bob@x", kind: "topic_on", topic: "offers" })
    import_by_hand("cy@x")
    expect synced().lines() == [
      "landing: remove ann@x",
      "mailer: remove cy@x",
      "mailer: add bob@x to news, offers",
      "landing: add anna@y to news",
    ]
    expect lists() == on_both("anna@y:news bob@x:news,offers")
  })
}

test "a new address isn't added while the old one can't be removed" {
  with_services(() => {
    join("ann@x")
    _ = synced()
    move("landing", "ann@x", "anna@y")
    join("bob@x")
    Peers.break_address("ann@x", 422)
    expect run_command("sync").exit_code == 1
    expect Peers.list("mailer") == "ann@x:news bob@x:news"
  })
}

test "an addition that a service refuses as out of date isn't reported as made" {
  with_services(() => {
    join("ann@x")
    set_peer_behavior("mailer", Behavior { path: "/subscriptions", response: :status(409) })
    expect run_command("sync")
      == CommandResult { exit_code: 1, stderr: "consent-sync: ann@x is left for the next run\n" }
  })
}

test "an addition and a welcome use the service's own spelling" {
  with_services(() => {
    _ = synced()
    join("ann@x", ["news", "offers"])
    import_by_hand("Ann@X")
    expect synced() == "mailer: add ann@x to news, offers\nmailer: welcome Ann@X\n"
    expect Peers.list("mailer") == "Ann@X:news,offers" and Peers.welcomed == ["Ann@X"]
  })
}

// ## Welcomes

test "a person is welcomed once, though they move, leave and come back" {
  with_services(() => {
    join("ann@x")
    _ = synced()
    move("landing", "ann@x", "anna@y")
    _ = synced()
    leave("mailer", "anna@y")
    _ = synced()
    join("anna@y")
    expect synced() == "mailer: add anna@y to news\n"
    expect Peers.welcomed == ["ann@x"]
  })
}

test "those whom the mailer had before the first run, or has welcomed itself, aren't newcomers" {
  with_services(() => {
    join("ann@x")
    import_by_hand("ann@x")
    _ = synced()
    for address in ["bob@x", "cy@x"] {
      join(address)
      import_by_hand(address)
    }

    happen("mailer", Entry { address: "bob@x", kind: "welcomed", by: "staff" })
    expect synced() == "mailer: welcome cy@x\n"
  })
}

test "someone who had left the mailer before the first run isn't a newcomer when they return" {
  with_services(() => {
    leave("mailer", "ann@x")
    _ = synced()
    join("ann@x")
    expect synced() == "mailer: add ann@x to news\n"
  })
}

test "nobody is welcomed again after the data folder is lost" {
  with_services(() => {
    join("ann@x")
    expect run_command("DATA=lost sync").exit_code == 0
    move("landing", "ann@x", "anna@y")
    _ = synced()
    expect Peers.welcomed == ["ann@x"]
  })
}

test "a welcome that was certainly refused is sent by the next run" {
  status = each(401, 409, 429)
  with_services(() => {
    join("ann@x")
    set_peer_behavior("mailer", Behavior { path: "/welcomes", response: :status(status) })
    expect run_command("sync").exit_code == 1

    set_peer_behavior("mailer", Behavior { path: "/welcomes" })
    expect synced() == "mailer: welcome ann@x\n"
  })
}

test "a welcome in doubt is reported and never repeated, and the others wait for the next run" {
  response = each(PeerResponse.drop, PeerResponse.status(500), PeerResponse.stall)
  with_services(() => {
    join("ann@x")
    join("bob@x")
    set_peer_behavior("mailer", Behavior { path: "/welcomes", response })
    run = run_command("sync")
    expect run.exit_code == 1 and run.stderr.contains("may have been sent")

    set_peer_behavior("mailer", Behavior { path: "/welcomes" })
    expect synced() == "mailer: welcome bob@x\n"
  })
}
