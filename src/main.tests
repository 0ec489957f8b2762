// These tests run the real main against two fake services. Each begins on 2027-03-01 at 09:00 UTC.
import random { Rng }
import time
import server/scenarios {
  Behavior, PeerResponse, Peers, main_host, peer_address, read_file, remove_file, run_command,
  set_peer_behavior, wait, write_file,
}
import ./event { Side }
import ./stories { pick }
import ./end_to_end/support/acts {
  erase_by_hand, happen, happen_ahead, happen_unseen, import_by_hand, join, join_now, leave, move,
}
import ./end_to_end/support/ann_and_bob {
  ann_after, ann_before, ann_for_tips, bob_alone, erasure_lines, has_only_bob, is_clean,
  with_ann_and_bob,
}
import ./end_to_end/support/commands {
  dry_run_of, erased, lists, on_both, printed, synced, synced_in_part,
}
import ./end_to_end/support/data_folder {
  Backup, back_up, folder_has, log_path, logged, restore, with_log_denied, without_times,
}
import ./end_to_end/support/fakes { Entry, Flaw, Listing, World }
import ./end_to_end/support/members { Member, Topic, expect_lists_and_welcomes, list_of }

with scenarios
with Peers = World.new()

pub fn with_services(scene: fn()) {
  variables: [Str] = [
    "LANDING_URL={peer_address("landing")}",
    "LANDING_TOKEN=landing-token",
    "MAILER_URL={peer_address("mailer")}",
    "MAILER_TOKEN=mailer-token",
  ]
  scenarios.run(main, autostart: false, settings: variables, scene)
}

test "a missing setting or a wrong command line exits with 2" {
  scenarios.run(main, autostart: false, () => {
    run = run_command("why ann@x")
    expect run.exit_code == 2 and run.stderr.contains("LANDING_URL")
    expect run_command("why").exit_code == 2
  })
}

// ## Dry runs

test "a dry run prints what a sync then writes, and changes nothing" {
  with_services(() => {
    join("ann@x")
    join("bob@x", ["news", "offers"])
    import_by_hand("bob@x")
    import_by_hand("cy@x")
    planned = run_command("sync --dry-run")
    expect planned.exit_code == 0
    expect planned.stdout.lines() == [
      "mailer: remove cy@x",
      "mailer: add ann@x to news",
      "mailer: add bob@x to news, offers",
      "mailer: welcome ann@x",
    ]
    expect Peers.list("mailer") == "bob@x:news cy@x:news" and read_file("data/history.json") is none
    expect synced() == planned.stdout
  })
}

// ## The log

// Runs a sync, and returns the lines that it added to the log, whose times have to lie within it.
fn logged_by_sync(exit_code: Int = 0) -> List<Text> {
  (earlier, began) = (read_file(log_path) else "", Clock.now())
  expect run_command("sync").exit_code == exit_code

  log = read_file(log_path) else ""
  expect log.starts_with(earlier)
  added = log[earlier.size..]
  for line in added.lines() {
    expect line[19..21] == "Z "
    expect time.parse(line[..20]) is some(at) and began - 1s < at <= Clock.now()
  }

  wait(1h)
  without_times(added)
}

const anns_arrival: List<Text> = [
  "mailer: add ann@example.com to news, offers",
  "mailer: welcome ann@example.com",
]

const bobs_arrival: List<Text> = [
  "mailer: add bob@example.com to news",
  "mailer: welcome bob@example.com",
]

fn with_ann_logged(scene: fn()) {
  with_services(() => {
    join("ann@example.com", ["news", "offers"])
    expect dry_run_of("sync").exit_code == 0 and read_file(log_path) is none
    expect logged_by_sync() == anns_arrival
    scene()
  })
}

test "a sync logs what it prints, and an idle one, why and dry runs leave the log as it was" {
  with_ann_logged(() => {
    log = read_file(log_path)
    expect logged_by_sync().is_empty()
    join("bob@example.com")
    for command in ["why ann@example.com", "sync --dry-run", "erase ann@example.com --dry-run"] {
      expect run_command(command).exit_code == 0 and read_file(log_path) == log
    }
  })
}

test "neither an idle sync nor erase makes a log" {
  with_services(() => {
    _ = synced()
    join("ann@x")
    Peers.break_action("mailer erasures", 500)
    expect run_command("erase ann@x").stdout == "landing: remove ann@x\nlanding: erase ann@x\n"
    Peers.accept_all_writes()
    _ = erased("ann@x")
    expect read_file(log_path) is none
  })
}

test "each sync carries on at the log's end" {
  with_ann_logged(() => {
    happen("mailer", Entry { address: "ann@example.com", kind: "topic_off", topic: "offers" })
    expect logged_by_sync() == ["landing: remove ann@example.com from offers"]
    leave("landing", "ann@example.com")
    expect logged_by_sync() == ["mailer: remove ann@example.com"]
  })
}

test "a welcome in doubt has a line in the log alone, and a refused one has none" {
  is_in_doubt = each(false, true)
  with_services(() => {
    join("ann@example.com")
    response: PeerResponse = if is_in_doubt { :drop } else { :status(429) }
    set_peer_behavior("mailer", Behavior { path: "/welcomes", response })
    run = run_command("sync")
    expect (run.exit_code, run.stdout) == (1, "mailer: add ann@example.com to news\n")

    set_peer_behavior("mailer", Behavior { path: "/welcomes" })
    if is_in_doubt {
      expect logged() == printed(run.stdout + "mailer: welcome ann@example.com (in doubt)")
      expect logged_by_sync().is_empty()
    } else {
      expect logged() == printed(run.stdout)
      expect logged_by_sync() == ["mailer: welcome ann@example.com"]
    }
  })
}

test "any other write that's refused, or whose reply is lost, has no line" {
  response = each(PeerResponse.drop, PeerResponse.status(409), PeerResponse.status(500))
  with_services(() => {
    join("ann@x")
    import_by_hand("bob@x")
    erase_by_hand("mailer", "cy@x")
    for path in ["/subscriptions", "/removals", "/erasures"] {
      set_peer_behavior("mailer", Behavior { path, response })
    }

    expect logged_by_sync(exit_code: 1) == ["landing: erase cy@x"]
  })
}

test "while a record is broken, the log gains just the removals" {
  with_ann_logged(() => {
    leave("mailer", "ann@example.com")
    join("bob@example.com")
    happen("landing", Entry { address: "cy@x", kind: "signed_up" })
    Peers.garble_last_event("landing", Flaw { fields: ["address"] })
    expect logged_by_sync(exit_code: 3) == ["landing: remove ann@example.com"]
  })
}

test "a run that loses its services keeps the lines for what it did" {
  with_ann_logged(() => {
    join("bob@example.com")
    Peers.go_down_after_writes(1)
    expect logged_by_sync(exit_code: 3) == bobs_arrival[..1]
  })
}

test "a deleted log is begun again, and nobody is welcomed twice" {
  with_ann_logged(() => {
    remove_file(log_path)
    join("bob@example.com")
    expect logged_by_sync() == bobs_arrival
    expect Peers.welcomed == ["ann@example.com", "bob@example.com"]
  })
}

test "a sync that can't write the log complains once, carries on, and exits with 1" {
  with_ann_logged(() => {
    remove_file(log_path)
    main_host().edit_disk((edit disk) => { disk.folders[log_path] = true })
    leave("mailer", "ann@example.com")
    join("bob@example.com")
    run = run_command("sync")
    lines = printed(run.stdout)
    expect lines[0] == "landing: remove ann@example.com" and lines[1..] == bobs_arrival
    expect run.exit_code == 1 and run.stderr.lines().size == 1 and run.stderr.contains("sync.log")
    expect lists() == on_both(bob_alone) and synced() == ""

    leave("mailer", "bob@example.com")
    Peers.garble_contact("mailer", "ann@example.com", Flaw { fields: ["version"] })
    expect synced_in_part() == "landing: remove bob@example.com\n"
  })
}

// Ann drops a topic, and Bob joins.
fn with_three_writes_due(scene: fn()) {
  with_ann_logged(() => {
    happen("mailer", Entry { address: "ann@example.com", kind: "topic_off", topic: "offers" })
    join("bob@example.com")
    scene()
  })
}

// Returns a line for each write that the services show to have been made in that scene.
fn writes_made() -> List<Text> {
  var lines = copy anns_arrival
  if not Peers.list("landing").contains("offers") {
    lines.push("landing: remove ann@example.com from offers")
  }

  if Peers.list("mailer").contains("bob@example.com") { lines.push(bobs_arrival[0]) }
  if Peers.welcomed.has("bob@example.com") { lines.push(bobs_arrival[1]) }
  lines
}

test "a sync that's killed loses at most its last line" {
  with_three_writes_due(() => {
    _ = simulate(only: [:crash], () => run_command("sync"))
    wait(10m)
    made = writes_made()
    expect logged() == made or logged() == made[..made.size - 1]
  })
}

test "whatever fails, the log keeps its old lines, and says nothing that wasn't done" {
  set_time_limit(120s)
  with_three_writes_due(() => {
    run = simulate(() => run_command("sync"))
    wait(10m)
    if run.exit_code == 0 { expect logged() == anns_arrival + printed(run.stdout) }

    import_by_hand("cy@x")
    next = printed(synced())
    (lines, made) = (logged(), writes_made())
    expect lines[..2] == anns_arrival and lines.last_items(next.size) == next
    expect Set.of(lines).size == lines.size
    for line in lines[..lines.size - next.size] {
      expect made.has(line) or line == "mailer: welcome bob@example.com (in doubt)"
    }
  })
}

// ## Erasing from the log

const line_about_bob = "2027-02-01T09:00:00Z mailer: welcome bob@example.com\n"

fn write_old_log() {
  write_file(
    log_path,
    "2027-02-01T08:00:00Z mailer: add {ann_before} to news, offers\n"
      + line_about_bob
      + "2027-02-01T10:00:00Z landing: remove Ann@Example.org\n",
  )
}

test "an erasure takes just that person's lines out of the log, and does again after a restore" {
  with_ann_and_bob(() => {
    for _ in 0..2 {
      write_old_log()
      _ = erased()
      expect read_file(log_path) == line_about_bob and is_clean()
    }
  })
}

test "a pending erasure's lines are logged, and none is left or added once it's finished" {
  with_ann_and_bob(() => {
    erase_by_hand("mailer", ann_after)
    Peers.break_action("mailer erasures", 500)
    expect logged_by_sync(exit_code: 1) == erasure_lines.filter(line => line.starts_with("landing"))

    Peers.accept_all_writes()
    _ = synced()
    expect logged() == bobs_arrival

    import_by_hand(ann_after)
    expect synced() == "mailer: remove ann@example.org\n" and logged() == bobs_arrival
  })
}

test "someone who comes back is logged again, and keeps those lines when another is erased" {
  with_ann_and_bob(() => {
    _ = erased()
    join(ann_after, ["tips"])
    _ = synced()
    _ = erased("bob@example.com")
    expect logged() == ["mailer: add ann@example.org to tips"]
  })
}

test "an address leaves the log once a mended event links it to an erased one" {
  with_ann_and_bob(() => {
    _ = erased()
    import_by_hand(ann_after)
    change = Entry { address: ann_after, kind: "address_changed", new_address: "ann@example.net" }
    happen("mailer", Entry { ..change, by: "staff" })
    Peers.garble_last_event("mailer", Flaw { fields: ["address"] })
    expect logged_by_sync(exit_code: 3) == ["mailer: remove ann@example.net"]

    Peers.mend_records("mailer")
    expect synced() == "" and is_clean() and logged() == bobs_arrival
  })
}

test "a log that can't be cleaned is reported by each run, until a sync has cleaned it" {
  (command, is_deleted) = (each("sync", "erase ann@example.com"), each(false, true))
  with_ann_and_bob(() => {
    write_old_log()
    erase_by_hand("mailer", ann_after)
    with_log_denied(
      () => for run in [run_command(command), run_command("sync")] {
        expect run.exit_code == 1 and not run.stdout.contains("data: erase")
        expect run.stderr.count("sync.log") == 1 and has_only_bob()
      }
    )

    if is_deleted { remove_file(log_path) }
    expect synced() == "" and is_clean()
    expect is_deleted or read_file(log_path) == line_about_bob
    with_log_denied(() => { expect synced() == "" })
  })
}

test "a log that can't be cleaned doesn't keep someone who was erased from coming back" {
  with_ann_and_bob(() => {
    write_old_log()
    with_log_denied(() => {
      expect run_command("erase {ann_before}").exit_code == 1
      wait(1h)
      join(ann_after, ["tips"])
      expect run_command("sync").stdout == "mailer: add ann@example.org to tips\n"
    })

    expect synced() == ""
      and lists() == on_both(ann_for_tips)
      and read_file(log_path) == line_about_bob
  })
}

test "whatever fails as the log is cleaned, others' lines stay, and no copy outlasts their erasure" {
  set_time_limit(120s)
  with_services(() => {
    join(ann_before)
    join("bob@example.com")
    _ = synced()
    _ = simulate(() => run_command("erase {ann_before}"))
    wait(10m)
    expect logged().filter(line => not line.contains(ann_before)) == bobs_arrival

    remove_file(log_path)
    _ = erased("bob@example.com")
    expect not folder_has("bob@example.com")
  })
}

// ## Generated lives

type Act = join(Topic) | on(Side, Topic) | off(Side, Topic) | move(Side) | leave(Side) | sync
type Acts = List<Act> where it.size <= 12

test "both lists end up as one person's acts say, however the syncs fall between them" (
  acts: Acts,
) {
  set_time_limit(120s)
  with_services(() => {
    _ = synced()
    var address: Text = "ann0@x", is_subscribed = false, wanted = Set<Text>(), welcomes = 0
    for step, act in acts + [Act.sync] {
      match act {
        :join(topic) => {
          join(address, ["{topic.name}"])
          is_subscribed = true
          wanted = Set.of(["{topic.name}"])
        }
        :on(side, topic) => {
          happen(side.name, Entry { address, kind: "topic_on", topic: topic.name })
          wanted.add("{topic.name}")
        }
        :off(side, topic) => {
          happen(side.name, Entry { address, kind: "topic_off", topic: topic.name })
          wanted.retain(other => other != topic.name)
        }
        :move(side) => {
          next = "ann{step + 1}@x"
          move(side.name, address, next)
          address = next
        }
        :leave(side) => {
          leave(side.name, address)
          is_subscribed = false
        }
        :sync => {
          _ = synced()
          is_mailed = is_subscribed and not wanted.is_empty()
          if is_mailed { welcomes = 1 }
          expected = if is_mailed { "{address}:{wanted.keys().sorted().join(",")}" } else { "" }
          expect lists() == on_both(expected)
          expect Peers.welcomed.size == welcomes
        }
      }
    }
  })
}

fn Member.gets_unwanted_mail(self, side: Side) -> Bool {
  Peers.list(side.name).words().any(listing => {
    (address, some(topics)) = listing.cut(':') else panic("a listing has a colon")
    is_wanted = @listing() is not none
      and address == @address()
      and topics.split(',').all(topic => topic == "" or @wanted.has(topic))
    address.starts_with(@name) and not is_wanted
  })
}

fn any_flaw(edit rng: Rng, fields: [Text]) -> Flaw {
  values: List<Text?> = [none, "null", "1.5", "[7]"]
  Flaw {
    fields: Set.of([pick(edit rng, fields), pick(edit rng, fields)]).keys(),
    value: pick(edit rng, values),
  }
}

test "whichever records break, others' removals go on, nothing is granted, and mending loses nothing" {
  set_time_limit(120s)
  var rng = random.new(each(0..60))
  with_services(() => {
    for side in Side.all {
      Peers.set_paging(side.name, pick(edit rng, [1, 2, 5]), pick(edit rng, [1, 1, 3, 1_000_000]))
    }

    _ = synced()
    var members = ["ann", "bob", "eve"].map(name => Member { name })
    var flawed = Set<(Side, Text)>(), ever_mailed = Set<Text>()
    for turn in 1..=6 {
      for _ in 0..3 {
        side = pick(edit rng, Side.all)
        edit member = members[rng.below(3)]
        name = member.name
        member.act(edit rng, side, (edit dice) => if dice.chance(0.2) {
          Peers.garble_last_event(side.name, any_flaw(edit dice, ["seq", "address"]))
          flawed.add((side, name))
        })

        if rng.chance(0.08) {
          flaw = any_flaw(edit rng, ["address", "subscribed", "version"])
          Peers.garble_contact(side.name, member.address(), flaw)
          flawed.add((side, name))
        }
      }

      for side in Side.all {
        if turn < 6 and rng.chance(0.7) { continue }

        Peers.mend_records(side.name)
        flawed.retain(record => record.0 != side)
      }

      if flawed.is_empty() {
        _ = synced()
        expect_lists_and_welcomes(members, edit ever_mailed)
      } else {
        _ = synced_in_part()
        for member in members {
          if flawed.any(record => record.1 == member.name) { continue }
          expect not Side.all.any(side => member.gets_unwanted_mail(side))
        }
      }
    }
  })
}

test "whichever events are hidden, a topic that a sync found missing is off until it's asked for" {
  set_time_limit(120s)
  var rng = random.new(each(0..40))
  with_services(() => {
    all: List<Text> = ["news", "offers", "tips"]
    var ann = Member { name: "ann", is_subscribed: true, wanted: Set.of(all + ["kept"]) }
    join(ann.address(), ann.wanted.keys())
    _ = synced()
    for _ in 0..8 {
      (side, other) = pick(edit rng, [("landing", "mailer"), ("mailer", "landing")])
      is_hidden = rng.chance(0.5)
      topic = pick(edit rng, all)

      // A hidden event costs a topic that was chosen on the other service since the last sync.
      chosen = pick(edit rng, all)
      if rng.chance(0.3) {
        happen(other, Entry { address: ann.address(), kind: "topic_on", topic: chosen })
        if not is_hidden { ann.wanted.add(chosen) }
      }

      var entry = Entry { address: ann.address(), kind: "topic_on", topic }
      match rng.below(4) {
        0 | 1 => {
          entry.kind = "topic_off"
          ann.wanted.retain(name => name != topic)
        }
        2 if not is_hidden => { ann.wanted.add(topic) }
        3 if not is_hidden => {
          ann.moves += 1
          entry = Entry { ..entry, kind: "address_changed", new_address: ann.address() }
        }
        else => entry.topic = "kept"
      }

      if is_hidden { happen_unseen(side, entry) } else { happen(side, entry) }
      run = run_command("sync")
      expect ann.listing() is some(listing) and lists() == on_both(listing)
      expect run.exit_code == 0
      wait(10m)

      // Nobody else can bring one back.
      if rng.chance(0.3) {
        happen(side, Entry { address: ann.address(), kind: "topic_on", by: "staff", topic })
        _ = synced()
        expect ann.listing() == Peers.list(side)
      }
    }
  })
}

// Anything that the person or staff may do to the person's contact, but for a signup.
fn Member.any_change(self, edit rng: Rng) -> Entry {
  Entry {
    address: @address(),
    kind: pick(edit rng, ["unsubscribed", "topic_off", "topic_off", "topic_on", "confirmed"]),
    by: pick(edit rng, ["person", "staff"]),
    topic: pick(edit rng, Topic.all).name,
    topics: ["news", "offers", "kept"],
  }
}

fn Member.count_shown(edit self, change: Entry) {
  match change.kind {
    "unsubscribed" => @is_subscribed = false
    "topic_off" => @wanted.retain(topic => topic != change.topic)
    "topic_on" if change.by == "person" => { @wanted.add(change.topic) }
    else => {}
  }
}

fn Member.count_hidden(edit self, contact: Listing) {
  if not contact.subscribed { @is_subscribed = false }
  @wanted.retain(topic => contact.topics.has(topic))
}

test "whatever a sync finds after a hidden event lasts, until the person asks again" {
  set_time_limit(120s)
  var rng = random.new(each(0..80))
  with_services(() => {
    var ann = Member { name: "ann" }, seen = Set<(Side, Int)>()
    for turn in 0..12 {
      side = pick(edit rng, Side.all)
      change = ann.any_change(edit rng)
      var is_late = false
      match if turn == 0 { 0 } else { rng.below(12) } {
        0 | 1 => {
          ann = Member { ..ann, is_subscribed: true, wanted: Set.of(change.topics) }
          join_now(side.name, ann.address(), change.topics)
          wait(10m)
        }
        2..=6 => {
          is_late = not Peers.is_behind(side.name) and rng.chance(0.3)
          happen_ahead(side.name, change)
        }
        7 => Peers.delete_with_no_event(side.name, ann.address())
        8 => happen(side.name, Entry { address: "zed@x", kind: "signed_up" })
        9 => {
          ann.moves += 1
          move(side.name, change.address, ann.address())
        }
        else => {
          happen(side.name, change)
          ann.count_shown(change)
        }
      }

      found =
        Peers.hidden_contacts(side.name).filter(contact => not seen.has((side, contact.version)))
      seen.extend(found.map(contact => (side, contact.version)))
      var run = run_command("sync")
      wait(10m)

      // One of the command's own writes may have passed a late event over.
      if is_late and Peers.is_behind(side.name) {
        Peers.show_held_back(side.name)
        ann.count_shown(change)
        run = run_command("sync")
        wait(10m)
      } else {
        for contact in found { ann.count_hidden(contact) }
      }

      if ann.is_subscribed and Side.all.any(other => Peers.is_behind(other.name)) {
        expect not run.stdout.contains(" add ")
      } else {
        expect run.exit_code == 0 and lists() == on_both(ann.listing() else "")
      }
    }
  })
}

test "whoever is erased and whatever follows, the lists, the welcomes and the folder are right" {
  set_time_limit(120s)
  var rng = random.new(each(0..60))
  with_services(() => {
    if rng.chance(0.5) { Peers.hide_erased_events() }

    _ = synced()
    var members = ["ann", "bob", "eve"].map(name => Member { name })
    var unreadable = Set<Text>(), ever_mailed = Set<Text>()
    for _ in 0..16 {
      side = pick(edit rng, Side.all)
      edit member = members[rng.below(3)]
      addresses = List.filled_by(member.moves + 1, moves => "{member.name}{moves}@x")
      match rng.below(8) {
        0 | 1 => {
          // Nobody can be erased until a service knows them.
          happen(side.name, Entry { address: member.address(), kind: "signed_up", by: "staff" })
          if rng.chance(0.5) {
            _ = erased(pick(edit rng, addresses))
          } else {
            erase_by_hand(side.name, pick(edit rng, addresses))
          }

          member.is_subscribed = false
          unreadable.extend(addresses)
        }
        2 => {
          leave(side.name, pick(edit rng, addresses))
          member.is_subscribed = false
        }
        else => {
          var is_broken = false
          member.act(edit rng, side, (edit dice) => if dice.chance(0.15) {
            Peers.garble_last_event(side.name, any_flaw(edit dice, ["seq", "address"]))
            is_broken = true
          })

          if is_broken { _ = synced_in_part() }
          Peers.mend_records(side.name)
          if member.is_subscribed { unreadable.retain(address => address != member.address()) }
        }
      }

      _ = synced()
      expect_lists_and_welcomes(members, edit ever_mailed)
      expect not unreadable.any(address => folder_has(address))
    }
  })
}

test "whenever the folder is lost or restored, nobody who was erased is mailed until they sign up" {
  set_time_limit(120s)
  var rng = random.new(each(0..40))
  with_services(() => {
    if rng.chance(0.5) { Peers.hide_erased_events() }

    var members =
      ["ann", "bob"].map(name => Member { name, is_subscribed: true, wanted: Set.of(["news"]) })

    for member in members { join(member.address()) }
    _ = synced()
    var backups: List<Backup> = [Backup {}, back_up()]
    var unreadable = Set<Text>()
    for _ in 0..12 {
      edit member = members[rng.below(2)]
      if member.is_subscribed and rng.chance(0.6) {
        _ = erased(member.address())
        member.is_subscribed = false
        unreadable.add(member.address())
      } else {
        member = Member {
          ..member,
          is_subscribed: true,
          wanted: Set.of([copy pick(edit rng, Topic.all).name]),
        }

        join_now(pick(edit rng, Side.all).name, member.address(), member.wanted.keys())
        unreadable.retain(address => address != member.address())
        wait(10m)
        _ = synced()
      }

      if rng.chance(0.5) { restore(pick(edit rng, backups)) }
      _ = synced()
      expect lists() == on_both(list_of(members))
      expect not unreadable.any(address => folder_has(address)) and synced() == ""
      backups.push(back_up())
    }
  })
}

test "whatever happens to the log between syncs, the lists and the welcomes are right" {
  set_time_limit(120s)
  var rng = random.new(each(0..30))
  with_services(() => {
    _ = synced()
    var members = ["ann", "bob", "eve"].map(name => Member { name }), ever_mailed = Set<Text>()
    for _ in 0..16 {
      side = pick(edit rng, Side.all)
      edit member = members[rng.below(3)]
      if rng.chance(0.2) {
        erase_by_hand(side.name, member.address())
        member.is_subscribed = false
      } else {
        member.act(edit rng, side, (edit _) => {})
      }

      if rng.chance(0.2) { remove_file(log_path) }
      if rng.chance(0.5) {
        with_log_denied(() => {
          run = run_command("sync")
          complaints = run.stderr.count("sync.log")
          expect complaints <= 1 and run.exit_code == complaints
          wait(10m)
        })
      } else {
        _ = synced()
      }

      expect_lists_and_welcomes(members, edit ever_mailed)
    }
  })
}
