// Compares the command with a model, on generated stories.
import random { Rng }
import server/scenarios { Peers, remove_file, run_command, wait }
import /src/event { Side }
import /src/main { with_services }
import /src/stories { pick }
import ./support/acts {
  erase_by_hand, happen, happen_ahead, happen_unseen, join, join_now, leave, move,
}
import ./support/commands { erased, lists, on_both, synced, synced_in_part }
import ./support/data_folder { Backup, back_up, folder_has, log_path, restore, with_log_denied }
import ./support/fakes { Entry, Flaw, Listing, World }
import ./support/members { Member, Topic, expect_lists_and_welcomes, list_of }

with scenarios
with Peers = World.new()

type Act = join(Topic) | on(Side, Topic) | off(Side, Topic) | move(Side) | leave(Side) | sync
type Acts = List<Act> where it.size <= 12

test "both lists end up as one person's acts say, however the syncs fall between them" (
  acts: Acts,
) {
  set_time_limit(120s)
  with_services(() => {
    _ = synced()
    var address: Text = "ann0@x", is_subscribed = false, wanted = Set<Text>(), welcomes = 0
    for step, act in acts + [Act.sync] {
      match act {
        :join(topic) => {
          join(address, ["{topic.name}"])
          is_subscribed = true
          wanted = Set.of(["{topic.name}"])
        }
        :on(side, topic) => {
          happen(side.name, Entry { address, kind: "topic_on", topic: topic.name })
          wanted.add("{topic.name}")
        }
        :off(side, topic) => {
          happen(side.name, Entry { address, kind: "topic_off", topic: topic.name })
          wanted.retain(other => other != topic.name)
        }
        :move(side) => {
          next = "ann{step + 1}@x"
          move(side.name, address, next)
          address = next
        }
        :leave(side) => {
          leave(side.name, address)
          is_subscribed = false
        }
        :sync => {
          _ = synced()
          is_mailed = is_subscribed and not wanted.is_empty()
          if is_mailed { welcomes = 1 }
          expected = if is_mailed { "{address}:{wanted.keys().sorted().join(",")}" } else { "" }
          expect lists() == on_both(expected)
          expect Peers.welcomed.size == welcomes
        }
      }
    }
  })
}

fn Member.gets_unwanted_mail(self, side: Side) -> Bool {
  Peers.list(side.name).words().any(listing => {
    (address, some(topics)) = listing.cut(':') else panic("a listing has a colon")
    is_wanted = @listing() is not none
      and address == @address()
      and topics.split(',').all(topic => topic == "" or @wanted.has(topic))
    address.starts_with(@name) and not is_wanted
  })
}

fn any_flaw(edit rng: Rng, fields: [Text]) -> Flaw {
  values: List<Text?> = [none, "null", "1.5", "[7]"]
  Flaw {
    fields: Set.of([pick(edit rng, fields), pick(edit rng, fields)]).keys(),
    value: pick(edit rng, values),
  }
}

test "whichever records break, others' removals go on, nothing is granted, and mending loses nothing" {
  set_time_limit(120s)
  var rng = random.new(each(0..60))
  with_services(() => {
    for side in Side.all {
      Peers.set_paging(side.name, pick(edit rng, [1, 2, 5]), pick(edit rng, [1, 1, 3, 1_000_000]))
    }

    _ = synced()
    var members = ["ann", "bob", "eve"].map(name => Member { name })
    var flawed = Set<(Side, Text)>(), ever_mailed = Set<Text>()
    for turn in 1..=6 {
      for _ in 0..3 {
        side = pick(edit rng, Side.all)
        edit member = members[rng.below(3)]
        name = member.name
        member.act(edit rng, side, (edit dice) => if dice.chance(0.2) {
          Peers.garble_last_event(side.name, any_flaw(edit dice, ["seq", "address"]))
          flawed.add((side, name))
        })

        if rng.chance(0.08) {
          flaw = any_flaw(edit rng, ["address", "subscribed", "version"])
          Peers.garble_contact(side.name, member.address(), flaw)
          flawed.add((side, name))
        }
      }

      for side in Side.all {
        if turn < 6 and rng.chance(0.7) { continue }

        Peers.mend_records(side.name)
        flawed.retain(record => record.0 != side)
      }

      if flawed.is_empty() {
        _ = synced()
        expect_lists_and_welcomes(members, edit ever_mailed)
      } else {
        _ = synced_in_part()
        for member in members {
          if flawed.any(record => record.1 == member.name) { continue }
          expect not Side.all.any(side => member.gets_unwanted_mail(side))
        }
      }
    }
  })
}

test "whichever events are hidden, a topic that a sync found missing is off until it's asked for" {
  set_time_limit(120s)
  var rng = random.new(each(0..40))
  with_services(() => {
    all: List<Text> = ["news", "offers", "tips"]
    var ann = Member { name: "ann", is_subscribed: true, wanted: Set.of(all + ["kept"]) }
    join(ann.address(), ann.wanted.keys())
    _ = synced()
    for _ in 0..8 {
      (side, other) = pick(edit rng, [("landing", "mailer"), ("mailer", "landing")])
      is_hidden = rng.chance(0.5)
      topic = pick(edit rng, all)

      // A hidden event costs a topic that was chosen on the other service since the last sync.
      chosen = pick(edit rng, all)
      if rng.chance(0.3) {
        happen(other, Entry { address: ann.address(), kind: "topic_on", topic: chosen })
        if not is_hidden { ann.wanted.add(chosen) }
      }

      var entry = Entry { address: ann.address(), kind: "topic_on", topic }
      match rng.below(4) {
        0 | 1 => {
          entry.kind = "topic_off"
          ann.wanted.retain(name => name != topic)
        }
        2 if not is_hidden => { ann.wanted.add(topic) }
        3 if not is_hidden => {
          ann.moves += 1
          entry = Entry { ..entry, kind: "address_changed", new_address: ann.address() }
        }
        else => entry.topic = "kept"
      }

      if is_hidden { happen_unseen(side, entry) } else { happen(side, entry) }
      run = run_command("sync")
      expect ann.listing() is some(listing) and lists() == on_both(listing)
      expect run.exit_code == 0
      wait(10m)

      // Nobody else can bring one back.
      if rng.chance(0.3) {
        happen(side, Entry { address: ann.address(), kind: "topic_on", by: "staff", topic })
        _ = synced()
        expect ann.listing() == Peers.list(side)
      }
    }
  })
}

// Anything that the person or staff may do to the person's contact, but for a signup.
fn Member.any_change(self, edit rng: Rng) -> Entry {
  Entry {
    address: @address(),
    kind: pick(edit rng, ["unsubscribed", "topic_off", "topic_off", "topic_on", "confirmed"]),
    by: pick(edit rng, ["person", "staff"]),
    topic: pick(edit rng, Topic.all).name,
    topics: ["news", "offers", "kept"],
  }
}

fn Member.count_shown(edit self, change: Entry) {
  match change.kind {
    "unsubscribed" => @is_subscribed = false
    "topic_off" => @wanted.retain(topic => topic != change.topic)
    "topic_on" if change.by == "person" => { @wanted.add(change.topic) }
    else => {}
  }
}

fn Member.count_hidden(edit self, contact: Listing) {
  if not contact.subscribed { @is_subscribed = false }
  @wanted.retain(topic => contact.topics.has(topic))
}

test "whatever a sync finds after a hidden event lasts, until the person asks again" {
  set_time_limit(120s)
  var rng = random.new(each(0..80))
  with_services(() => {
    var ann = Member { name: "ann" }, seen = Set<(Side, Int)>()
    for turn in 0..12 {
      side = pick(edit rng, Side.all)
      change = ann.any_change(edit rng)
      var is_late = false
      match if turn == 0 { 0 } else { rng.below(12) } {
        0 | 1 => {
          ann = Member { ..ann, is_subscribed: true, wanted: Set.of(change.topics) }
          join_now(side.name, ann.address(), change.topics)
          wait(10m)
        }
        2..=6 => {
          is_late = not Peers.is_behind(side.name) and rng.chance(0.3)
          happen_ahead(side.name, change)
        }
        7 => Peers.delete_with_no_event(side.name, ann.address())
        8 => happen(side.name, Entry { address: "zed@x", kind: "signed_up" })
        9 => {
          ann.moves += 1
          move(side.name, change.address, ann.address())
        }
        else => {
          happen(side.name, change)
          ann.count_shown(change)
        }
      }

      found =
        Peers.hidden_contacts(side.name).filter(contact => not seen.has((side, contact.version)))
      seen.extend(found.map(contact => (side, contact.version)))
      var run = run_command("sync")
      wait(10m)

      // One of the command's own writes may have passed a late event over.
      if is_late and Peers.is_behind(side.name) {
        Peers.show_held_back(side.name)
        ann.count_shown(change)
        run = run_command("sync")
        wait(10m)
      } else {
        for contact in found { ann.count_hidden(contact) }
      }

      if ann.is_subscribed and Side.all.any(other => Peers.is_behind(other.name)) {
        expect not run.stdout.contains(" add ")
      } else {
        expect run.exit_code == 0 and lists() == on_both(ann.listing() else "")
      }
    }
  })
}

test "whoever is erased and whatever follows, the lists, the welcomes and the folder are right" {
  set_time_limit(120s)
  var rng = random.new(each(0..60))
  with_services(() => {
    if rng.chance(0.5) { Peers.hide_erased_events() }

    _ = synced()
    var members = ["ann", "bob", "eve"].map(name => Member { name })
    var unreadable = Set<Text>(), ever_mailed = Set<Text>()
    for _ in 0..16 {
      side = pick(edit rng, Side.all)
      edit member = members[rng.below(3)]
      addresses = List.filled_by(member.moves + 1, moves => "{member.name}{moves}@x")
      match rng.below(8) {
        0 | 1 => {
          // Nobody can be erased until a service knows them.
          happen(side.name, Entry { address: member.address(), kind: "signed_up", by: "staff" })
          if rng.chance(0.5) {
            _ = erased(pick(edit rng, addresses))
          } else {
            erase_by_hand(side.name, pick(edit rng, addresses))
          }

          member.is_subscribed = false
          unreadable.extend(addresses)
        }
        2 => {
          leave(side.name, pick(edit rng, addresses))
          member.is_subscribed = false
        }
        else => {
          var is_broken = false
          member.act(edit rng, side, (edit dice) => if dice.chance(0.15) {
            Peers.garble_last_event(side.name, any_flaw(edit dice, ["seq", "address"]))
            is_broken = true
          })

          if is_broken { _ = synced_in_part() }
          Peers.mend_records(side.name)
          if member.is_subscribed { unreadable.retain(address => address != member.address()) }
        }
      }

      _ = synced()
      expect_lists_and_welcomes(members, edit ever_mailed)
      expect not unreadable.any(address => folder_has(address))
    }
  })
}

test "whenever the folder is lost or restored, nobody who was erased is mailed until they sign up" {
  set_time_limit(120s)
  var rng = random.new(each(0..40))
  with_services(() => {
    if rng.chance(0.5) { Peers.hide_erased_events() }

    var members =
      ["ann", "bob"].map(name => Member { name, is_subscribed: true, wanted: Set.of(["news"]) })

    for member in members { join(member.address()) }
    _ = synced()
    var backups: List<Backup> = [Backup {}, back_up()]
    var unreadable = Set<Text>()
    for _ in 0..12 {
      edit member = members[rng.below(2)]
      if member.is_subscribed and rng.chance(0.6) {
        _ = erased(member.address())
        member.is_subscribed = false
        unreadable.add(member.address())
      } else {
        member = Member {
          ..member,
          is_subscribed: true,
          wanted: Set.of([copy pick(edit rng, Topic.all).name]),
        }

        join_now(pick(edit rng, Side.all).name, member.address(), member.wanted.keys())
        unreadable.retain(address => address != member.address())
        wait(10m)
        _ = synced()
      }

      if rng.chance(0.5) { restore(pick(edit rng, backups)) }
      _ = synced()
      expect lists() == on_both(list_of(members))
      expect not unreadable.any(address => folder_has(address)) and synced() == ""
      backups.push(back_up())
    }
  })
}

test "whatever happens to the log between syncs, the lists and the welcomes are right" {
  set_time_limit(120s)
  var rng = random.new(each(0..30))
  with_services(() => {
    _ = synced()
    var members = ["ann", "bob", "eve"].map(name => Member { name }), ever_mailed = Set<Text>()
    for _ in 0..16 {
      side = pick(edit rng, Side.all)
      edit member = members[rng.below(3)]
      if rng.chance(0.2) {
        erase_by_hand(side.name, member.address())
        member.is_subscribed = false
      } else {
        member.act(edit rng, side, (edit _) => {})
      }

      if rng.chance(0.2) { remove_file(log_path) }
      if rng.chance(0.5) {
        with_log_denied(() => {
          run = run_command("sync")
          complaints = run.stderr.count("sync.log")
          expect complaints <= 1 and run.exit_code == complaints
          wait(10m)
        })
      } else {
        _ = synced()
      }

      expect_lists_and_welcomes(members, edit ever_mailed)
    }
  })
}
