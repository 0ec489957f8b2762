// Taking people off the lists.
import tasks
import server/scenarios { Behavior, Peers, main_host, run_command, set_peer, set_peer_behavior }
import /src/event { Side }
import /src/main { with_services }
import ./support/acts { happen, happen_ahead, import_by_hand, join, leave, move, turning }
import ./support/commands { lists, on_both, printed, synced }
import ./support/data_folder { log_path, logged }
import ./support/fakes { Entry, World }

with scenarios
with Peers = World.new()

test "an unsubscribe, a bounce and a dropped topic each reach the other service" {
  with_services(() => {
    for address in ["ann@x", "bob@x", "cy@x", "di@x"] {
      join(address, ["news", "offers"])
      import_by_hand(address, ["news", "offers"])
    }

    leave("landing", "ann@x")
    happen("mailer", Entry { address: "bob@x", kind: "bounced", by: "mailer" })
    happen("mailer", Entry { address: "cy@x", kind: "topic_off", topic: "offers" })
    expect synced()
      == "mailer: remove ann@x\nlanding: remove bob@x\nlanding: remove cy@x from offers\n"
    expect lists() == on_both("cy@x:news di@x:news,offers")
    expect synced() == ""
  })
}

test "an event that repeats a name doesn't hold up the removals" {
  with_services(() => {
    import_by_hand("ann@x")
    event = `{"seq":1,"address":"bob@x","type":"bounced","headers":{"received":1,"received":2}}`
    body = `{"last_seq":1,"events":[` + event + "]}"
    set_peer_behavior("landing", Behavior { path: "/events?after=0", body })
    set_peer_behavior("landing", Behavior {
      path: "/events?after=1",
      body: `{"last_seq":1,"events":[]}`,
    })

    expect synced() == "mailer: remove ann@x\n"
  })
}

test "two people whose old addresses were blanked aren't taken for one" {
  with_services(() => {
    join("ann@x")
    join("bob@x")
    _ = synced()
    move("mailer", "", "ann@x")
    move("mailer", "", "bob@x")
    _ = run_command("sync")
    expect Peers.list("landing") == "ann@x:news bob@x:news"
  })
}

test "a removal uses the service's own spelling" {
  with_services(() => {
    join("ann@x")
    import_by_hand("Ann@X")
    leave("landing", "ann@x")
    expect synced() == "mailer: remove Ann@X\n"
  })
}

test "a removal that fails doesn't hold up the others" {
  with_services(() => {
    import_by_hand("ann@x")
    import_by_hand("bob@x")
    Peers.break_address("ann@x", each(422, 500))
    run = run_command("sync")
    expect (run.exit_code, run.stdout) == (1, "mailer: remove bob@x\n")
    expect run.stderr.contains("mailer: can't remove ann@x")
  })
}

test "a refused removal costs one more request, however many writes came before it" {
  (count, page_size) = (each(10, 60), each(1, 5))
  with_services(() => {
    Peers.set_paging("mailer", page_size, 1)
    for number in 0..count { import_by_hand("p{number}@x") }
    for number in 0..count by 2 { Peers.break_address("p{number}@x", 422) }

    // The list is read twice. Each of its events and each removal's is read once.
    pages = (2 * count + count + count / 2) / page_size
    expect run_command("sync").stdout.lines().size == count / 2
    expect Peers.reads <= pages + 4 + count / 2
  })
}

test "a removal that fails doesn't hold up that of another spelling" {
  with_services(() => {
    import_by_hand("ann@x ")
    import_by_hand("ann@x")
    Peers.break_address("ann@x ", 422)
    expect run_command("sync").stdout == "mailer: remove ann@x\n"
  })
}

// ## Removals that hang

// The command gives up on a call long before this.
const hang = 5m

// Twenty people and then Ann are on both lists. The twenty have left the second service that the
// scene is given, and the first hangs on the first `count` of their removals.
fn with_hanging_removals(count: Int, scene: fn(Str, Str)) {
  (hanging, healthy) = each(("landing", "mailer"), ("mailer", "landing"))
  with_services(() => {
    others = List.filled_by(20, number => "p{number.zero_pad(2)}@x")
    for address in others + ["ann@x"] { join(address, ["news", "offers", "tips"]) }
    _ = synced()
    for address in others { leave(healthy, address) }
    for address in others[..count] { Peers.delay_removal(hanging, address, hang) }
    scene(hanging, healthy)
  })
}

fn removal_time(side: Str, address: Str) -> Moment {
  Peers.times.get("{side} removals {address}") else panic("every removal is tried")
}

test "one service's removals wait for at most one that hangs on the other" {
  count = each(1, 20)
  with_hanging_removals(count, (hanging, healthy) => {
    leave(hanging, "ann@x")
    began = Clock.now()
    expect run_command("sync").exit_code == 1
    expect removal_time(healthy, "ann@x") - began < 1m
    expect Peers.list(healthy) == "" and Peers.list(hanging).count("@") == count
  })
}

test "removals that only hang at their first attempt don't pile up either" {
  with_hanging_removals(20, (hanging, healthy) => {
    Peers.delay_first_attempts_only()
    leave(hanging, "ann@x")
    began = Clock.now()
    _ = run_command("sync")
    expect removal_time(healthy, "ann@x") - began < 15s
  })
}

test "someone who leaves while removals hang waits for just one of them" {
  delay = each(1s, 39s, 100s)
  with_hanging_removals(20, (hanging, healthy) => {
    (run, left_at) = tasks.all(
      () => run_command("sync"),
      () => {
        _ = tasks.sleep(delay)
        _ = Peers.record(hanging, Entry { address: "ann@x", kind: "unsubscribed" }, Clock.now())
        Clock.now()
      },
    )
    expect run.exit_code == 1 and removal_time(healthy, "ann@x") - left_at < 45s
  })
}

test "a hidden drop that the run's own write passes over waits for just one removal that hangs" {
  with_hanging_removals(20, (hanging, healthy) => {
    happen_ahead(hanging, turning("off", "offers"))
    Peers.delay_removal(hanging, "p00@x", none)
    began = Clock.now()
    expect run_command("sync").exit_code == 1
    expect removal_time(healthy, "ann@x") - began < 1m and Peers.list(healthy) == "ann@x:news,tips"
  })
}

test "a slow service's other removals are made, though the other service goes down meanwhile" {
  with_hanging_removals(2, (hanging, healthy) => {
    (run, _) = tasks.all(
      () => run_command("sync"),
      () => {
        _ = tasks.sleep(5s)
        set_peer(healthy, :down)
      },
    )
    expect run.exit_code == 3 and Peers.list(hanging).count("@") == 3
  })
}

test "when both services are slow, their removals share the log, in whichever order they come" {
  is_denied = each(false, true)
  with_services(() => {
    for number in 0..8 { join("p{number}@x") }
    _ = synced()
    for number in 0..8 { leave(Side.all[number % 2].name, "p{number}@x") }
    Peers.delay_removal("mailer", "p0@x", hang)
    Peers.delay_removal("landing", "p1@x", hang)
    if is_denied {
      main_host().edit_disk((edit disk) => { disk.denied = [log_path] })
    }

    run = simulate(only: [], () => run_command("sync"))
    expect run.exit_code == 1 and lists() == ("p1@x:news", "p0@x:news")
    expect run.stderr.count("sync.log") == if is_denied { 1 } else { 0 }
    expect is_denied or logged().last_items(6) == printed(run.stdout)
  })
}

table Fate | delay: Duration? | cost: Duration {
  accepted | none             | 0s
  refused  | 3s               | 3s
  hung     | hang             | 42s  // four attempts
}

type Fates = List<(Side, Fate)> where it.size <= 16

test "however removals fail on both services, none waits over a minute for the other's" (
  fates: Fates,
) {
  set_time_limit(120s)
  with_services(() => {
    for number in 0..fates.size { join("p{number}@x") }
    _ = synced()
    for number, (side, fate) in fates {
      leave(if side == :landing { "mailer" } else { "landing" }, "p{number}@x")
      Peers.delay_removal(side.name, "p{number}@x", fate.delay)
    }

    began = Clock.now()
    run = run_command("sync")
    failures = fates.count(((_, fate)) => fate != :accepted)
    expect run.exit_code == min(failures, 1) and run.stdout.lines().size == fates.size - failures
    expect logged().last_items(fates.size - failures) == printed(run.stdout)

    var own_delays = Map<Side, Duration>()
    for number, (side, fate) in fates {
      edit own_delay = own_delays.get_or_insert(side, 0s)
      expect removal_time(side.name, "p{number}@x") - began < own_delay + 1m
      own_delay += fate.cost
    }
  })
}
