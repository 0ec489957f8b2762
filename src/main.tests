// The command line. The other tests that run the real main are in end_to_end/, by subject.
import server/scenarios { CommandResult, Peers, peer_address, read_file, run_command }
import ./end_to_end/support/acts { import_by_hand, join }
import ./end_to_end/support/commands { synced }
import ./end_to_end/support/fakes { World }

with scenarios
with Peers = World.new()

// Lets the scene run the real main against two fake services, from 2027-03-01 at 09:00 UTC.
pub fn with_services(scene: fn()) {
  variables: [Str] = [
    "LANDING_URL={peer_address("landing")}",
    "LANDING_TOKEN=landing-token",
    "MAILER_URL={peer_address("mailer")}",
    "MAILER_TOKEN=mailer-token",
  ]
  scenarios.run(main, autostart: false, settings: variables, scene)
}

test "the help lists the three commands" {
  with_services(() => {
    expect run_command("--help") == CommandResult {
      stdout: """
        usage: consent-sync COMMAND
        Reconciles a landing page's signups with a mailing service.
          sync           write the differences to both services
          why ADDRESS    print the events that justify mailing an address
          erase ADDRESS  erase a person from both services and the data folder
          -h, --help

        """,
    }
  })
}

test "the complaint about a command line names what's wrong" {
  (line, culprit) =
    each(("send", "send"), ("erase", "ADDRESS"), ("why ann@example.com --dry-run", "--dry-run"))
  with_services(() => {
    run = run_command(line)
    expect (run.exit_code, run.stdout) == (2, "") and run.stderr.contains(culprit)
  })
}

test "a missing setting or a wrong command line exits with 2" {
  scenarios.run(main, autostart: false, () => {
    run = run_command("why ann@x")
    expect run.exit_code == 2 and run.stderr.contains("LANDING_URL")
    expect run_command("why").exit_code == 2
  })
}

test "a dry run prints what a sync then writes, and changes nothing" {
  with_services(() => {
    join("ann@x")
    join("bob@x", ["news", "offers"])
    import_by_hand("bob@x")
    import_by_hand("cy@x")
    planned = run_command("sync --dry-run")
    expect planned.exit_code == 0
    expect planned.stdout.lines() == [
      "mailer: remove cy@x",
      "mailer: add ann@x to news",
      "mailer: add bob@x to news, offers",
      "mailer: welcome ann@x",
    ]
    expect Peers.list("mailer") == "bob@x:news cy@x:news" and read_file("data/history.json") is none
    expect synced() == planned.stdout
  })
}
