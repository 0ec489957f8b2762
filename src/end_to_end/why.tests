// What `why` prints.
import server/scenarios { CommandResult, Peers, run_command }
import /src/main { with_services }
import ./support/acts { happen, join, leave, move }
import ./support/fakes { Entry, World }

with scenarios
with Peers = World.new()

test "why prints just the events that justify mailing an address" {
  with_services(() => {
    join("ann@x", ["offers"])
    leave("mailer", "ann@x")
    for other in 0..6 { join("other{other}@x") }
    join("ann@x")
    happen("mailer", Entry { address: "ann@x", kind: "topic_on", topic: "events" })
    move("landing", "ann@x", "anna@y")
    expect run_command("why Anna@Y") == CommandResult {
      stdout: """
        Mail anna@y about events, news.
          2027-03-01T10:20:00.000Z landing #15: ann@x signed up for [news]
          2027-03-01T10:20:00.000Z landing #16: ann@x confirmed signup #15
          2027-03-01T10:30:00.000Z mailer #2: ann@x turned on events
          2027-03-01T10:40:00.000Z landing #17: ann@x moved to anna@y

        """,
    }

    moved = run_command("why ann@x")
    expect moved.exit_code == 1
    expect moved.stdout.starts_with("Don't mail ann@x: they moved to anna@y.\n")
  })
}

test "why also prints the signup that reopened an address after a bounce" {
  with_services(() => {
    happen("mailer", Entry { address: "anna@y", kind: "bounced", by: "mailer" })
    join("anna@y", ["events"])
    join("ann@x")
    move("landing", "ann@x", "anna@y")
    expect run_command("why anna@y").stdout == """
      Mail anna@y about news.
        2027-03-01T09:10:00.000Z landing #1: anna@y signed up for [events]
        2027-03-01T09:10:00.000Z landing #2: anna@y confirmed signup #1
        2027-03-01T09:20:00.000Z landing #3: ann@x signed up for [news]
        2027-03-01T09:20:00.000Z landing #4: ann@x confirmed signup #3
        2027-03-01T09:30:00.000Z landing #5: ann@x moved to anna@y

      """
  })
}

test "why gives the reason and the whole history if an address mustn't be mailed" {
  with_services(() => {
    join("ann@x", ["a\nb"])
    happen("mailer", Entry { address: "ann@x", kind: "unsubscribed", by: "staff" })
    expect run_command("why ann@x") == CommandResult {
      exit_code: 1,
      stdout: """
        Don't mail ann@x: they unsubscribed, and have no confirmed signup that's certainly later.
          2027-03-01T09:00:00.000Z landing #1: ann@x signed up for [a\u{fffd}b]
          2027-03-01T09:00:00.000Z landing #2: ann@x confirmed signup #1
          2027-03-01T09:10:00.000Z mailer #1: ann@x unsubscribed (not by the person)

        """,
    }

    expect run_command("why bob@x")
      == CommandResult { exit_code: 1, stdout: "Don't mail bob@x: neither service knows it.\n" }
  })
}
