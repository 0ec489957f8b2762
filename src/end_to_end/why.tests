// What `why` prints.
import server/scenarios { CommandResult, Peers, run_command }
import /src/main { with_services }
import ./support/acts { happen, join, leave, move, send_form }
import ./support/commands { synced }
import ./support/fakes { Entry, World }

with scenarios
with Peers = World.new()

test "why prints just the events that justify mailing an address" {
  with_services(() => {
    join("ann@x", ["offers"])
    leave("mailer", "ann@x")
    for other in 0..6 { join("other{other}@x") }
    join("ann@x")
    happen("mailer", Entry { address: "ann@x", kind: "topic_on", topic: "events" })
    move("landing", "ann@x", "anna@y")
    expect run_command("why Anna@Y") == CommandResult {
      stdout: """
        Mail anna@y about events, news.
          2027-03-01T10:20:00.000Z landing #15: ann@x signed up for [news]
          2027-03-01T10:20:00.000Z landing #16: ann@x confirmed signup #15
          2027-03-01T10:30:00.000Z mailer #2: ann@x turned on events
          2027-03-01T10:40:00.000Z landing #17: ann@x moved to anna@y

        """,
    }

    moved = run_command("why ann@x")
    expect moved.exit_code == 1
    expect moved.stdout.starts_with("Don't mail ann@x: they moved to anna@y.\n")
  })
}

test "why also prints the signup that reopened an address after a bounce" {
  with_services(() => {
    happen("mailer", Entry { address: "anna@y", kind: "bounced", by: "mailer" })
    join("anna@y", ["events"])
    join("ann@x")
    move("landing", "ann@x", "anna@y")
    expect run_command("why anna@y").stdout == """
      Mail anna@y about news.
        2027-03-01T09:10:00.000Z landing #1: anna@y signed up for [events]
        2027-03-01T09:10:00.000Z landing #2: anna@y confirmed signup #1
        2027-03-01T09:20:00.000Z landing #3: ann@x signed up for [news]
        2027-03-01T09:20:00.000Z landing #4: ann@x confirmed signup #3
        2027-03-01T09:30:00.000Z landing #5: ann@x moved to anna@y

      """
  })
}

test "why gives the reason and the whole history if an address mustn't be mailed" {
  with_services(() => {
    join("ann@x", ["a\nb"])
    happen("mailer", Entry { address: "ann@x", kind: "unsubscribed", by: "staff" })
    expect run_command("why ann@x") == CommandResult {
      exit_code: 1,
      stdout: """
        Don't mail ann@x: they unsubscribed, and have no confirmed signup that's certainly later.
          2027-03-01T09:00:00.000Z landing #1: ann@x signed up for [a\u{fffd}b]
          2027-03-01T09:00:00.000Z landing #2: ann@x confirmed signup #1
          2027-03-01T09:10:00.000Z mailer #1: ann@x unsubscribed (not by the person)

        """,
    }

    expect run_command("why bob@x")
      == CommandResult { exit_code: 1, stdout: "Don't mail bob@x: neither service knows it.\n" }
  })
}

// Returns the first line that `why` prints, for an address that mustn't be mailed.
fn refusal_of(address: Str) -> Text {
  run = run_command("why {address}")
  expect run.exit_code == 1
  run.stdout.lines()[0]
}

test "someone who has turned every topic off leaves both lists, and why says so" {
  with_services(() => {
    address: Text = "ann@example.com"
    join(address, ["news", "offers"])
    _ = synced()
    for topic in ["news", "offers"] {
      happen("mailer", Entry { address, kind: "topic_off", topic })
    }

    expect Peers.list("mailer") == "ann@example.com:"
    expect synced() == "landing: remove ann@example.com\nmailer: remove ann@example.com\n"
    expect refusal_of(address)
      == "Don't mail ann@example.com: there's no topic that they certainly want."
  })
}

test "why names a bounce, and a form that wasn't confirmed" {
  with_services(() => {
    join("ann@example.com")
    _ = synced()
    happen("mailer", Entry { address: "ann@example.com", kind: "bounced", by: "mailer" })
    _ = send_form("bob@example.com", ["news"])
    expect refusal_of("ann@example.com") == "Don't mail ann@example.com: their address bounced."
    expect refusal_of("bob@example.com")
      == "Don't mail bob@example.com: there's no confirmed signup."
  })
}
