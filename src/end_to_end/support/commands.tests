// Runs the commands, and reads what they printed and what they left on the lists.
import server/scenarios { CommandResult, Peers, read_file, run_command, wait }
import ./ann_and_bob { ann_before }
import ./fakes { World }

with scenarios
with Peers = World.new()

// Runs a sync that has to succeed, and returns what it printed.
pub fn synced() -> Text {
  run = run_command("sync")
  expect (run.exit_code, run.stderr) == (0, "")
  wait(10m)
  run.stdout
}

// Runs a sync that has to find a broken record, and returns what it printed.
pub fn synced_in_part() -> Text {
  earlier = Peers.writes.size
  run = run_command("sync")
  expect run.exit_code == 3 and run.stderr.contains("only removals were written")
  expect Peers.writes[earlier..].all(write => write.contains(" removals "))
  wait(10m)
  run.stdout
}

// Runs an erasure that has to succeed, and returns what it printed.
pub fn erased(address: Str = ann_before) -> Text {
  run = run_command("erase {address}")
  expect (run.exit_code, run.stderr) == (0, "")
  wait(10m)
  run.stdout
}

// Runs a dry run, which has to change nothing.
pub fn dry_run_of(command: Str) -> CommandResult {
  (saved, writes) = (read_file("data/history.json"), Peers.writes.size)
  run = run_command("{command} --dry-run")
  expect read_file("data/history.json") == saved and Peers.writes.size == writes
  run
}

pub fn is_called_erased(address: Str) -> Bool {
  run = run_command("why {address}")
  (run.exit_code, run.stdout) == (1, "Don't mail {address}: they were erased.\n")
}

pub fn printed(output: Str) -> List<Text> { output.lines().map(line => copy line) }

// Returns who's subscribed on the landing page and on the mailer, as `World.list` writes it.
pub fn lists() -> (Text, Text) { (Peers.list("landing"), Peers.list("mailer")) }

pub fn on_both(list: Text) -> (Text, Text) { (list, list) }
