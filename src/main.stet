// consent-sync sync [--dry-run]
// consent-sync why ADDRESS
// consent-sync erase ADDRESS [--dry-run]
//
// LANDING_URL, LANDING_TOKEN, MAILER_URL and MAILER_TOKEN say how to reach the two services, and
// DATA names the folder for what the command remembers.
import cli
import io
import settings
import web
import ./erase_command
import ./eraser { Eraser }
import ./erasure { Unknown }
import ./event { Address }
import ./explain
import ./preview
import ./reporting
import ./services { Services }
import ./session { Session }
import ./survey
import ./sync
import ./sync_log { SyncLog }
import ./warnings { warn }
import ./welcomes { Marks }

// Outside a sync or an erasure, the services are only read.
claim never uses network except [web.Client.get_json, sync.run, erase_command.run]

// There's no way to send a welcome that skips its mark.
claim never uses Services.welcome except [welcomes.send]

// Nor to send an erasure that skips the claims about whose it is.
claim never uses Services.erase except [Eraser.send_one]

// Nor to log a line without asking if its address is unreadable.
claim never uses SyncLog.add except [reporting.report]

// Nor to read everyone without first looking again at the events that were broken.
claim never uses survey.everyone except [Session.read_everyone]

// Reconciles a landing page's signups with a mailing service.
data Options { command: Command }

Options is cli.Cli { command as "COMMAND" }

type Command =
  | sync(WriteOptions)                  // write the differences to both services
  | why(address: Text)                  // print the events that justify mailing an address
  | erase(address: Text, WriteOptions)  // erase a person from both services and the data folder

data WriteOptions is cli.Cli {
  dry_run: Bool,  // only print what would be written
}

table Exit    | code: u8 {
  yes         | 0
  no          | 1
  bad_setting | 2
  failed      | 3
}

fn why(services: Services, folder: Path, address: Address) -> Bool {
  // It prints the whole explanation for this address, and nothing else.
  claim if succeeds {
    last survey.everyone returned everyone
      and result == explain.of(address, everyone).may_mail
      and io.printed() == listing(explain.of(address, everyone).lines())
  }

  // While a record is broken, its only answer is that someone was erased.
  claim if succeeds {
    last survey.everyone returned everyone
      and (survey.nothing_was_broken() or (explain.of(address, everyone).is_erased and not result))
  }

  var session = Session.open(services, folder)
  explanation = explain.of(address, session.read_everyone())
  if not explanation.is_erased {
    session.fail_if_broken("there was no telling who may be mailed")
  }

  print_lines(explanation.lines())
  explanation.may_mail
}

spec fn listing(lines: [Text]) -> [u8] { lines.flat_map(line => "{line}\n".bytes) }

fn print_lines(lines: [Text]) {
  claim io.printed() == listing(lines)

  for line in lines { Console.print(line) }
}

fn dry_run<E>(
  services: Services,
  folder: Path,
  plan: fn(edit Session, Marks) -> List<Text> fails E,
) -> Bool {
  var session = Session.open(services, folder)
  print_lines(plan(edit session, welcomes.load(folder)))
  session.fail_if_broken("only removals were planned")
  true
}

fn perform(command: Command, services: Services, folder: Path) -> Bool {
  // Only a real sync or erasure writes anything, to a service or to the disk.
  claim before sync.run(_, _) { command is :sync(options) and not options.dry_run }
  claim before erase_command.run(_, _, _) { command is :erase(_, options) and not options.dry_run }
  claim never uses files except [sync.run, erase_command.run, io.read, io.list_names]

  match command {
    :sync(options) if options.dry_run => dry_run(services, folder, preview.lines)
    :sync(_) => sync.run(services, folder)
    :erase(address, options) if options.dry_run => dry_run(
      services,
      folder,
      (edit session, marks) => preview.erasure_lines(edit session, marks, Address.read(address)),
    )
    :erase(address, _) => erase_command.run(services, folder, Address.read(address))
    :why(address) => why(services, folder, Address.read(address))
  }
}

fn give_up(exit: Exit, message: Str) -> u8 {
  warn(message)
  exit.code
}

fn main() -> u8 {
  options = cli.read<Options>("consent-sync") catch e { return cli.report(e) }
  both = services.from_settings() catch e { return give_up(:bad_setting, "{e}") }
  folder = (settings.path("DATA") else "data") catch e { return give_up(:bad_setting, "{e}") }
  answer = perform(options.command, both, folder) catch e {
    return give_up(if e is Unknown(_) { :no } else { :failed }, "{e}")
  }

  if answer { Exit.yes.code } else { Exit.no.code }
}
