// consent-sync why ADDRESS
//
// LANDING_URL, LANDING_TOKEN, MAILER_URL and MAILER_TOKEN say how to reach the two services.
import cli
import io
import system
import ./event { Address }
import ./explain
import ./history { History }
import ./services { Services }
import ./survey

// Reconciles a landing page's signups with a mailing service.
data Options { command: Command }

Options is cli.Cli { command as "COMMAND" }

type Command =
  | why(address: Text)  // print the events that justify mailing an address

table Exit    | code: u8 {
  yes         | 0
  no          | 1
  bad_setting | 2
  failed      | 3
}

fn why(services: Services, address: Address) -> Exit {
  var history = History.new()
  explanation = explain.of(address, survey.everyone(services, edit history))
  for line in explanation.lines { Console.print(line) }
  if explanation.may_mail { :yes } else { :no }
}

fn give_up(exit: Exit, message: Str) -> u8 {
  io.report(exit.code, "consent-sync: {system.unquoted_line(message)}")
}

fn main() -> u8 {
  options = cli.read<Options>("consent-sync") catch e { return cli.report(e) }
  both = services.from_settings() catch e { return give_up(:bad_setting, "{e}") }
  exit = match options.command {
    :why(address) => why(both, Address.read(address)) catch e { return give_up(:failed, "{e}") }
  }

  exit.code
}
