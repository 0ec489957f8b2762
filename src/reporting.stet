// Says what a run has done, on standard output and in the log.
import ./event { Address }
import ./explain
import ./masks { Masks }
import ./services { Services }
import ./sync_log { SyncLog }

pub table Outlet | prints: Bool | logs: Bool {
  output_and_log | true         | true
  output_only    | true         | false
  log_only       | false        | true
}

// It asks about the services' own answers, and not about what the run made of them.
pub spec fn was_done(line: Str) -> Bool {
  (any Services.remove(_, removal) returned _ { line == explain.removal(removal) })
    or (any Services.add(_, addition) returned true { line == explain.addition(addition) })
    or (any Services.erase(_, due) returned _ { line == explain.erasure(due) })
    or any Services.welcome(_, contact) returned delivery {
      (delivery is :sent and line == explain.welcome(contact.spelling))
        or (delivery is :in_doubt(_) and line == explain.doubtful_welcome(contact.spelling))
    }
}

// `line` is about `address`. The log comes first, since a print can end the program.
pub fn report(edit log: SyncLog, outlet: Outlet, masks: Masks, address: Address, line: Str) {
  claim before SyncLog.add(_, _) { not masks.is_unreadable(address) }

  if outlet.logs and not masks.is_unreadable(address) { log.add(line) }
  if outlet.prints { Console.print(line) }
}
