// Says what a run has done, on standard output and in the log.
import ./event { Address }
import ./masks { Masks }
import ./sync_log { SyncLog }

pub table Outlet | prints: Bool | logs: Bool {
  output_and_log | true         | true
  output_only    | true         | false
  log_only       | false        | true
}

// `line` is about `address`. The log comes first, since a print can end the program.
pub fn report(edit log: SyncLog, outlet: Outlet, masks: Masks, address: Address, line: Str) {
  claim before SyncLog.add(_, _) { not masks.is_unreadable(address) }

  if outlet.logs and not masks.is_unreadable(address) { log.add(line) }
  if outlet.prints { Console.print(line) }
}
