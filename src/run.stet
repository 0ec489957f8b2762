// What `sync` and `erase` share: a session that has locked the folder, and so may write.
import io
import ./event { Address }
import ./people { Person }
import ./reporting { Outlet, report }
import ./services { Services }
import ./session { Session }
import ./sync_log { SyncLog }
import ./welcomes { Marks }

// A person needs three at most. The others are for what people do during the run.
pub const max_rounds = 6

pub type Run {
  pub session: Session,
  pub marks: Marks,
  pub log: SyncLog,
  pub readonly outlet: Outlet,      // for the writes that are accepted
  lock: io.Lock,                    // held until the run is dropped
  overtaken: Set<Address> = Set(),  // These have had events since everyone was last read.
}

pub fn Run.open(services: Services, folder: Path, outlet: Outlet) -> Run {
  lock = lock_folder(folder)
  session = Session.open(services, folder)
  Run { session, marks: welcomes.load(folder), log: SyncLog.new(folder), outlet, lock }
}

pub data AlreadyRunning {}

pub AlreadyRunning is Shown {
  fn text(self) -> Text { "another sync is running" }
}

fn lock_folder(folder: Path) -> io.Lock {
  io.make_private_folders(folder)
  held = io.lock("{folder}/", 0s) catch io.Error { reason: :busy, .. } { fail AlreadyRunning {} }

  // The last run may have died in its final save, and a power cut mustn't then undo an erasure.
  io.sync(folder)
  held
}

pub fn Run.read_everyone(edit self) -> List<Person> {
  @overtaken = Set()
  @session.read_everyone()
}

pub fn Run.save(edit self) { @session.memory.save(edit @log) }

// Returns true if anyone has done something that counts.
pub fn Run.fetch_and_save_news(edit self) -> Bool {
  known = @session.memory.history.events.size
  @session.catch_up()
  var has_news = false
  for event in @session.memory.history.events[known..] {
    if event.is_own_write() { continue }

    @overtaken.extend(event.addresses())

    // Anyone can send the form, which changes nothing until it's confirmed, so that can wait.
    if event.kind is not :signed_up(_) { has_news = true }
  }

  // The run may not reach its next round, but saving is too slow to do at every look.
  if has_news { @save() }
  has_news
}

// Returns true if the person may have acted since everyone was read, going by the news that has
// been fetched. A broken event may be anybody's.
pub fn Run.is_overtaken(self, person: Person) -> Bool {
  @session.has_broken_record()
    or person.addresses.any(address => @overtaken.has(address) or @overtaken.has(address.masked()))
}

pub fn Run.report_write(edit self, address: Address, line: Str) {
  report(edit @log, @outlet, @session.masks(), address, line)
}
