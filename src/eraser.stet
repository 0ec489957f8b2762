// Carries out a run's erasures: on both services first, and a round later in the folder.
import ./erasure { Erasure }
import ./event { Address, Side }
import ./explain
import ./memory { Memory }
import ./people { Contact, Person }
import ./plan { Job, Step }
import ./run { Run }
import ./services { Services }
import ./survey
import ./sync_log { SyncLog }
import ./warnings { warn }

pub type Eraser {
  failed: Set<Address> = Set(),  // all the addresses of each person who's left for the next run
  receipts: Receipts = Receipts.new(),
}

pub fn Eraser.new() -> Eraser { Eraser {} }

pub fn Eraser.can_try(self, run: Run, step: Step) -> Bool {
  step is :erase(addresses)
    and not run.session.has_broken_record()
    and not addresses.any(address => @failed.has(address))
}

fn Eraser.unsent(self, run: Run, person: Person) -> List<Erasure> {
  erasure.all_for(person, run.session.masks()).filter(due => not @receipts.has(due))
}

// Returns the people who are off both lists, and whose erasure can go on.
fn Eraser.erasable(self, run: Run, jobs: [Job]) -> List<Person> {
  claim every person in result {
    any job in jobs { job.erases(person) }
  }

  claim result.is_empty() or run.session.findings.is_empty()

  jobs.filter(job => job.step is :erase(_) and @can_try(run, job.step)).map(job => job.person)
}

pub fn Eraser.send_all(edit self, edit run: Run, jobs: [Job]) {
  claim before Eraser.send_one(_, _, person, _) {
    any job in jobs { job.erases(person) }
  }

  claim before Services.erase(_, _) {
    (old run.session.findings).is_empty() and survey.nothing_was_broken()
  }

  claim if succeeds {
    survey.has_kept_up(old run.session.findings, run.session.findings)
  }

  claim before SyncLog.add(_, _) { (old run.outlet) is not :output_only }

  people = @erasable(run, jobs)
  if people.all(person => @unsent(run, person).is_empty()) { return }

  // A service may stop showing the events that it erases, and one of them may be a new link.
  _ = run.fetch_and_save_news()
  if run.session.has_broken_record() { return }

  for person in people {
    for due in @unsent(run, person) { @send_one(edit run, person, due) }
  }
}

fn Eraser.send_one(edit self, edit run: Run, person: Person, due: Erasure) {
  run.session.services.erase(due) catch trouble {
    warn("{trouble}")
    @failed.extend(person.addresses)
    return
  }

  @receipts.add(due)
  run.report_write(due.address, explain.erasure(due))
}

// Cleans the folder of everyone who has nothing left to send. Returns true if there was anyone.
pub fn Eraser.clean_folder(edit self, edit run: Run, jobs: [Job]) -> Bool {
  claim before Memory.forget(_, people, _) {
    (old run.session.findings).is_empty() and every person in people {
      any job in jobs { job.erases(person) }
    }
  }

  claim if succeeds and result { Memory.forget returned _ }

  people = @erasable(run, jobs).filter(person => @unsent(run, person).is_empty())
  if people.is_empty() { return false }

  run.session.memory.forget(people, run.marks, edit run.log)
  if not run.session.memory.left_in_log.is_empty() { return true }

  // These addresses are now unreadable, so their lines aren't logged.
  for person in people {
    for address in erasure.names(person, run.session.masks()) {
      Console.print(explain.cleaning(address))
    }
  }

  true
}

// The erasures that the services have accepted during this run.
type Receipts { contacts: Map<(Side, Address), List<Contact>> = Map() }

fn Receipts.new() -> Receipts { Receipts {} }

fn Receipts.add(edit self, erasure: Erasure) {
  @contacts[(erasure.side, erasure.address)] = erasure.contacts
}

// An erasure has to be sent again if a contact has appeared since, as after a new signup.
fn Receipts.has(self, erasure: Erasure) -> Bool {
  @contacts.get((erasure.side, erasure.address)) is some(erased)
    and erasure.contacts.all(contact => erased.has(contact))
}
