// Writes the differences to both services.
//
// It works in rounds. Each reads both services and takes one step for each person, so that no step
// is taken until the services show that the one before it is done.
import io
import system
import web
import ./broken { Findings, HeldBack }
import ./erasure { Erasure, Receipts }
import ./event { Address, Side }
import ./explain
import ./history { History }
import ./memory { Memory }
import ./people { Contact, Person }
import ./plan { Addition, Removal, Step }
import ./services { Services, Trouble }
import ./survey
import ./sync_log { SyncLog }
import ./welcomes { Marks }

// A person needs three at most. The others are for what people do during the run.
const max_rounds = 6

type Run {
  services: read Services,
  memory: Memory,
  marks: Marks,
  log: SyncLog,
  adds_to_log: Bool,  // `erase` only cleans it.
  findings: Findings = Findings.new(),
  // These writes are left for the next run. A grant is an addition or a welcome.
  failed_removals: Set<Removal> = Set(),
  failed_grants: Set<(Side, Address)> = Set(),
  failed_erasures: Set<Address> = Set(),  // all the addresses of each person who has had one
  ends: Map<Side, Int> = Map(),  // where each history ended when a removal last failed there
  receipts: Receipts = Receipts.new(),
  overtaken: Set<Address> = Set(),  // These have had events since the round was planned.
  // A welcome in doubt is never repeated, so after one, the run doesn't risk anybody else's.
  has_doubtful_welcome: Bool = false,
}

data Job { person: Person, step: Step }

spec fn Job.removes(self, removal: Removal) -> Bool { @step is :remove(due) and due.has(removal) }

spec fn Job.adds(self, addition: Addition) -> Bool { @step is :add(due) and due.has(addition) }

spec fn Job.erases(self, person: Person) -> Bool { @step is :erase(_) and @person == person }

// It asks about the services' own answers, and not about what the run made of them.
spec fn was_done(line: Str) -> Bool {
  (any Services.remove(_, removal) returned _ { line == explain.removal(removal) })
    or (any Services.add(_, addition) returned true { line == explain.addition(addition) })
    or (any Services.erase(_, due) returned _ { line == explain.erasure(due) })
    or any Services.welcome(_, contact) returned delivery {
      (delivery is :sent and line == explain.welcome(contact.spelling))
        or (delivery is :in_doubt(_) and line == explain.doubtful_welcome(contact.spelling))
    }
}

pub data AlreadyRunning {}

pub AlreadyRunning is Shown {
  fn text(self) -> Text { "another sync is running" }
}

// Returns true if both services ended up matching everyone's standing, and the log gave no trouble.
pub fn run(services: Services, folder: Path) -> Bool {
  // A service is asked for nothing but the steps that this round has planned.
  claim before Services.remove(_, removal) {
    last Run.find_jobs returned jobs and any job in jobs { job.removes(removal) }
  }

  claim before Services.add(_, addition) {
    last Run.find_jobs returned jobs and any job in jobs { job.adds(addition) }
  }

  claim before Services.welcome(_, contact) {
    last Run.find_jobs returned jobs and any job in jobs { job.step == :welcome(contact) }
  }

  claim before Run.erase(_, person, _) {
    last Run.find_jobs returned jobs and any job in jobs { job.erases(person) }
  }

  claim before Memory.forget(_, people, _) {
    last Run.find_jobs returned jobs and every person in people {
      any job in jobs { job.erases(person) }
    }
  }

  // Only removals follow a service's broken record, and the run then fails.
  claim before Services.erase(_, _) { survey.nothing_was_broken() }
  claim before Memory.forget(_, _, _) { survey.nothing_was_broken() }
  claim before Services.add(_, _) { survey.nothing_was_broken() }
  claim before Services.welcome(_, _) { survey.nothing_was_broken() }
  claim if succeeds { survey.nothing_was_broken() }

  // The log never says that something was done when it wasn't.
  claim before SyncLog.add(_, line) { was_done(line) }

  claim never uses network except [
    web.Client.get_json,
    Services.remove,
    Services.add,
    Services.welcome,
    Services.erase,
  ]

  _lock = lock(folder)
  var state = Run {
    services,
    memory: memory.load(folder),
    marks: welcomes.load(folder),
    log: SyncLog.new(folder),
    adds_to_log: true,
  }

  state.memory.clean_log(edit state.log)
  survey.recheck(services, edit state.memory.history, edit state.findings)
  var jobs = state.find_jobs()
  for round in 1..=max_rounds {
    invariant if state.findings.is_empty() { survey.nothing_was_broken() }
    invariant last Run.find_jobs returned found and identical(found, jobs)

    if not jobs.any(job => state.can_try(job.step)) { break }

    state.remove_all(jobs)

    // The last round only removes, as someone may have left while the one before it was adding.
    if round < max_rounds {
      _ = state.forget_all(jobs)
      state.grant_all(jobs)
      state.erase_all(jobs)
    }

    jobs = state.find_jobs()
  }

  for job in jobs {
    note = if job.step is :wait { ", as a service hasn't shown what last changed them" } else { "" }
    warn("{job.person.addresses[0].label()} is left for the next run{note}")
  }

  if not state.findings.is_empty() { fail HeldBack { outcome: "only removals were written" } }

  jobs.is_empty() and not state.has_doubtful_welcome and not state.log.has_failed
}

// Erases one person, and writes nothing for anybody else. Returns false if that's left pending.
pub fn erase(services: Services, folder: Path, address: Address) -> Bool {
  claim never uses network except [web.Client.get_json, Services.remove, Services.erase]
  claim SyncLog.add never called

  // No write comes before the request is saved, and nothing is saved before that.
  claim before Memory.save(_) { History.request_erasure(_, address, _) returned _ }
  claim before Services.remove(_, _) { Memory.save returned _ }
  claim before Services.erase(_, _) { Memory.save returned _ }

  // Only removals follow a service's broken record, and the run then fails.
  claim before Services.erase(_, _) { survey.nothing_was_broken() }
  claim before Memory.forget(_, _, _) { survey.nothing_was_broken() }
  claim if succeeds and result { survey.nothing_was_broken() and Memory.forget returned _ }

  _lock = lock(folder)
  var state = Run {
    services,
    memory: memory.load(folder),
    marks: welcomes.load(folder),
    log: SyncLog.new(folder),
    adds_to_log: false,
  }

  survey.recheck(services, edit state.memory.history, edit state.findings)
  person = state.find_person(address)

  // Nothing has been saved yet, so whatever a crash leaves, the next sync can finish it.
  state.memory.history.request_erasure(address, Clock.now())
  state.memory.save(edit state.log)

  is_erased = state.erase_person(person, address) catch Trouble(trouble) {
    warn("{trouble}")
    false
  }

  if not is_erased { warn("the erasure of {address} is left for the next sync") }
  if not state.findings.is_empty() { fail HeldBack { outcome: "only removals were written" } }

  is_erased
}

fn Run.find_person(edit self, address: Address) -> Person {
  claim if succeeds { survey.has_kept_up(old @findings, @findings) }

  everyone = survey.everyone(@services, edit @memory.history, edit @findings)
  person = erasure.subject(address, everyone, edit @memory, @marks, @findings)
  @memory.note_founder(person)
  person
}

fn Run.erase_person(edit self, take person: Person, address: Address) -> Bool {
  claim before Services.erase(_, _) { (old @findings).is_empty() and survey.nothing_was_broken() }
  claim before Memory.forget(_, _, _) { (old @findings).is_empty() and survey.nothing_was_broken() }
  claim if succeeds { survey.has_kept_up(old @findings, @findings) }
  claim if succeeds and result { Memory.forget returned _ }
  claim before SyncLog.add(_, _) { old @adds_to_log }

  spec earlier = @findings
  for _ in 1..=max_rounds {
    invariant survey.has_kept_up(earlier, @findings)

    job = Job { step: plan.next_step(person, :no_mail(:erased), is_newcomer: false), person }
    if not @can_try(job.step) { break }

    @remove_all([job])
    if @forget_all([job]) { return @memory.left_in_log.is_empty() }

    @erase_all([job])
    person = @find_person(address)
    @memory.save(edit @log)
  }

  false
}

fn lock(folder: Path) -> io.Lock {
  io.make_private_folders(folder)
  held = io.lock("{folder}/", 0s) catch io.Error { reason: :busy, .. } { fail AlreadyRunning {} }

  // The last run may have died in its final save, and a power cut mustn't then undo an erasure.
  io.sync(folder)
  held
}

fn warn(message: Str) { Log.line("consent-sync: {system.unquoted_line(message)}") }

// The log comes first, since a print can end the program.
fn Run.report(edit self, address: Address, line: Str) {
  @add_to_log(address, line)
  Console.print(line)
}

fn Run.add_to_log(edit self, address: Address, line: Str) {
  claim before SyncLog.add(_, _) {
    old @adds_to_log and not (old @memory).history.masks.is_unreadable(address)
  }

  if @adds_to_log and not @memory.history.masks.is_unreadable(address) { @log.add(line) }
}

fn Run.find_jobs(edit self) -> List<Job> {
  // Each job is the next step for one of the people who were just read, by their own standing.
  claim if succeeds {
    last survey.everyone returned everyone and every job in result {
      is_newcomer = welcomes.is_newcomer(job.person, @marks, @memory.founders)
      everyone.has(job.person)
        and job.step == plan.next_step(job.person, job.person.standing(), is_newcomer)
    }
  }

  // Nobody is passed over unless they're settled.
  claim if succeeds {
    last survey.everyone returned everyone and every person in everyone {
      is_newcomer = welcomes.is_newcomer(person, @marks, @memory.founders)
      plan.next_step(person, person.standing(), is_newcomer) is :settled
        or any job in result { job.person == person }
    }
  }

  claim if succeeds { survey.has_kept_up(old @findings, @findings) }

  everyone = survey.everyone(@services, edit @memory.history, edit @findings)
  @memory.note_founders(everyone, @findings)
  @memory.history.take_up(
    everyone.flat_map(person => erasure.new_reports(person.history)),
    Clock.now(),
  )

  // A write may make a service forget the event that led to it, so the events are saved first.
  @memory.save(edit @log)
  @overtaken = Set()

  var jobs = List<Job>()
  spec all = everyone
  for at, person in take everyone {
    invariant every done in all[..at] {
      is_new = welcomes.is_newcomer(done, @marks, @memory.founders)
      plan.next_step(done, done.standing(), is_new) is :settled
        or any job in jobs { job.person == done }
    }

    is_newcomer = welcomes.is_newcomer(person, @marks, @memory.founders)
    step = plan.next_step(person, person.standing(), is_newcomer)
    if step is not :settled { jobs.push(Job { person, step }) }
  }

  jobs
}

fn Run.can_try(self, step: Step) -> Bool {
  match step {
    :remove(removals) => removals.any(removal => not @failed_removals.has(removal))
    :add(_) | :welcome(_) | :erase(_) if not @findings.is_empty() => false
    :erase(addresses) => not addresses.any(address => @failed_erasures.has(address))
    :add(additions) =>
      additions.any(addition => not @failed_grants.has((addition.side, addition.address)))
    :welcome(contact) =>
      not @has_doubtful_welcome and not @failed_grants.has((:mailer, contact.address))
    :wait | :settled => false
  }
}

// Neither one bad address nor one service that's down may hold up the other removals.
fn Run.remove_all(edit self, jobs: [Job]) {
  claim before Services.remove(_, removal) {
    any job in jobs { job.removes(removal) }
  }

  claim if succeeds { survey.has_kept_up(old @findings, @findings) }
  claim before SyncLog.add(_, _) { old @adds_to_log }

  var outages = Map<Side, Trouble>()
  for job in jobs {
    :remove(removals) = job.step else continue
    for removal in removals {
      side = removal.contact.side
      if outages.has(side) or @failed_removals.has(removal) { continue }
      @remove(removal) catch outage { outages[side] = outage }
    }
  }

  if outages.values().first() is some(outage) { fail outage }
}

// Fails only if the service can't be read either.
fn Run.remove(edit self, removal: Removal) {
  // Whatever its answer, a removal costs at most one other call.
  claim Services.remove.calls.size <= 1 and Services.event_page.calls.size <= 1
  claim never uses network except [Services.remove, Services.event_page]

  side = removal.contact.side
  @services.remove(removal) catch trouble {
    warn("{trouble}")
    @failed_removals.add(removal)
    @ends[side] =
      @services.last_seq(side, max(@ends.get(side) else 0, @memory.history.last_seq(side)))
    return
  }

  @report(removal.contact.address, explain.removal(removal))
}

fn Run.grant_all(edit self, jobs: [Job]) {
  claim before Services.add(_, addition) {
    any job in jobs { job.adds(addition) }
  }

  claim before Services.welcome(_, contact) {
    any job in jobs { job.step == :welcome(contact) }
  }

  claim before Services.add(_, _) { (old @findings).is_empty() and survey.nothing_was_broken() }
  claim before Services.welcome(_, _) { (old @findings).is_empty() and survey.nothing_was_broken() }
  claim if succeeds { survey.has_kept_up(old @findings, @findings) }

  for job in jobs {
    if not @findings.is_empty() { return }

    match job.step {
      :add(additions) => for addition in additions { @add(job.person, addition) }
      :welcome(contact) => @welcome(job.person, contact)
      :remove(_) | :erase(_) | :wait | :settled => {}
    }
  }
}

// A service refuses a write if its own contact has changed, but knows nothing of an unsubscribe on
// the other. So each grant follows a look for new events, and is skipped if the person has any.
// A broken one may be anybody's.
fn Run.is_overtaken(edit self, person: Person) -> Bool {
  claim if succeeds { survey.catch_up returned _ }

  @look()
  not @findings.is_empty()
    or person.addresses.any(address => @overtaken.has(address) or @overtaken.has(address.masked()))
}

fn Run.look(edit self) {
  known = @memory.history.events.size
  survey.catch_up(@services, edit @memory.history, edit @findings)
  var has_news = false
  for event in @memory.history.events[known..] {
    if event.is_own_write() { continue }

    @overtaken.extend(event.addresses())

    // Anyone can send the form, which changes nothing until it's confirmed, so that can wait.
    if event.kind is not :signed_up(_) { has_news = true }
  }

  // The run may not reach its next round, but saving is too slow to do at every look.
  if has_news { @memory.save(edit @log) }
}

fn Run.add(edit self, person: Person, addition: Addition) {
  claim before Services.add(_, asked) {
    asked == addition and Run.is_overtaken(_, person) returned false and Services.add never called
  }

  if @failed_grants.has((addition.side, addition.address)) or @is_overtaken(person) { return }

  is_added = @services.add(addition) catch trouble {
    warn("{trouble}")
    @failed_grants.add((addition.side, addition.address))
    return
  }

  if is_added { @report(addition.address, explain.addition(addition)) }
}

fn Run.welcome(edit self, person: Person, contact: Contact) {
  claim before Services.welcome(_, _) { Run.is_overtaken(_, person) returned false }

  if not @can_try(:welcome(contact)) or @is_overtaken(person) { return }

  match welcomes.send(@services, edit @marks, contact) {
    :sent => @report(contact.address, explain.welcome(contact.spelling))
    :changed => {}
    :refused(trouble) => {
      warn("{trouble}")
      @failed_grants.add((:mailer, contact.address))
    }
    :in_doubt(trouble) => {
      @add_to_log(contact.address, explain.doubtful_welcome(contact.spelling))
      warn("{trouble}. It may have been sent, so it won't be tried again")
      @has_doubtful_welcome = true
    }
  }
}

fn Run.unsent(self, person: Person) -> List<Erasure> {
  erasure.all_for(person, @memory.history.masks).filter(due => not @receipts.has(due))
}

// Returns the people who are off both lists, and whose erasure can go on.
fn Run.erasable(self, jobs: [Job]) -> List<Person> {
  claim every person in result {
    any job in jobs { job.erases(person) }
  }

  claim result.is_empty() or @findings.is_empty()

  jobs.filter(job => job.step is :erase(_) and @can_try(job.step)).map(job => job.person)
}

fn Run.erase_all(edit self, jobs: [Job]) {
  claim before Run.erase(_, person, _) {
    any job in jobs { job.erases(person) }
  }

  claim before Services.erase(_, _) { (old @findings).is_empty() and survey.nothing_was_broken() }
  claim if succeeds { survey.has_kept_up(old @findings, @findings) }
  claim before SyncLog.add(_, _) { old @adds_to_log }

  people = @erasable(jobs)
  if people.all(person => @unsent(person).is_empty()) { return }

  // A service may stop showing the events that it erases, and one of them may be a new link.
  @look()
  if not @findings.is_empty() { return }

  for person in people {
    for due in @unsent(person) { @erase(person, due) }
  }
}

fn Run.erase(edit self, person: Person, due: Erasure) {
  @services.erase(due) catch trouble {
    warn("{trouble}")
    @failed_erasures.extend(person.addresses)
    return
  }

  @receipts.add(due)
  @report(due.address, explain.erasure(due))
}

// Cleans the folder of everyone who has nothing left to send. Returns true if there was anyone.
fn Run.forget_all(edit self, jobs: [Job]) -> Bool {
  claim before Memory.forget(_, people, _) {
    (old @findings).is_empty() and every person in people {
      any job in jobs { job.erases(person) }
    }
  }

  claim if succeeds and result { Memory.forget returned _ }

  people = @erasable(jobs).filter(person => @unsent(person).is_empty())
  if people.is_empty() { return false }

  @memory.forget(people, @marks, edit @log)
  if not @memory.left_in_log.is_empty() { return true }

  // These addresses are now unreadable, so their lines aren't logged.
  for person in people {
    for address in erasure.names(person, @memory.history.masks) {
      Console.print(explain.cleaning(address))
    }
  }

  true
}
