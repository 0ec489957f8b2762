// Writes the differences to both services.
//
// It works in rounds. Each reads both services and takes one step for each person, so that no step
// is taken until the services show that the one before it is done.
import io
import system
import ./event { Address, Side }
import ./explain
import ./memory { Memory }
import ./people { Person }
import ./plan { Removal, Step }
import ./services { Services, Trouble }
import ./survey

// A person needs three at most. The others are for what people do during the run.
const max_rounds = 5

type Run {
  services: read Services,
  memory: Memory,
  failed: Set<(Side, Address)> = Set(),  // These writes are left for the next run.
}

data Job { person: Person, step: Step }

pub data AlreadyRunning {}

pub AlreadyRunning is Shown {
  fn text(self) -> Text { "another sync is running" }
}

// Returns true if both services ended up matching everyone's standing.
pub fn run(services: Services, folder: Path) -> Bool {
  io.make_private_folders(folder)
  _lock = io.lock("{folder}/", 0s) catch io.Error { reason: :busy, .. } { fail AlreadyRunning {} }

  var state = Run { services, memory: memory.load(folder) }
  var jobs = state.find_jobs()
  for _ in 0..max_rounds {
    if not jobs.any(job => state.can_try(job.step)) { break }

    state.remove_all(jobs)
    jobs = state.find_jobs()
  }

  for job in jobs { warn("left for the next run: {job.person.addresses[0]}") }
  jobs.is_empty()
}

fn warn(message: Str) { Log.line("consent-sync: {system.unquoted_line(message)}") }

fn Run.find_jobs(edit self) -> List<Job> {
  everyone = survey.everyone(@services, edit @memory.history)

  // A write may make a service forget the event that led to it, so the events are saved first.
  @memory.save()

  var jobs = List<Job>()
  for person in take everyone {
    step = plan.next_step(person, person.standing())
    if step is :remove(_) { jobs.push(Job { person, step }) }
  }

  jobs
}

fn Run.can_try(self, step: Step) -> Bool {
  match step {
    :remove(removals) =>
      removals.any(removal => not @failed.has((removal.contact.side, removal.contact.address)))
    :add(_) | :wait | :settled => false
  }
}

// Neither one bad address nor one service that's down may hold up the other removals.
fn Run.remove_all(edit self, jobs: [Job]) {
  var outages = Map<Side, Trouble>()
  for job in jobs {
    :remove(removals) = job.step else continue
    for removal in removals {
      side = removal.contact.side
      if outages.has(side) or @failed.has((side, removal.contact.address)) { continue }
      @remove(removal) catch outage { outages[side] = outage }
    }
  }

  if outages.values().first() is some(outage) { fail outage }
}

// Fails only if the service can't be read either.
fn Run.remove(edit self, removal: Removal) {
  side = removal.contact.side
  @services.remove(removal) catch trouble {
    warn("{trouble}")
    @failed.add((side, removal.contact.address))
    _ = @services.events_after(side, @memory.history.last_seq(side))
    return
  }

  Console.print(explain.removal(removal))
}
