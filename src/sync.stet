// Writes the differences to both services.
//
// It works in rounds. Each reads both services and takes one step for each person, so that no step
// is taken until the services show that the one before it is done.
import web
import ./eraser { Eraser }
import ./erasure
import ./granter { Granter }
import ./memory { Memory }
import ./plan { Job, Step }
import ./remover { Remover }
import ./reporting { was_done }
import ./run { Run, max_rounds }
import ./services { Services, Trouble }
import ./survey
import ./sync_log { SyncLog }
import ./warnings { warn }
import ./welcomes

type Sync {
  run: Run,
  remover: Remover = Remover.new(),
  granter: Granter = Granter.new(),
  eraser: Eraser = Eraser.new(),
}

// Returns true if both services ended up matching everyone's standing, and the log gave no trouble.
pub fn run(services: Services, folder: Path) -> Bool {
  // A service is asked for nothing but the steps that this round has planned.
  claim before Services.remove(_, removal) {
    last Sync.find_jobs returned jobs and any job in jobs { job.removes(removal) }
  }

  claim before Services.add(_, addition) {
    last Sync.find_jobs returned jobs and any job in jobs { job.adds(addition) }
  }

  claim before Services.welcome(_, contact) {
    last Sync.find_jobs returned jobs and any job in jobs { job.step == :welcome(contact) }
  }

  claim before Eraser.send_one(_, _, person, _) {
    last Sync.find_jobs returned jobs and any job in jobs { job.erases(person) }
  }

  claim before Memory.forget(_, people, _) {
    last Sync.find_jobs returned jobs and every person in people {
      any job in jobs { job.erases(person) }
    }
  }

  // Only removals follow a service's broken record, and the run then fails.
  claim before Services.erase(_, _) { survey.nothing_was_broken() }
  claim before Memory.forget(_, _, _) { survey.nothing_was_broken() }
  claim before Services.add(_, _) { survey.nothing_was_broken() }
  claim before Services.welcome(_, _) { survey.nothing_was_broken() }
  claim if succeeds { survey.nothing_was_broken() }

  // The log never says that something was done when it wasn't.
  claim before SyncLog.add(_, line) { was_done(line) }

  claim never uses network except [
    web.Client.get_json,
    Services.remove,
    Services.add,
    Services.welcome,
    Services.erase,
  ]

  var state = Sync { run: Run.open(services, folder, :output_and_log) }
  state.run.session.memory.clean_log(edit state.run.log)
  var jobs = state.find_jobs()
  for round in 1..=max_rounds {
    invariant if state.run.session.findings.is_empty() { survey.nothing_was_broken() }
    invariant last Sync.find_jobs returned found and identical(found, jobs)

    if not jobs.any(job => state.can_try(job.step)) { break }

    // The last round only removes, as someone may have left while the one before it was adding.
    is_last = round == max_rounds
    state.remove_and_replan(edit jobs, must_finish: is_last)
    if not is_last {
      _ = state.eraser.clean_folder(edit state.run, jobs)
      state.granter.grant_all(edit state.run, jobs)
      state.eraser.send_all(edit state.run, jobs)
    }

    jobs = state.find_jobs()
  }

  for job in jobs {
    note = if job.step is :wait { ", as a service hasn't shown what last changed them" } else { "" }
    warn("{job.person.addresses[0].label()} is left for the next run{note}")
  }

  state.run.session.fail_if_broken("only removals were written")
  jobs.is_empty() and not state.granter.has_doubtful_welcome and not state.run.log.has_failed
}

fn Sync.find_jobs(edit self) -> List<Job> {
  // Each job is the next step for one of the people who were just read, by their own standing.
  claim if succeeds {
    last survey.everyone returned everyone and every job in result {
      is_newcomer = welcomes.is_newcomer(job.person, @run.marks, @run.session.memory.founders)
      everyone.has(job.person)
        and job.step == plan.next_step(job.person, job.person.standing(), is_newcomer)
    }
  }

  // Nobody is passed over unless they're settled.
  claim if succeeds {
    last survey.everyone returned everyone and every person in everyone {
      is_newcomer = welcomes.is_newcomer(person, @run.marks, @run.session.memory.founders)
      plan.next_step(person, person.standing(), is_newcomer) is :settled
        or any job in result { job.person == person }
    }
  }

  claim if succeeds {
    survey.has_kept_up(old @run.session.findings, @run.session.findings)
  }

  everyone = @run.read_everyone()
  @run.session.memory.note_founders(everyone, @run.session.findings)
  @run.session.memory.history.take_up(
    everyone.flat_map(person => erasure.new_reports(person.history)),
    Clock.now(),
  )

  // A write may make a service forget the event that led to it, so the events are saved first.
  @run.save()
  @remover.note_plan()

  var jobs = List<Job>()
  spec all = everyone
  for at, person in take everyone {
    invariant every done in all[..at] {
      is_new = welcomes.is_newcomer(done, @run.marks, @run.session.memory.founders)
      plan.next_step(done, done.standing(), is_new) is :settled
        or any job in jobs { job.person == done }
    }

    is_newcomer = welcomes.is_newcomer(person, @run.marks, @run.session.memory.founders)
    step = plan.next_step(person, person.standing(), is_newcomer)
    if step is not :settled { jobs.push(Job { person, step }) }
  }

  jobs
}

fn Sync.can_try(self, step: Step) -> Bool {
  @remover.can_try(step) or @granter.can_try(@run, step) or @eraser.can_try(@run, step)
}

// Nobody who leaves in the meantime has to wait for all of a slow service's removals, since those
// pause to fetch the news. The pauses are counted, so that a stream of new removals can't make the
// run endless. When they run out, the rest are left for the next round, unless `must_finish`.
fn Sync.remove_and_replan(edit self, edit jobs: List<Job>, must_finish: Bool) {
  claim if succeeds {
    survey.has_kept_up(old @run.session.findings, @run.session.findings)
  }

  for passes_left in reverse 0..=@remover.due(jobs).size {
    is_last_chance = must_finish and passes_left == 0
    @remover.remove_all(edit @run, jobs, may_pause: not is_last_chance)
    if @remover.due(jobs).is_empty() { return }

    // It's no use asking for a new plan while a service is down.
    has_news = @run.fetch_and_save_news() catch Trouble(_) { continue }

    // One of the run's own writes may have passed a hidden event over.
    if has_news or jobs.any(job => not job.person.is_explained()) { jobs = @find_jobs() }
  }
}
