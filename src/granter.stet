// Makes a sync's grants, which are its additions and welcomes.
//
// A service refuses one if its own contact has changed, but knows nothing of an unsubscribe on the
// other. So each grant follows a look for new events, and is skipped if the person has any.
import ./event { Address, Side }
import ./explain
import ./people { Contact, Person }
import ./plan { Addition, Job, Step }
import ./reporting { report }
import ./run { Run }
import ./services { Services }
import ./survey
import ./warnings { warn }
import ./welcomes

pub type Granter {
  failed: Set<(Side, Address)> = Set(),  // These are left for the next run.
  // A welcome in doubt is never repeated, so after one, the run doesn't risk anybody else's.
  pub readonly has_doubtful_welcome: Bool = false,
}

pub fn Granter.new() -> Granter { Granter {} }

pub fn Granter.can_try(self, run: Run, step: Step) -> Bool {
  if run.session.has_broken_record() { return false }

  match step {
    :add(additions) => additions.any(addition => not @failed.has((addition.side, addition.address)))
    :welcome(contact) => not @has_doubtful_welcome and not @failed.has((:mailer, contact.address))
    :remove(_) | :erase(_) | :wait | :settled => false
  }
}

pub fn Granter.grant_all(edit self, edit run: Run, jobs: [Job]) {
  claim before Services.add(_, addition) {
    any job in jobs { job.adds(addition) }
  }

  claim before Services.welcome(_, contact) {
    any job in jobs { job.step == :welcome(contact) }
  }

  claim before Services.add(_, _) {
    (old run.session.findings).is_empty() and survey.nothing_was_broken()
  }

  claim before Services.welcome(_, _) {
    (old run.session.findings).is_empty() and survey.nothing_was_broken()
  }

  claim if succeeds {
    survey.has_kept_up(old run.session.findings, run.session.findings)
  }

  for job in jobs {
    if run.session.has_broken_record() { return }

    match job.step {
      :add(additions) => for addition in additions { @add(edit run, job.person, addition) }
      :welcome(contact) => @welcome(edit run, job.person, contact)
      :remove(_) | :erase(_) | :wait | :settled => {}
    }
  }
}

fn Granter.add(edit self, edit run: Run, person: Person, addition: Addition) {
  claim before Run.is_overtaken(_, _) { survey.catch_up returned _ }
  claim before Services.add(_, asked) {
    asked == addition and Run.is_overtaken(_, person) returned false and Services.add never called
  }

  if @failed.has((addition.side, addition.address)) { return }

  _ = run.fetch_and_save_news()
  if run.is_overtaken(person) { return }

  is_added = run.session.services.add(addition) catch trouble {
    warn("{trouble}")
    @failed.add((addition.side, addition.address))
    return
  }

  if is_added {
    run.report_write(addition.address, explain.addition(addition))
  }
}

fn Granter.welcome(edit self, edit run: Run, person: Person, contact: Contact) {
  claim before Run.is_overtaken(_, _) { survey.catch_up returned _ }
  claim before Services.welcome(_, _) { Run.is_overtaken(_, person) returned false }

  if not @can_try(run, :welcome(contact)) { return }

  _ = run.fetch_and_save_news()
  if run.is_overtaken(person) { return }

  match welcomes.send(run.session.services, edit run.marks, contact) {
    :sent => run.report_write(contact.address, explain.welcome(contact.spelling))
    :changed => {}
    :refused(trouble) => {
      warn("{trouble}")
      @failed.add((:mailer, contact.address))
    }
    :in_doubt(trouble) => {
      line = explain.doubtful_welcome(contact.spelling)
      report(edit run.log, :log_only, run.session.masks(), contact.address, line)
      warn("{trouble}. It may have been sent, so it won't be tried again")
      @has_doubtful_welcome = true
    }
  }
}
