// The `erase` command. It records a request, and then takes a sync's rounds for that person alone.
import web
import ./eraser { Eraser }
import ./erasure
import ./event { Address }
import ./history { History }
import ./memory { Memory }
import ./people { Person }
import ./plan { Job }
import ./remover { Remover }
import ./run { Run, max_rounds }
import ./services { Services, Trouble }
import ./survey
import ./sync_log { SyncLog }
import ./warnings { warn }

// Erases one person, and writes nothing for anybody else. Returns false if that's left pending.
pub fn run(services: Services, folder: Path, address: Address) -> Bool {
  claim never uses network except [web.Client.get_json, Services.remove, Services.erase]
  claim SyncLog.add never called

  // No write comes before the request is saved, and nothing is saved before that.
  claim before Memory.save(_) { History.request_erasure(_, address, _) returned _ }
  claim before Services.remove(_, _) { Memory.save returned _ }
  claim before Services.erase(_, _) { Memory.save returned _ }

  // Only removals follow a service's broken record, and the run then fails.
  claim before Services.erase(_, _) { survey.nothing_was_broken() }
  claim before Memory.forget(_, _, _) { survey.nothing_was_broken() }
  claim if succeeds and result { survey.nothing_was_broken() and Memory.forget returned _ }

  var run = Run.open(services, folder, :output_only)
  person = read_subject(edit run, address)

  // Nothing has been saved yet, so whatever a crash leaves, the next sync can finish it.
  run.session.memory.history.request_erasure(address, Clock.now())
  run.save()

  is_erased = take_rounds(edit run, person, address) catch Trouble(trouble) {
    warn("{trouble}")
    false
  }

  if not is_erased { warn("the erasure of {address} is left for the next sync") }
  run.session.fail_if_broken("only removals were written")
  is_erased
}

fn read_subject(edit run: Run, address: Address) -> Person {
  claim if succeeds {
    survey.has_kept_up(old run.session.findings, run.session.findings)
  }

  everyone = run.read_everyone()
  person =
    erasure.subject(address, everyone, edit run.session.memory, run.marks, run.session.findings)
  run.session.memory.note_founder(person)
  person
}

// Returns true if the person is then gone from both services, the history and the log.
fn take_rounds(edit run: Run, take person: Person, address: Address) -> Bool {
  claim before Services.erase(_, _) {
    (old run.session.findings).is_empty() and survey.nothing_was_broken()
  }

  claim before Memory.forget(_, _, _) {
    (old run.session.findings).is_empty() and survey.nothing_was_broken()
  }

  claim if succeeds {
    survey.has_kept_up(old run.session.findings, run.session.findings)
  }

  claim if succeeds and result { Memory.forget returned _ }
  claim before SyncLog.add(_, _) { (old run.outlet) is not :output_only }

  var remover = Remover.new(), eraser = Eraser.new()
  spec earlier = run.session.findings
  for _ in 1..=max_rounds {
    invariant survey.has_kept_up(earlier, run.session.findings)

    job = Job { step: plan.next_step(person, :no_mail(:erased), is_newcomer: false), person }
    if not remover.can_try(job.step) and not eraser.can_try(run, job.step) { break }

    remover.remove_all(edit run, [job], may_pause: false)
    if eraser.clean_folder(edit run, [job]) { return run.session.memory.left_in_log.is_empty() }

    eraser.send_all(edit run, [job])
    person = read_subject(edit run, address)
    remover.note_plan()
    run.save()
  }

  false
}
