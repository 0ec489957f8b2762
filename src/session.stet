// How every command begins: with what the folder remembers, brought up to date from the services.
import ./broken { Findings, HeldBack }
import ./masks { Masks }
import ./memory { Memory }
import ./people { Person }
import ./services { Services }
import ./survey

pub type Session {
  pub readonly services: read Services,
  pub memory: Memory,
  pub readonly findings: Findings = Findings.new(),
  has_rechecked: Bool = false,
}

// Calls no service, so a command can finish with the folder before one has a chance to fail.
pub fn Session.open(services: Services, folder: Path) -> Session {
  Session { services, memory: memory.load(folder) }
}

pub fn Session.read_everyone(edit self) -> List<Person> {
  claim if succeeds { survey.has_kept_up(old @findings, @findings) }

  // A survey only asks for new events, so it would miss one that an earlier run found broken.
  if not @has_rechecked {
    survey.recheck(@services, edit @memory.history, edit @findings)
    @has_rechecked = true
  }

  survey.everyone(@services, edit @memory.history, edit @findings)
}

pub fn Session.catch_up(edit self) {
  survey.catch_up(@services, edit @memory.history, edit @findings)
}

pub fn Session.masks(self) -> read Masks { @memory.history.masks }

pub fn Session.has_broken_record(self) -> Bool { not @findings.is_empty() }

pub fn Session.fail_if_broken(self, outcome: Str) {
  if @has_broken_record() { fail HeldBack { outcome } }
}
