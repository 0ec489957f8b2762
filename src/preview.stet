// Says what a sync would write if every write succeeded.
import io
import ./broken { Findings }
import ./explain
import ./memory
import ./plan
import ./services { Services }
import ./survey
import ./welcomes

pub fn lines(services: Services, folder: Path, edit findings: Findings) -> List<Text> {
  // A dry run writes nothing, to a service or to the disk.
  claim Services.remove never called and Services.add never called and Services.welcome never called
  claim never uses files except [io.read, io.list_names]

  var remembered = memory.load(folder)
  marks = welcomes.load(folder)
  survey.recheck(services, edit remembered.history, edit findings)
  everyone = survey.everyone(services, edit remembered.history, edit findings)
  remembered.note_founders(everyone, findings)

  var removals = List<Text>(), additions = List<Text>(), greetings = List<Text>()
  for person in everyone {
    standing = person.standing()
    removals.append(plan.removals(person, standing).map(removal => explain.removal(removal)))
    :mail(grant) = standing else continue
    if not findings.is_empty() or not person.is_explained() { continue }

    additions.append(plan.additions(person, standing).map(addition => explain.addition(addition)))
    if welcomes.is_newcomer(person, marks, remembered.founders) {
      greetings.push(explain.welcome(Text(grant.address())))
    }
  }

  removals + additions + greetings
}
