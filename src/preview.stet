// Says what a sync or an erasure would write if every write succeeded.
import io
import ./broken { Findings }
import ./erasure
import ./event { Address }
import ./explain
import ./masks { Masks }
import ./memory
import ./people { Person }
import ./plan
import ./services { Services }
import ./survey
import ./welcomes

pub fn lines(services: Services, folder: Path, edit findings: Findings) -> List<Text> {
  // A dry run writes nothing, to a service or to the disk.
  claim Services.remove never called and Services.add never called and Services.welcome never called
  claim Services.erase never called
  claim never uses files except [io.read, io.list_names]

  var remembered = memory.load(folder)
  marks = welcomes.load(folder)
  survey.recheck(services, edit remembered.history, edit findings)
  everyone = survey.everyone(services, edit remembered.history, edit findings)
  remembered.note_founders(everyone, findings)

  var removals = List<Text>(), additions = List<Text>(), greetings = List<Text>()
  var erased = List<Person>()
  for person in everyone {
    standing = person.standing()
    removals.append(plan.removals(person, standing).map(removal => explain.removal(removal)))
    if standing is :no_mail(:erased) and findings.is_empty() { erased.push(person) }

    :mail(grant) = standing else continue
    if not findings.is_empty() or not person.is_explained() { continue }

    additions.append(plan.additions(person, standing).map(addition => explain.addition(addition)))
    if welcomes.is_newcomer(person, marks, remembered.founders) {
      greetings.push(explain.welcome(Text(grant.address())))
    }
  }

  removals + additions + greetings + erasures(erased, remembered.history.masks)
}

pub fn erasure_lines(
  services: Services,
  folder: Path,
  address: Address,
  edit findings: Findings,
) -> List<Text> {
  claim Services.remove never called and Services.erase never called
  claim never uses files except [io.read, io.list_names]

  var remembered = memory.load(folder)
  marks = welcomes.load(folder)
  survey.recheck(services, edit remembered.history, edit findings)
  everyone = survey.everyone(services, edit remembered.history, edit findings)
  person = erasure.subject(address, everyone, edit remembered, marks, findings)
  removals = plan.removals(person, :no_mail(:erased)).map(removal => explain.removal(removal))
  if findings.is_empty() {
    removals + erasures([person], remembered.history.masks)
  } else {
    removals
  }
}

fn erasures(people: [Person], masks: Masks) -> List<Text> {
  people.flat_map(person => erasure.all_for(person, masks)).map(due => explain.erasure(due))
    + people.flat_map(person => erasure.names(person, masks)).map(name => explain.cleaning(name))
}
