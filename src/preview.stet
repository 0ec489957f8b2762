// Says what a sync or an erasure would write if every write succeeded.
import ./erasure
import ./event { Address }
import ./explain
import ./masks { Masks }
import ./people { Person }
import ./plan
import ./services { Services }
import ./session { Session }
import ./welcomes { Marks }

pub fn lines(edit session: Session, marks: Marks) -> List<Text> {
  // A dry run writes nothing, to a service or to the disk.
  claim Services.remove never called and Services.add never called and Services.welcome never called
  claim Services.erase never called
  claim never uses files

  everyone = session.read_everyone()
  session.memory.note_founders(everyone, session.findings)

  var removals = List<Text>(), additions = List<Text>(), greetings = List<Text>()
  var erased = List<Person>()
  for person in everyone {
    standing = person.standing()
    removals.append(plan.removals(person, standing).map(removal => explain.removal(removal)))
    if standing is :no_mail(:erased) and not session.has_broken_record() { erased.push(person) }

    :mail(grant) = standing else continue
    if session.has_broken_record() or not person.is_explained() { continue }

    additions.append(plan.additions(person, standing).map(addition => explain.addition(addition)))
    if welcomes.is_newcomer(person, marks, session.memory.founders) {
      greetings.push(explain.welcome(Text(grant.address())))
    }
  }

  removals + additions + greetings + erasures(erased, session.masks())
}

pub fn erasure_lines(edit session: Session, marks: Marks, address: Address) -> List<Text> {
  claim Services.remove never called and Services.erase never called
  claim never uses files

  everyone = session.read_everyone()
  person = erasure.subject(address, everyone, edit session.memory, marks, session.findings)
  removals = plan.removals(person, :no_mail(:erased)).map(removal => explain.removal(removal))
  if session.has_broken_record() { return removals }

  removals + erasures([person], session.masks())
}

fn erasures(people: [Person], masks: Masks) -> List<Text> {
  people.flat_map(person => erasure.all_for(person, masks)).map(due => explain.erasure(due))
    + people.flat_map(person => erasure.names(person, masks)).map(name => explain.cleaning(name))
}
