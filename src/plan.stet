// Compares a person's standing with what the services have, and says what to write.
import ./event { Address, Side }
import ./people { Contact, Person }
import ./standing { Grant, Standing }

pub type Scope = everything | topics(List<Text>)
pub data Removal { contact: Contact, scope: Scope }

// `replaces` is the contact as it was read. The write is refused if that has changed since.
pub data Addition { side: Side, address: Address, topics: List<Text>, replaces: Contact? }

pub type Step =
  | remove(List<Removal>)
  | erase(List<Address>)  // on both services, and then in the data folder
  | wait                  // A service's history is behind its list, so it may be hiding a refusal.
  | add(List<Addition>)
  | welcome(Contact)
  | settled

pub data Job { person: Person, step: Step }

pub spec fn Job.removes(self, removal: Removal) -> Bool {
  @step is :remove(due) and due.has(removal)
}

pub spec fn Job.adds(self, addition: Addition) -> Bool { @step is :add(due) and due.has(addition) }

pub spec fn Job.erases(self, person: Person) -> Bool { @step is :erase(_) and @person == person }

spec fn allows(standing: Standing, address: Address, topics: [Text]) -> Bool {
  standing is :mail(grant)
    and address == grant.address()
    and every topic in topics { grant.topics().has(topic) }
}

// Neither service would send the person anything that their standing doesn't allow.
spec fn is_safe(person: Person, standing: Standing) -> Bool {
  every contact in person.contacts {
    not contact.is_subscribed or allows(standing, contact.address, contact.topics)
  }
}

// It takes off its contact all that the standing doesn't allow, and nothing that it does.
spec fn is_exact(removal: Removal, standing: Standing) -> Bool {
  Removal { contact, scope } = removal
  match scope {
    :everything => not allows(standing, contact.address, [])
    :topics(dropped) => allows(standing, contact.address, [])
      and (every topic in dropped { not allows(standing, contact.address, [topic]) })
      and every topic in contact.topics {
        dropped.has(topic) or allows(standing, contact.address, [topic])
      }
  }
}

// Its write has the condition that nothing has changed at that address, on that service.
spec fn is_conditional(addition: Addition, person: Person) -> Bool {
  match addition.replaces {
    some(contact) => person.contacts.has(contact)
      and contact.side == addition.side
      and contact.address == addition.address
    none => every contact in person.contacts {
      contact.side != addition.side or contact.address != addition.address
    }
  }
}

fn removal(contact: Contact, standing: Standing) -> Removal? {
  claim (result is none)
    == (not contact.is_subscribed or allows(standing, contact.address, contact.topics))
  claim if result is some(found) { found.contact == contact and is_exact(found, standing) }

  if not contact.is_subscribed { return none }
  if standing is :mail(grant) and contact.address == grant.address() {
    wanted = grant.topics()
    unwanted = contact.topics.filter(topic => not wanted.has(topic))
    return if unwanted.is_empty() { none } else { Removal { contact, scope: :topics(unwanted) } }
  }

  Removal { contact, scope: :everything }
}

pub fn removals(person: Person, standing: Standing) -> List<Removal> {
  claim result.is_empty() == is_safe(person, standing)
  claim every due in result { person.contacts.has(due.contact) and is_exact(due, standing) }
  claim every contact in person.contacts {
    if contact.is_subscribed and not allows(standing, contact.address, contact.topics) {
      any due in result { due.contact == contact }
    }
  }

  person.contacts.filter_map(contact => removal(contact, standing))
}

fn addition(person: Person, grant: Grant, side: Side) -> Addition? {
  claim if result is some(added) { is_conditional(added, person) }

  (address, topics) = (grant.address(), grant.topics())

  // A service may hold two spellings of an address, and subscribing both would double the mail.
  listed = person.contacts.filter(contact => contact.side == side and contact.address == address)
  existing: Contact? = listed.first_where(contact => contact.is_subscribed) else listed.first()
  if existing is some(contact)
      and contact.is_subscribed
      and topics.all(topic => contact.topics.has(topic)) {
    return none
  }

  Addition { side, address, topics, replaces: existing }
}

pub fn additions(person: Person, standing: Standing) -> List<Addition> {
  claim every added in result {
    allows(standing, added.address, added.topics) and is_conditional(added, person)
  }

  :mail(grant) = standing else return []
  Side.all.filter_map(side => addition(person, grant, side))
}

// Returns what to do now. Whatever follows it is planned afresh, once the services show it done.
pub fn next_step(person: Person, standing: Standing, is_newcomer: Bool) -> Step {
  // Removals come first: nothing else is done while a service would send unwanted mail.
  claim (result is :remove(_)) == not is_safe(person, standing)
  claim if result is :remove(list) { list == removals(person, standing) }

  // Nor while a service may be hiding a refusal.
  claim if result is :add(_) | :welcome(_) {
    (every contact in person.contacts { person.explains(contact) })
      and every event in person.history { not person.awaits(event) }
  }

  // Nothing is added but what the standing allows.
  claim if result is :add(list) {
    every added in list {
      allows(standing, added.address, added.topics) and is_conditional(added, person)
    }
  }

  // Only a newcomer who may be mailed is welcomed, at the address that may be mailed.
  claim if result is :welcome(contact) { is_newcomer and allows(standing, contact.address, []) }
  claim if result is :welcome(contact) {
    person.contacts.has(contact) and contact.side == :mailer and contact.is_subscribed
  }

  // Someone who's being erased has nothing else to come, once they're off both lists.
  claim (result is :erase(_)) == (standing is :no_mail(:erased) and is_safe(person, standing))

  // Someone who's settled is on both lists, with every topic that they want.
  claim if result is :settled and standing is :mail(grant) {
    is_listed(person, grant, :landing) and is_listed(person, grant, :mailer)
  }

  due = removals(person, standing)
  if not due.is_empty() { return :remove(due) }
  if standing is :no_mail(:erased) { return :erase(person.addresses) }
  if standing is not :mail(_) { return :settled }
  if not person.is_explained() { return :wait }

  missing = additions(person, standing)
  if not missing.is_empty() { return :add(missing) }
  if not is_newcomer { return :settled }

  listed = person.contacts.first_where(contact => contact.side == :mailer and contact.is_subscribed)
  :welcome(listed else panic("with nothing to add, the person is on the mailer's list"))
}

spec fn is_listed(person: Person, grant: Grant, side: Side) -> Bool {
  any contact in person.contacts {
    contact.side == side
      and contact.is_subscribed
      and contact.address == grant.address()
      and every topic in grant.topics() { contact.topics.has(topic) }
  }
}
