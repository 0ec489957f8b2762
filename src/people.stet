// Groups both services' events and contacts into people.
import graph
import ./event { Address, Event, Side }
import ./standing { Standing }

// What one service has on its list for an address right now.
pub data Contact {
  side: Side,
  address: Address,
  spelling: Text,  // the address as that service writes it
  is_subscribed: Bool,
  topics: List<Text>,
  version: Int,  // the number of the last event that changed it
}

pub data Person { addresses: List<Address>, history: List<Event>, contacts: List<Contact> }

// Returns false if the contact was changed by an event that the service hasn't shown.
pub fn Person.explains(self, contact: Contact) -> Bool {
  @history.any(event => event.stamp.side == contact.side and event.stamp.seq == contact.version)
}

pub fn Person.is_explained(self) -> Bool { @contacts.all(contact => @explains(contact)) }

// The history decides, unless a service has taken the person off its list and not said why.
pub fn Person.standing(self) -> Standing {
  claim if result is :mail(_) { result == standing.of(@history) }
  claim if result is :mail(_) {
    every contact in @contacts { contact.is_subscribed or @explains(contact) }
  }

  merged = standing.of(@history)
  has_mystery = @contacts.any(contact => not contact.is_subscribed and not @explains(contact))
  if merged is :mail(_) and has_mystery { :no_mail(:unexplained) } else { merged }
}

// Addresses are one person's if any change has linked them, whoever made it, so that an
// unsubscribe or a welcome at one is never overlooked at another.
pub fn group(events: [Event], contacts: [Contact]) -> List<Person> {
  var nodes = Map<Address, Size>(), links = List<(Int, Int)>()
  for event in events {
    from = node_for(edit nodes, event.address)
    if event.new_address() is some(to) { links.push((from, node_for(edit nodes, to))) }
  }

  for contact in contacts { _ = node_for(edit nodes, contact.address) }

  linked = graph.Graph.from_edges(nodes.size, links) else panic("a link joins two known addresses")
  groups = linked.connected_components().to_lists()
  var owners = List.filled(nodes.size, 0)
  for owner, members in groups {
    for node in members { owners[node] = owner }
  }

  var people = groups.map(_ => Person { addresses: [], history: [], contacts: [] })
  for address, node in nodes { people[owners[node]].addresses.push(address) }
  for event in events { people[owners[nodes[event.address]]].history.push(event) }
  for contact in contacts {
    people[owners[nodes[contact.address]]].contacts.push(contact)
  }

  people
}

fn node_for(edit nodes: Map<Address, Size>, address: Address) -> Size {
  next = nodes.size
  nodes.get_or_insert(address, next)
}
