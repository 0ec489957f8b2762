// Calls the landing page and the mailing service, as API.md describes.
import error
import json { Json, RawJson }
import web
import ./broken { BrokenRecord, Place }
import ./erasure { Erasure }
import ./event { Address, Side, Span }
import ./event_json { Heading, own_name }
import ./people { Contact }
import ./plan { Addition, Removal }

pub type Services { landing: web.Client, mailer: web.Client }

// A service couldn't be reached, or gave an answer that can't be used.
pub data Trouble { side: Side, detail: Text }

pub Trouble is Shown {
  fn text(self) -> Text { "{@side.name}: {@detail}" }
}

pub fn from_settings() -> Services {
  landing = web.from_env(url: "LANDING_URL", bearer: "LANDING_TOKEN")
  mailer = web.from_env(url: "MAILER_URL", bearer: "MAILER_TOKEN")
  Services {
    landing: web.Client { ..landing, retry: web.Retry {} },
    mailer: web.Client { ..mailer, retry: web.Retry {} },
  }
}

fn Services.api(self, side: Side) -> read web.Client {
  match side {
    :landing => @landing
    :mailer => @mailer
  }
}

fn trouble(side: Side, job: Str, cause: error.Error) -> Trouble {
  Trouble { side, detail: "can't {job}: {cause.operator_message()}" }
}

data Numbered is Json { seq: Int }
data Addressed is Json { address: Text }

fn number_in(event: RawJson) -> Int? {
  event.decode<Numbered>().seq catch _ { none }
}

fn broken_record(side: Side, place: Place, raw: RawJson, cause: json.Error) -> BrokenRecord {
  address: Address? = Address.read(raw.decode<Addressed>().address) catch _ { none }
  BrokenRecord { side, place, address, cause: "{cause}" }
}

data EventPage is Json { last_seq: Int, events: List<RawJson> }

fn Services.event_page(self, side: Side, after: Int) -> EventPage {
  @api(side).get_json<EventPage>("/events?after={after}") catch e {
    fail trouble(side, "read its history", e)
  }
}

pub data EventList { events: List<RawJson> = [], broken: List<BrokenRecord> = [] }

// Tells the events that have a heading from those that don't.
type Sorter {
  side: Side,
  last_number: Int,
  unnumbered: List<(RawJson, json.Error)> = [],  // These are placed once the next number is known.
  list: EventList = EventList {},
}

fn Sorter.add(edit self, raw: RawJson) {
  heading = raw.decode<Heading>() catch cause {
    seq = number_in(raw) else return @unnumbered.push((raw, cause))
    @reach(seq)
    return @list.broken.push(broken_record(@side, :event(seq), raw, cause))
  }

  @reach(heading.seq)
  @list.events.push(raw)
}

fn Sorter.reach(edit self, seq: Int) {
  if seq <= @last_number {
    fail Trouble { side: @side, detail: "event {seq} came after event {@last_number}" }
  }

  @place_unnumbered(through: seq - 1)
  @last_number = seq
}

fn Sorter.place_unnumbered(edit self, through: Int) {
  place = Place.unnumbered_event(Span { after: @last_number, through })
  for (raw, cause) in @unnumbered { @list.broken.push(broken_record(@side, place, raw, cause)) }
  @unnumbered.clear()
}

// Returns every event after this one, or fails. Part of a history may leave out an unsubscribe.
// The command has read as far as `known` before, so the service may have forgotten those.
pub fn Services.events_after(self, side: Side, seq: Int, known: Int? = none) -> EventList {
  var sorter = Sorter { side, last_number: seq }, reached = seq
  loop {
    page = @event_page(side, reached)
    for raw in page.events { sorter.add(raw) }

    if sorter.last_number > reached {
      reached = sorter.last_number
    } else if reached < page.last_seq and not page.events.is_empty() {
      reached = @step_over(side, reached, page)
    } else if reached < page.last_seq and known == page.last_seq {
      reached = page.last_seq
    }

    if reached == page.last_seq {
      sorter.place_unnumbered(through: reached)
      return sorter.list
    }

    if reached > page.last_seq or page.events.is_empty() {
      detail = "it says that its history ends at event {page.last_seq}, and not at {reached}"
      fail Trouble { side, detail }
    }
  }
}

// Returns the number of the service's newest event. The closer `known` is to it, the less is sent.
pub fn Services.last_seq(self, side: Side, known: Int) -> Int { @event_page(side, known).last_seq }

// Returns the address of the event with this number, or of the next one if that's no longer shown.
pub fn Services.address_at(self, side: Side, seq: Int) -> Address? {
  raw = try @event_page(side, seq - 1).events.first()
  Address.read(raw.decode<Addressed>().address) catch _ { none }
}

// A page with no numbers doesn't say where the next begins, so this looks for the first number that
// gives another page. Numbers are usually in a row, but may be far apart, so its steps double.
fn Services.step_over(self, side: Side, after: Int, page: EventPage) -> Int {
  require 0 <= after < page.last_seq

  start = after + min(page.events.size, page.last_seq - after) - 1
  var same = start, other = page.last_seq
  while other - same > 1 {
    guess = same + min(max(same - start, 1), (other - same) / 2)
    if @event_page(side, guess).events == page.events { same = guess } else { other = guess }
  }

  other
}

data Listing is Json { address: Text, subscribed: Bool, topics: List<Text>?, version: Int }
  where topics is not none or not subscribed, "it's subscribed, and has no list of topics"

fn read_contact(raw: RawJson, side: Side) -> Contact {
  Listing { address, subscribed, topics, version } = raw.decode<Listing>()
  Contact {
    side,
    address: Address.read(address),
    spelling: address,
    is_subscribed: subscribed,
    topics: topics else [],
    version,
  }
}

data ContactPage is Json { contacts: List<RawJson>, next: Text? }

pub data ContactList { contacts: List<Contact> = [], broken: List<BrokenRecord> = [] }

pub fn Services.contacts(self, side: Side) -> ContactList {
  var list = ContactList {}, tokens = Set<Text>(), path: Url = "/contacts"
  loop {
    page = @api(side).get_json<ContactPage>(path) catch e { fail trouble(side, "read its list", e) }
    for index, raw in page.contacts {
      list.contacts.push(read_contact(raw, side)) catch e {
        place = Place.contact(page: tokens.size + 1, item: index + 1)
        list.broken.push(broken_record(side, place, raw, e))
      }
    }

    token = page.next else return list
    if tokens.has(token) {
      fail Trouble { side, detail: "the pages of its list go in a circle" }
    }

    tokens.add(token)
    path = "/contacts?page={token}"
  }
}

data RemovalBody is Json { by: Text, address: Text, topics: List<Text>? }

// A removal has no condition, so that no other change to the contact can hold it up.
pub fn Services.remove(self, removal: Removal) {
  Contact { side, spelling, .. } = removal.contact
  topics: List<Text>? = if removal.scope is :topics(unwanted) { unwanted } else { none }
  body = json.encode(RemovalBody { by: own_name, address: spelling, topics })
  _ = @api(side).post("/removals", :json(body), effect: :repeatable) catch e {
    fail trouble(side, "remove {spelling}", e)
  }
}

data ErasureBody is Json { by: Text, address: Text }

// The service may hold several spellings, and may have events but no contact.
pub fn Services.erase(self, erasure: Erasure) {
  Erasure { side, address, contacts } = erasure
  var spellings = contacts.map(contact => contact.spelling)
  if not spellings.any(spelling => spelling.lower_ascii() == Text(address)) {
    spellings.push(Text(address))
  }

  for spelling in spellings {
    body = json.encode(ErasureBody { by: own_name, address: spelling })
    _ = @api(side).post("/erasures", :json(body), effect: :repeatable) catch e {
      fail trouble(side, "erase {spelling}", e)
    }
  }
}

data SubscriptionBody { by: Text, address: Text, topics: List<Text>, if_version: Int? }

SubscriptionBody is Json { writes_null = true }

// Returns false if the contact has changed since it was read, perhaps by an unsubscribe.
pub fn Services.add(self, addition: Addition) -> Bool {
  Addition { side, topics, replaces, .. } = addition
  address = replaces?.spelling else Text(addition.address)
  body =
    json.encode(SubscriptionBody { by: own_name, address, topics, if_version: replaces?.version })

  _ = @api(side).post("/subscriptions", :json(body), effect: :repeatable) catch e {
    if e.code == "409" { return false }
    fail trouble(side, "add {address}", e)
  }

  true
}

pub type Delivery =
  | sent
  | changed            // Nothing was sent, since the contact has changed.
  | refused(Trouble)   // Nothing was sent.
  | in_doubt(Trouble)  // It may have been sent.

data WelcomeBody is Json { by: Text, address: Text, if_version: Int }

// This write isn't repeatable, so the client sends it again only if it can't have been acted on.
pub fn Services.welcome(self, contact: Contact) -> Delivery {
  Contact { spelling, version, .. } = contact
  body = json.encode(WelcomeBody { by: own_name, address: spelling, if_version: version })
  _ = @mailer.post("/welcomes", :json(body)) catch e {
    cause = trouble(:mailer, "welcome {spelling}", e)
    if not e.had_no_effect() { return :in_doubt(cause) }
    return if e.code == "409" { :changed } else { :refused(cause) }
  }

  :sent
}
