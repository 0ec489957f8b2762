// Compares the standing with what really happened. A life is a list of deeds in their true order,
// which a plain replay follows. The command only sees what two services with poor clocks report.
import json { RawJson }
import random { Rng }
import ./consent
import ./event { Actor, Address, Event, Side, Stamp }
import ./explain
import ./history { History }
import ./people { Person }
import ./reading { Reading }
import ./standing
import ./stories { pick }

type Name = a | b | c
type Topic = news | offers

type Act =
  | form(List<Topic>)
  | link(form_at: Size)  // follows the link for the form at that place in the life
  | on(Topic)
  | off(Topic)
  | move(Name)
  | bounce
  | leave
  | garbled  // an unsubscribe under a name that the command doesn't know

data Deed { side: Side, name: Name, actor: Actor, act: Act }

fn Deed.involves(self, name: Name) -> Bool { @name == name or @act == :move(name) }

// ## The replay, written from NOTES.md

data Wishes {
  home: Name? = none,
  topics: Set<Topic> = Set(),
  chosen: Set<Name> = Set(),  // where the person has put themselves since they last left
  closed: Set<Name> = Set(),
}

fn Wishes.follow(edit self, life: [Deed], at: Size) {
  Deed { name, actor, act, .. } = life[at]
  if actor == :sync and act is not :bounce { return }

  is_own = actor == :person
  match act {
    :form(listed) => if is_own
        and life.any(deed => deed.act == :link(at) and deed.actor == :person) {
      @arrive(name)
      @topics = Set.of(listed)
      @closed.retain(other => other != name)
    }
    :link(_) => {}  // A signup speaks as of its form.
    :on(topic) => if is_own { @topics.add(topic) }
    :off(topic) => @topics.retain(other => other != topic)
    :move(to) => if is_own and @chosen.has(name) {
      @arrive(to)
    } else if @home != to {
      @home = none
    }
    :bounce => { @closed.add(name) }
    :leave | :garbled => {
      @closed.add(name)
      self = Wishes { closed: @closed }
    }
  }
}

fn Wishes.arrive(edit self, name: Name) {
  @home = name
  @chosen.add(name)
}

// Returns each address and topic that may be mailed, as in ["a news", "a offers"].
fn truly_allowed(life: [Deed]) -> List<Text> {
  var wishes = Wishes {}
  for at in 0..life.size { wishes.follow(life, at) }

  home = wishes.home else return []
  if wishes.closed.has(home) { return [] }
  wishes.topics.map(topic => "{home.name} {topic.name}").sorted()
}

// ## Making up a life

// Most deeds are the person's own, and most forms are confirmed at once, or few would be mailed.
fn make_life(edit rng: Rng, sides: [Side]) -> List<Deed> {
  var life = List<Deed>(), forms = List<Size>()
  for _ in 0..rng.between(2, 6) {
    side = pick(edit rng, sides)
    name = pick(edit rng, [Name.a, :a, :a, :b, :b, :c])
    actor = if rng.chance(0.75) { Actor.person } else { pick(edit rng, [Actor.other, :sync]) }
    topic = pick(edit rng, Topic.all)
    to = pick(edit rng, Name.all)
    if rng.chance(0.45) {
      listed: List<Topic> = if rng.chance(0.5) { [topic] } else { [:news, :offers] }
      forms.push(life.size)
      life.push(Deed { side, name, actor, act: :form(listed) })
      if rng.chance(0.8) {
        life.push(Deed { side, name, actor, act: :link(life.size - 1) })
      }
    } else if rng.chance(0.2) and rng.choice(forms) is some(form_at) {
      life.push(Deed { ..life[form_at], actor, act: :link(form_at) })
    } else {
      acts = [Act.on(topic), :off(topic), :move(to), :move(to), :bounce, :leave, :leave, :garbled]
      life.push(Deed { side, name, actor, act: pick(edit rng, acts) })
    }
  }

  life
}

// ## What the services report

data Conditions {
  gaps: List<Duration>,            // from one deed to the next
  offsets: List<Duration> = [0s],  // how far ahead a clock may be, whenever it's read
  flaw_rate: F64 = 0.0,            // how often an event is undated, postdated or slow to be shown
  backdate_rate: F64 = 0.0,        // how often one is dated before the address's first
}

fn fields(act: Act) -> Text {
  match act {
    :form(listed) => `"type":"signed_up","topics":` + json.encode(listed.map(topic => topic.name))
    :link(form_at) => `"type":"confirmed","signup_seq":` + "{form_at + 1}"
    :on(topic) => `"type":"topic_on","topic":` + json.encode(topic.name)
    :off(topic) => `"type":"topic_off","topic":` + json.encode(topic.name)
    :move(to) => `"type":"address_changed","new_address":` + json.encode(to.name)
    :bounce => `"type":"bounced"`
    :leave => `"type":"unsubscribed"`
    :garbled => `"type":"complained"`
  }
}

fn report(deed: Deed, seq: Int, at: Text) -> RawJson {
  by = match deed.actor {
    :person => "person"
    :sync => "consent-sync"
    :other | :hidden => "staff"
  }

  text = "\{\"seq\":{seq},\"at\":\"{at}\",\"by\":\"{by}\",\"address\":\"{deed.name.name}\","
  RawJson.read_json(text + fields(deed.act) + "}") else panic("valid JSON")
}

// Returns the events as the command has them, after looking now and then, and at the end. It's none
// if a postdated event's time had come when it was read, which no program could tell from the
// truth.
fn as_read(edit rng: Rng, life: [Deed], conditions: Conditions) -> List<Event>? {
  Conditions { gaps, offsets, flaw_rate, backdate_rate } = conditions
  var history = History.new(), now = Moment.epoch()
  var landing = List<RawJson>(), mailer = List<RawJson>(), postdated = Set<Int>()
  for at, deed in life {
    now += pick(edit rng, gaps)
    time = now + pick(edit rng, offsets)
    var date = if rng.chance(flaw_rate) { pick(edit rng, ["", "{time + 2h}"]) } else { "{time}" }
    if date == "{time + 2h}" { postdated.add(at + 1) }

    // Nothing could show that the first date which a service gives for an address is too early.
    is_known = life[..at].any(other => other.side == deed.side and other.involves(deed.name))
    if backdate_rate > 0.0 and is_known and rng.chance(backdate_rate) {
      date = "{Moment.epoch() - pick(edit rng, [6m, 24h])}"
    }

    edit unread = if deed.side == :landing { landing } else { mailer }
    unread.push(report(deed, at + 1, date))

    is_last = at == life.size - 1
    if not is_last and not rng.chance(0.2) { continue }

    var reading = Reading { at: now + pick(edit rng, offsets), landing: [], mailer: [] }
    if is_last or not rng.chance(flaw_rate) { swap(edit reading.landing, edit landing) }
    if is_last or not rng.chance(flaw_rate) { swap(edit reading.mailer, edit mailer) }
    history.add(reading) catch _ { panic("each event has a heading") }
  }

  for event in history.events {
    Stamp { seq, at, reading, .. } = event.stamp
    if postdated.has(seq) and at <= history.readings[reading].at + 5m { return none }
  }

  history.events
}

fn mailed(events: [Event]) -> List<Text> {
  :mail(grant) = standing.of(events) else return []
  grant.topics().map(topic => "{grant.address()} {topic}")
}

// ## The comparisons

const life_count = 20_000

// Each clock is within five minutes of every other, and may jump within that.
const poor_clocks: List<Duration> = [0s, 0s, 1m, 4m, 5m, 5m]

// A test of lives in which nobody is mailed would show nothing, so a fifth have to end in mail.
fn for_each_life(sides: [Side], conditions: Conditions, check: fn([Deed], [Event], List<Text>)) {
  var rng = random.new(1), mailed_count = 0
  for _ in 0..life_count {
    life = make_life(edit rng, sides)
    events = as_read(edit rng, life, conditions) else continue
    actual = mailed(events)
    check(life, events, actual)
    if not actual.is_empty() { mailed_count += 1 }
  }

  expect mailed_count > life_count / 5
}

test "however close the deeds and poor the clocks, nothing is mailed that the true order forbids" {
  set_time_limit(120s)
  conditions = Conditions {
    gaps: [0s, 1s, 1m, 1m, 4m, 5m, 6m, 1h],
    offsets: each([0s], copy poor_clocks),
    flaw_rate: each(0.0, 0.15),
  }

  for_each_life(Side.all, conditions, (life, _, actual) => {
    allowed = truly_allowed(life)
    expect (life, actual.filter(mail => not allowed.has(mail))) == (life, [])
  })
}

test "a date that the service's own history contradicts allows nothing that's truly forbidden" {
  set_time_limit(120s)
  conditions = Conditions { gaps: [1m, 6m, 1h], offsets: poor_clocks, backdate_rate: 0.3 }
  for_each_life(Side.all, conditions, (life, _, actual) => {
    allowed = truly_allowed(life)
    expect (life, actual.filter(mail => not allowed.has(mail))) == (life, [])
  })
}

test "with over ten minutes between deeds, poor clocks cost no mail that the true order allows" {
  set_time_limit(120s)
  conditions = Conditions { gaps: [10m + 1s, 1h], offsets: poor_clocks }
  for_each_life(Side.all, conditions, (life, _, actual) => {
    expect (life, actual) == (life, truly_allowed(life))
  })
}

test "on one service, even deeds in the same second cost no mail that the true order allows" {
  set_time_limit(120s)
  for_each_life([each(Side.all)], Conditions { gaps: [0s, 0s, 1s] }, (life, _, actual) => {
    expect (life, actual) == (life, truly_allowed(life))
  })
}

test "however close the deeds, following any link again changes nobody's mail" {
  set_time_limit(120s)
  conditions = Conditions { gaps: [0s, 1m, 6m, 1h], offsets: poor_clocks, flaw_rate: 0.1 }
  for_each_life(Side.all, conditions, (life, events, actual) => {
    for confirmed in consent.all_in(events).filter(found => found.is_in_order()) {
      var again = confirmed.confirmation
      again.stamp.seq = life.size + 1
      again.stamp.at += 24h
      again.stamp.reading = life.size
      expect (life, mailed(events + [again])) == (life, actual)
    }
  })
}

test "the deeds that why shows would allow the mail, if the person had done nothing else" {
  set_time_limit(120s)
  conditions = Conditions { gaps: [1m, 6m, 1h], offsets: poor_clocks }
  addresses = Name.all.map(name => Address.read(name.name))
  for_each_life(Side.all, conditions, (life, events, actual) => {
    first = actual.first() else return
    person = Person { addresses, history: events, contacts: [] }
    shown = explain.of(Address.read(first.cut(' ').0), [person]).events

    // A link names its form by its place, so the other deeds are left in, as ones that do nothing.
    var alone = life.map(deed => Deed { ..deed, actor: :sync, act: :leave })
    for event in shown { alone[event.stamp.seq - 1] = life[event.stamp.seq - 1] }
    allowed = truly_allowed(alone)
    expect (life, actual.filter(mail => not allowed.has(mail))) == (life, [])
  })
}
