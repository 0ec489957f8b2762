// What the command remembers from one run to the next, in the file history.json.
import io
import json { Json }
import ./broken { Findings }
import ./erasure
import ./event { Address, is_mask }
import ./history { History }
import ./people { Person }
import ./reading { Reading }
import ./sync_log { SyncLog }
import ./welcomes { Marks }

data Saved {
  founders: List<Text>,
  readings: List<Reading>,
  has_all_founders: Bool = true,
  left_in_log: List<Address> = [],
}

Saved is Json {
  is_saved = true
  omits_defaults = true
}

pub type Memory {
  pub history: History,
  // The addresses that the mailer had before the first run, which aren't newcomers'. It also has
  // the masks of those who were past a welcome when they were erased.
  pub readonly founders: Set<Address> = Set(),
  has_all_founders: Bool = false,
  // The fingerprints of the erased addresses that the log has yet to be cleaned of.
  pub readonly left_in_log: Set<Address> = Set(),
  file: Path,
  saved_revision: Int? = none,  // none until the file has the founders, and what's left in the log
  saved_masks: Set<Address> = Set(),  // those that are unreadable in the file
}

pub data Damaged { detail: Text }

pub Damaged is Shown {
  fn text(self) -> Text { "history.json is damaged: {@detail}" }
}

pub fn load(folder: Path) -> Memory {
  file: Path = "{folder}/history.json"
  contents = io.read(file) catch io.Error { reason: :missing, .. } {
    return Memory { history: History.new(), file }
  }

  saved = json.decode_saved<Saved>(contents) catch e { fail Damaged { detail: "{e}" } }
  Saved { founders, readings, has_all_founders, left_in_log } = take saved
  history = History.of(readings) catch e { fail Damaged { detail: "{e}" } }
  saved_revision = history.revision
  saved_masks = history.masks.unreadable()
  Memory {
    history,
    founders: Set.of(founders.map(name => read_founder(name))),
    has_all_founders,
    left_in_log: Set.of(left_in_log),
    file,
    saved_revision,
    saved_masks,
  }
}

fn read_founder(name: Str) -> Address {
  if is_mask(name) { Address(name.lower_ascii()) } else { Address.read(name) }
}

// Does nothing once a run has read every address on the mailer's list. If the folder is ever lost,
// the next run is a first one again, so those who were welcomed become founders.
pub fn Memory.note_founders(edit self, everyone: [Person], findings: Findings) {
  if @has_all_founders { return }

  for person in everyone { @note_founder(person) }

  unread =
    findings.records.filter(record => record.side == :mailer and record.place is :contact(_, _))
  for address in unread.filter_map(record => record.address) {
    @founders.add(@history.identify(address))
  }

  @has_all_founders = unread.all(record => record.address is not none)
  @saved_revision = none
}

pub fn Memory.note_founder(edit self, person: Person) {
  if @has_all_founders { return }

  for contact in person.contacts {
    if contact.side == :mailer { @founders.add(contact.address) }
  }

  // An erasure has deleted their contact. If this folder asked for it, they've been noted already.
  if person.history.any(event => event.begins_erasure()) { return }

  for event in person.history {
    if event.kind is :erased and event.stamp.side == :mailer { @founders.add(event.address) }
  }
}

// Drops all that's readable about these people. It's one save, so a crash leaves them all pending.
pub fn Memory.forget(edit self, people: [Person], marks: Marks, edit log: SyncLog) {
  for person in people {
    if not welcomes.is_newcomer(person, marks, @founders) {
      @founders.extend(person.addresses.map(address => address.masked()))
    }

    // Even one that's unreadable already may be in a log that was restored from a backup.
    for address in person.addresses { @note_left_in_log(address) }
  }

  unreported = Set.of(people.flat_map(person => erasure.unreported(person)))
  @history.forget(people.map(person => person.addresses), Clock.now(), unreported)
  @save(edit log)
}

fn Memory.note_left_in_log(edit self, address: Address) {
  name: Address = @history.masks.names.get(address) else address
  @left_in_log.add(if name.is_masked() { name } else { sync_log.fingerprint(Text(name)) })
}

pub fn Memory.clean_log(edit self, edit log: SyncLog) {
  if @left_in_log.is_empty() or not log.clean(@left_in_log) { return }

  @left_in_log = Set()
  @saved_revision = none
}

pub fn Memory.save(edit self, edit log: SyncLog) {
  if @saved_revision == @history.revision { return }

  // A link to an unreadable address makes another one unreadable, with no erasure of its own.
  masks = @history.masks.unreadable()
  for mask in masks.difference(@saved_masks) { @note_left_in_log(mask) }

  // The save goes ahead even if this fails, since an erasure that waited would take a new signup
  // too.
  @clean_log(edit log)

  for mask, address in @history.masks.names {
    if @founders.swap_remove(address) { @founders.add(mask) }
  }

  founders = @founders.map(address => Text(address))
  saved = Saved {
    founders,
    readings: @history.readings,
    has_all_founders: @has_all_founders,
    left_in_log: @left_in_log.keys(),
  }

  io.save_private(@file, json.encode(saved))
  @saved_revision = @history.revision
  @saved_masks = masks
}
