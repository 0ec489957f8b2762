// What the command remembers from one run to the next, in the file history.json.
import io
import json { Json }
import ./broken { Findings }
import ./event { Address }
import ./history { History, Reading }
import ./people { Person }

data Saved { founders: List<Text>, readings: List<Reading>, has_all_founders: Bool = true }

Saved is Json {
  is_saved = true
  omits_defaults = true
}

pub type Memory {
  pub history: History,
  // The addresses that the mailer had before the first run, which aren't newcomers'.
  pub readonly founders: Set<Address> = Set(),
  has_all_founders: Bool = false,
  file: Path,
  saved_revision: Int? = none,  // none until the file has the founders
}

pub data Damaged { detail: Text }

pub Damaged is Shown {
  fn text(self) -> Text { "history.json is damaged: {@detail}" }
}

pub fn load(folder: Path) -> Memory {
  file: Path = "{folder}/history.json"
  contents = io.read(file) catch io.Error { reason: :missing, .. } {
    return Memory { history: History.new(), file }
  }

  Saved { founders, readings, has_all_founders } = json.decode_saved<Saved>(contents) catch e {
    fail Damaged { detail: "{e}" }
  }

  history = History.of(readings) catch e { fail Damaged { detail: "{e}" } }
  saved_revision = history.revision
  Memory {
    history,
    founders: Set.of(founders.map(name => Address.read(name))),
    has_all_founders,
    file,
    saved_revision,
  }
}

// Does nothing once a run has read every address on the mailer's list. If the folder is ever lost,
// the next run is a first one again, so those who were welcomed become founders.
pub fn Memory.note_founders(edit self, everyone: [Person], findings: Findings) {
  if @has_all_founders { return }

  for person in everyone {
    for contact in person.contacts {
      if contact.side == :mailer { @founders.add(contact.address) }
    }
  }

  unread =
    findings.records.filter(record => record.side == :mailer and record.place is :contact(_, _))
  @founders.extend(unread.filter_map(record => record.address))
  @has_all_founders = unread.all(record => record.address is not none)
  @saved_revision = none
}

pub fn Memory.save(edit self) {
  if @saved_revision == @history.revision { return }

  founders = @founders.map(address => Text(address))
  saved = Saved { founders, readings: @history.readings, has_all_founders: @has_all_founders }
  io.save_private(@file, json.encode(saved))
  @saved_revision = @history.revision
}
