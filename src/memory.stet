// What the command remembers from one run to the next, in the file history.json.
import io
import json { Json }
import ./event { Address }
import ./history { History, Reading }
import ./people { Person }

data Saved { founders: List<Text>, readings: List<Reading> }

Saved is Json { is_saved = true }

pub type Memory {
  pub history: History,
  // The addresses that the mailer had before the first run, which aren't newcomers'.
  pub readonly founders: Set<Address> = Set(),
  file: Path,
  saved_readings: Size? = none,  // none until the file exists
}

pub data Damaged { detail: Text }

pub Damaged is Shown {
  fn text(self) -> Text { "history.json is damaged: {@detail}" }
}

pub fn load(folder: Path) -> Memory {
  file: Path = "{folder}/history.json"
  var history = History.new()
  contents = io.read(file) catch io.Error { reason: :missing, .. } {
    return Memory { history, file }
  }

  Saved { founders, readings } = json.decode_saved<Saved>(contents) catch e {
    fail Damaged { detail: "{e}" }
  }

  for reading in take readings {
    history.add(reading) catch e { fail Damaged { detail: "{e}" } }
  }

  saved_readings = history.readings.size
  Memory {
    history,
    founders: Set.of(founders.map(name => Address.read(name))),
    file,
    saved_readings,
  }
}

// Does nothing after the first run. If the folder is ever lost, the next run is a first one again,
// so those who were welcomed become founders.
pub fn Memory.note_founders(edit self, everyone: [Person]) {
  if @saved_readings is not none { return }

  for person in everyone {
    for contact in person.contacts {
      if contact.side == :mailer { @founders.add(contact.address) }
    }
  }
}

pub fn Memory.save(edit self) {
  if @saved_readings == @history.readings.size { return }

  founders = @founders.map(address => Text(address))
  io.save_private(@file, json.encode(Saved { founders, readings: @history.readings }))
  @saved_readings = @history.readings.size
}
