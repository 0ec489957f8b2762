// What the command remembers from one run to the next, in the file history.json.
import io
import json { Json }
import ./history { History, Reading }

data Saved { readings: List<Reading> }

Saved is Json { is_saved = true }

pub type Memory { pub history: History, file: Path, saved_readings: Size }

pub data Damaged { detail: Text }

pub Damaged is Shown {
  fn text(self) -> Text { "history.json is damaged: {@detail}" }
}

pub fn load(folder: Path) -> Memory {
  file: Path = "{folder}/history.json"
  var history = History.new()
  contents = io.read(file) catch io.Error { reason: :missing, .. } {
    return Memory { history, file, saved_readings: 0 }
  }

  Saved { readings } = json.decode_saved<Saved>(contents) catch e { fail Damaged { detail: "{e}" } }
  for reading in take readings {
    history.add(reading) catch e { fail Damaged { detail: "{e}" } }
  }

  saved_readings = history.readings.size
  Memory { history, file, saved_readings }
}

pub fn Memory.save(edit self) {
  if @saved_readings == @history.readings.size { return }

  io.save_private(@file, json.encode(Saved { readings: @history.readings }))
  @saved_readings = @history.readings.size
}
