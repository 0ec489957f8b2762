// Reads the data folder, and tampers with it.
import server/scenarios {
  Peers, count_files_containing, main_host, read_file, read_file_bytes, remove_file, write_file,
}
import ./fakes { World }

with scenarios
with Peers = World.new()

pub fn folder_has(text: Str) -> Bool {
  count_files_containing(text) > 0
    or (read_file("data/history.json") else "").lower_ascii().contains(text.lower_ascii())
}

pub data Backup { files: List<(Text, List<u8>)> = [] }

pub fn back_up() -> Backup {
  var paths = List<Text>()
  main_host().edit_disk((edit disk) => { paths = disk.files.keys() })
  Backup { files: paths.filter_map(path => read_file_bytes(path).map(bytes => (path, bytes))) }
}

// With no backup, the folder is lost.
pub fn restore(backup: Backup = Backup {}) {
  for (path, _) in back_up().files { remove_file(path) }
  for (path, bytes) in backup.files { write_file(path, bytes) }
}

pub const log_path = "data/sync.log"

pub fn without_times(log: Str) -> List<Text> { log.lines().map(line => copy line[21..]) }

pub fn logged() -> List<Text> { without_times(read_file(log_path) else "") }

// Nothing can be done to the log meanwhile.
pub fn with_log_denied(scene: fn()) {
  main_host().edit_disk((edit disk) => { disk.denied = [log_path] })
  scene()
  main_host().edit_disk((edit disk) => { disk.denied = [] })
}
