// The file sync.log, which tells support what each sync did. Nothing is decided from what it holds.
import file_changes
import file_details
import io
import printf
import time
import ./event { Address }
import ./mentions
import ./warnings { warn }

// No method fails, so that trouble with the log can't stop a run.
pub type SyncLog { folder: Path, pub readonly has_failed: Bool = false }

pub fn SyncLog.new(folder: Path) -> SyncLog { SyncLog { folder } }

fn SyncLog.path(self) -> Path { "{@folder}/sync.log" }

// Each line is on the disk before the next, so a kill or a power cut can only damage the last.
pub fn SyncLog.add(edit self, line: Str) {
  claim succeeds

  append(@path(), "{timestamp(Clock.now())} {line}\n") catch e {
    @complain("can't write the log: {e}")
  }
}

fn timestamp(at: Moment) -> Text { "{time.format(at).cut('.').0}Z" }

// Drops the lines about the addresses with these fingerprints. Returns false if some may be left.
pub fn SyncLog.clean(edit self, erased: Set<Address>) -> Bool {
  claim succeeds and (result or @has_failed)

  @rewrite_without(erased) catch e {
    @complain("can't take erased addresses out of the log: {e}. Each sync will try again")
    return false
  }

  true
}

fn SyncLog.rewrite_without(self, erased: Set<Address>) {
  // A run that was killed here has left a hidden copy, even if the log has been deleted since.
  _ = file_changes.remove_temps(@folder)

  path = @path()
  found = file_details.metadata(path, follow: true) else return
  if found.kind is not :file { return }
  if found.mode != 0o600 { file_details.chmod(path, 0o600) }

  file = io.open(path)
  var reader = file.reader(max_bytes: end_of_whole_lines(file))
  io.save_with(
    path,
    add => while reader.read_until('\n') is some(line) {
      if not subjects(line.utf8_lossy()).any(spelling => erased.has(fingerprint(spelling))) {
        add(line)
        add("\n")
      }
    },
  )
}

fn SyncLog.complain(edit self, message: Str) {
  if not @has_failed { warn(message) }
  @has_failed = true
}

fn append(path: Path, text: Str) {
  match file_details.metadata(path, follow: true) {
    none => io.save_new_private(path, "")
    some(found) => if found.kind is :file and (found.mode & 0o077) != 0 {
      file_details.chmod(path, found.mode & 0o700)
    }
  }

  var appender = io.open_appender(path, wait: 0s)

  // Part of a line may be untrue, as a welcome is without its "(in doubt)".
  appender.cut_to(end_of_whole_lines(appender.file))
  appender.add(text)
  appender.sync()
}

// The last line isn't whole if it has no line break, or if a power cut has left zeros in it.
fn end_of_whole_lines(file: io.File) -> Size {
  size = file.size()
  start = start_of_last_line(file, size)
  line = file.read_exact(start, size - start) else fail file.error(:changed)
  if line.ends_with("\n") and not line.has(0) { size } else { start }
}

const block_size = 4096

fn start_of_last_line(file: io.File, size: Size) -> Size {
  var end = size - 1
  while end > 0 {
    start = max(end - block_size, 0)
    block = file.read_exact(start, end - start) else fail file.error(:changed)
    if block.find_last('\n') is some(at) { return start + at + 1 }
    end = start
  }

  0
}

// Returns the mask of the address as a line shows it, where all control characters look alike. For
// an address with none, that's its own mask.
pub fn fingerprint(spelling: Str) -> Address {
  Address.read(printf.replace_control_chars(spelling).replace("\u{fffd}", " ")).masked()
}

// Returns each address that the line may be about, by the wording in explain.stet. There can be
// several, since addresses and topics may have spaces in them.
fn subjects(line: Str) -> List<Text> {
  words = line.split(' ').list()
  [_, "landing:" | "mailer:", "add" | "remove" | "welcome" | "erase", ..] =
    words else return mentions.in_log_line(line)

  rest = words[3..]
  var spellings: List<Text> = [rest.join(" ")]
  for at, word in rest {
    if word is "to" | "from" | "(in" { spellings.push(rest[..at].join(" ")) }
  }

  spellings
}
