// The file sync.log, which tells support what each sync did. Nothing is decided from what it holds.
import file_changes
import file_details
import io
import printf
import system
import time
import ./event { Address }
import ./mentions

// No method fails, so that trouble with the log can't stop a run.
pub type SyncLog {
  folder: Path,
  appender: io.Appender? = none,  // none until there's a line to add
  pub readonly has_failed: Bool = false,
}

pub fn SyncLog.new(folder: Path) -> SyncLog { SyncLog { folder } }

fn SyncLog.path(self) -> Path { "{@folder}/sync.log" }

// The line is written at once, so that it survives a kill.
pub fn SyncLog.add(edit self, line: Str) {
  @append("{timestamp(Clock.now())} {line}\n") catch e { @complain("can't write the log: {e}") }
}

fn timestamp(at: Moment) -> Text { "{time.format(at).cut('.').0}Z" }

// After a failure, the next line opens the file afresh.
fn SyncLog.append(edit self, text: Str) {
  var appender = @appender.take() else open(@path())
  appender.add(text)
  @appender = appender
}

// Makes the lines survive a power cut too, which is too slow to do for each.
pub fn SyncLog.close(edit self) {
  var appender = @appender.take() else return
  appender.sync() catch e { @complain("can't write the log: {e}") }
}

// Drops the lines about the addresses with these fingerprints. Returns false if some may be left.
pub fn SyncLog.clean(edit self, erased: Set<Address>) -> Bool {
  @close()
  @rewrite_without(erased) catch e {
    @complain("can't take erased addresses out of the log: {e}. Each sync will try again")
    return false
  }

  true
}

fn SyncLog.rewrite_without(self, erased: Set<Address>) {
  // A run that was killed here has left a hidden copy, even if the log has been deleted since.
  _ = file_changes.remove_temps(@folder)

  path = @path()
  found = file_details.metadata(path, follow: true) else return
  if found.kind is not :file { return }
  if found.mode != 0o600 { file_details.chmod(path, 0o600) }

  file = io.open(path)
  var reader = file.reader(max_bytes: end_of_last_line(file))
  io.save_with(
    path,
    add => while reader.read_until('\n') is some(line) {
      if not may_be_about(line.utf8_lossy(), erased) {
        add(line)
        add("\n")
      }
    },
  )
}

fn SyncLog.complain(edit self, message: Str) {
  if not @has_failed { Log.line("consent-sync: {system.unquoted_line(message)}") }
  @has_failed = true
}

fn open(path: Path) -> io.Appender {
  match file_details.metadata(path, follow: true) {
    none => io.save_new_private(path, "")
    some(found) => if found.kind is :file and (found.mode & 0o077) != 0 {
      file_details.chmod(path, found.mode & 0o700)
    }
  }

  var appender = io.open_appender(path, wait: 0s)

  // Part of a line may be untrue, as a welcome is without its "(in doubt)".
  appender.cut_to(end_of_last_line(appender.file))
  appender
}

const block_size = 4096

fn end_of_last_line(file: io.File) -> Size {
  var end = file.size()
  while end > 0 {
    start = max(end - block_size, 0)
    block = file.read_exact(start, end - start) else fail file.error(:changed)
    if block.find_last('\n') is some(at) { return start + at + 1 }
    end = start
  }

  0
}

// Returns the mask of the address as a line shows it, where all control characters look alike. For
// an address with none, that's its own mask.
pub fn fingerprint(spelling: Str) -> Address {
  Address.read(printf.replace_control_chars(spelling).replace("\u{fffd}", " ")).masked()
}

fn may_be_about(line: Str, erased: Set<Address>) -> Bool {
  // The zeros that a power cut leaves may be in the middle of an address.
  line.has('\0') or subjects(line).any(spelling => erased.has(fingerprint(spelling)))
}

// Returns each address that the line may be about, by the wording in explain.stet. There can be
// several, since addresses and topics may have spaces in them.
fn subjects(line: Str) -> List<Text> {
  words = line.split(' ').list()
  [_, "landing:" | "mailer:", "add" | "remove" | "welcome" | "erase", ..] =
    words else return mentions.all_in(line, []).map(address => Text(address))

  rest = words[3..]
  var spellings: List<Text> = [rest.join(" ")]
  for at, word in rest {
    if word is "to" | "from" | "(in" { spellings.push(rest[..at].join(" ")) }
  }

  spellings
}
