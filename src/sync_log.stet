// The file sync.log, which tells support what each sync did. Nothing is decided from what it holds.
import file_details
import io
import system
import time

// No method fails, so that trouble with the log can't stop a run.
pub type SyncLog {
  folder: Path,
  appender: io.Appender? = none,  // none until there's a line to add
  pub readonly has_failed: Bool = false,
}

pub fn SyncLog.new(folder: Path) -> SyncLog { SyncLog { folder } }

fn SyncLog.path(self) -> Path { "{@folder}/sync.log" }

// The line is written at once, so that it survives a kill.
pub fn SyncLog.add(edit self, line: Str) {
  @append("{timestamp(Clock.now())} {line}\n") catch e { @complain("can't write the log: {e}") }
}

fn timestamp(at: Moment) -> Text { "{time.format(at).cut('.').0}Z" }

// After a failure, the next line opens the file afresh.
fn SyncLog.append(edit self, text: Str) {
  var appender = @appender.take() else open(@path())
  appender.add(text)
  @appender = appender
}

// Makes the lines survive a power cut too, which is too slow to do for each.
pub fn SyncLog.close(edit self) {
  var appender = @appender.take() else return
  appender.sync() catch e { @complain("can't write the log: {e}") }
}

fn SyncLog.complain(edit self, message: Str) {
  if not @has_failed { Log.line("consent-sync: {system.unquoted_line(message)}") }
  @has_failed = true
}

fn open(path: Path) -> io.Appender {
  match file_details.metadata(path, follow: true) {
    none => io.save_new_private(path, "")
    some(found) => if found.kind is :file and (found.mode & 0o077) != 0 {
      file_details.chmod(path, found.mode & 0o700)
    }
  }

  var appender = io.open_appender(path, wait: 0s)

  // Part of a line may be untrue, as a welcome is without its "(in doubt)".
  appender.cut_to(end_of_last_line(appender.file))
  appender
}

const block_size = 4096

fn end_of_last_line(file: io.File) -> Size {
  var end = file.size()
  while end > 0 {
    start = max(end - block_size, 0)
    block = file.read_exact(start, end - start) else fail file.error(:changed)
    if block.find_last('\n') is some(at) { return start + at + 1 }
    end = start
  }

  0
}
