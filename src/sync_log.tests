import system { FakeDisk }

with Fs, Disk, FileInfo, FileControl = FakeDisk.new()

expect timestamp(Moment.from_seconds(1_799_400_600)) == "2027-01-08T09:30:00Z"
expect timestamp(Moment.from_ms(1_799_400_600_999)) == "2027-01-08T09:30:00Z"

fn stamped(line: Str) -> Text { "{timestamp(Clock.now())} {line}\n" }

fn mode() -> Int? { file_details.metadata("sync.log", follow: true)?.mode }

test "the log is made for its first line, and is private" {
  var log = SyncLog.new(".")
  expect not io.exists("sync.log")

  log.add("one")
  log.add("two")
  expect io.read_text("sync.log") == stamped("one") + stamped("two") and mode() == 0o600
}

test "a log that others could read is made private" {
  io.save("sync.log", "")
  expect mode() == 0o644
  var log = SyncLog.new(".")
  log.add("one")
  expect mode() == 0o600 and not log.has_failed
}

test "a run carries on after the last whole line" {
  whole = each("", "\n", "one\ntwo\n")
  io.save("sync.log", whole + "x".repeat(each(0, 1, 4095, 4096, 4097, 10_000)))
  var log = SyncLog.new(".")
  log.add("three")
  expect io.read_text("sync.log") == whole + stamped("three")
}

test "a last line that a power cut has left zeros in is cut off" {
  io.save("sync.log", "one\n" + each("\0\0\0\0", "\0\0o\n", "tw\0\0"))
  var log = SyncLog.new(".")
  log.add("three")
  expect io.read_text("sync.log") == "one\n" + stamped("three")
}

test "a full disk leaves no part of a line, and later lines are still tried" {
  var log = SyncLog.new(".")
  log.add("one")
  line = "mailer: welcome ann@x (in doubt)"
  Fs.free_bytes = each(0..54)
  log.add(line)
  expect log.has_failed and io.read_text("sync.log") == stamped("one")

  Fs.free_bytes = 1000
  log.add("three")
  expect io.read_text("sync.log") == stamped("one") + stamped("three")
}

test "a line survives a power cut" {
  var log = SyncLog.new(".")
  log.add("one")
  Disk.restart(each(0..10))
  expect io.read_text("sync.log") == stamped("one")
}

// ## Cleaning

fn only(address: Str) -> Set<Address> { Set.of([fingerprint(Text(Address.read(address)))]) }

fn lines_about(spelling: Str, topic: Str = "news") -> Text {
  lines = [
    "landing: remove {spelling}",
    "landing: remove {spelling} from {topic}",
    "mailer: add {spelling} to {topic}, offers",
    "mailer: welcome {spelling}",
    "mailer: welcome {spelling} (in doubt)",
    "mailer: erase {spelling}",
  ]

  lines.map(line => stamped(printf.replace_control_chars(line))).join("")
}

fn cleaned(contents: [u8], address: Str) -> List<u8> {
  io.save("sync.log", contents)
  var log = SyncLog.new(".")
  expect log.clean(only(address)) and mode() == 0o600
  io.read("sync.log")
}

test "cleaning drops every spelling of an address, and keeps those that only resemble it" {
  hers = lines_about(each("ann@x", "Ann@X", " ann@x  ", "\tann@x\r\n"))
  others = lines_about(each("joann@x", "ann@x.org", "ann@x.", "jo!ann@x", "jo ann@x", "éann@x"))
    + lines_about("bob@x", topic: "ann@x")
  expect cleaned(hers + others + hers + others, "ann@x") == (others + others).bytes
}

test "cleaning finds an address that reads like the rest of a line" {
  address = each("ann", "a to b@x", "a from b@x", "ann@x (in doubt)", "\u{200e}ann@x", "a\nn@x")
  expect cleaned(lines_about(address, topic: "how to, from us"), address).is_empty()
}

test "cleaning finds any address, whatever its topics" (spelling: Text, topic: Text) {
  expect cleaned(lines_about(spelling, topic), spelling).is_empty()
}

test "cleaning drops damaged lines that may be the person's, and keeps the rest byte for byte" {
  kept = concat(["a note about bob@x\r\n\n", [0xff, '\n']])
  damaged = each(
    "2027 mailer: add ann@",
    "2027 mailer: add an\0\0\n",
    "asked about <Ann@X>\n",
    "ann@x's friend\n",
    "from%20ann%2540x—or so\n",
  )
  expect cleaned(concat([kept, damaged]), "ann@x") == kept
}

test "cleaning drops a note that has the address between any two characters but letters and digits" (
  before: Char,
  after: Char,
) {
  (left, right) = ("{before}", "{after}")
  if (left + right).bytes.any(byte => byte.is_letter() or byte.is_digit() or byte == '\n') {
    return
  }

  expect cleaned("see{left}ann@x{right}too\n", "ann@x").is_empty()
}

test "cleaning makes no log, and has nothing to do if a folder is in its place" {
  is_folder = each(false, true)
  if is_folder { io.make_folders("sync.log") }
  var log = SyncLog.new(".")
  expect log.clean(only("ann@x")) and io.exists("sync.log") == is_folder
}

test "a read-only log is cleaned, and a run's lines go on after a cleaning" {
  var log = SyncLog.new(".")
  log.add("mailer: welcome ann@x")
  log.add("mailer: welcome bob@x")
  file_details.chmod("sync.log", each(0o600, 0o400, 0))
  expect log.clean(only("ann@x"))
  log.add("mailer: welcome cy@x")
  expect io.read_text("sync.log")
    == stamped("mailer: welcome bob@x") + stamped("mailer: welcome cy@x")
}

test "a cleaning that fails leaves the log as it was" {
  contents = lines_about("ann@x") + lines_about("bob@x")
  io.save("sync.log", contents)
  Fs.free_bytes = 10
  var log = SyncLog.new(".")
  expect not log.clean(only("ann@x"))
  expect log.has_failed and io.read_text("sync.log") == contents
}
