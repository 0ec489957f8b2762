import system { FakeDisk }

with Fs, Disk, FileInfo, FileControl = FakeDisk.new()

expect timestamp(Moment.from_seconds(1_799_400_600)) == "2027-01-08T09:30:00Z"
expect timestamp(Moment.from_ms(1_799_400_600_999)) == "2027-01-08T09:30:00Z"

fn stamped(line: Str) -> Text { "{timestamp(Clock.now())} {line}\n" }

fn mode() -> Int? { file_details.metadata("sync.log", follow: true)?.mode }

test "the log is made for its first line, and is private" {
  var log = SyncLog.new(".")
  log.close()
  expect not io.exists("sync.log")

  log.add("one")
  log.add("two")
  expect io.read_text("sync.log") == stamped("one") + stamped("two") and mode() == 0o600
}

test "a log that others could read is made private" {
  io.save("sync.log", "")
  expect mode() == 0o644
  var log = SyncLog.new(".")
  log.add("one")
  expect mode() == 0o600 and not log.has_failed
}

test "a run carries on after the last whole line" {
  whole = each("", "\n", "one\ntwo\n")
  io.save("sync.log", whole + "x".repeat(each(0, 1, 4095, 4096, 4097, 10_000)))
  var log = SyncLog.new(".")
  log.add("three")
  expect io.read_text("sync.log") == whole + stamped("three")
}

test "a full disk leaves no part of a line, and later lines are still tried" {
  var log = SyncLog.new(".")
  log.add("one")
  line = "mailer: welcome ann@x (in doubt)"
  Fs.free_bytes = each(0..54)
  log.add(line)
  expect log.has_failed and io.read_text("sync.log") == stamped("one")

  Fs.free_bytes = 1000
  log.add("three")
  expect io.read_text("sync.log") == stamped("one") + stamped("three")
}

test "a closed log survives a power cut" {
  var log = SyncLog.new(".")
  log.add("one")
  log.close()
  Disk.restart(each(0..10))
  expect io.read_text("sync.log") == stamped("one")
}
