import system { FakeDisk }
import ./minutes { Timestamp }
import ./periods { whole_log }
import ./sample_logs { any_log, outcome, plain_read }

with Fs, Disk, FileInfo, FileControl = FakeDisk.new()

fn expect_reads_plainly(
  text: [u8],
  fill: Fill?,
  has_mark: Bool,
  part_size: Size,
  buffer_size: Size,
  period: Period = whole_log,
) {
  bytes = if has_mark { concat([byte_order_mark, text]) } else { text.list() }
  io.save("log", bytes)
  file = io.open("log")
  expected = outcome(() => plain_read(text, fill, period))
  expect expected
    == outcome(() => read_stream(file.reader(), fill, period) catch io.Error(e) { panic("{e}") })
  expect expected == outcome(() => {
    read_in_parts(file, bytes.size, fill, period, part_size, buffer_size) catch io.Error(e) {
      panic("{e}")
    }
  })
}

test "a file reads the same in parts, as a stream and plainly" (
  seed: u32,
  fill: Fill?,
  has_mark: Bool,
  part_size: u16,
  buffer_size: u16,
) {
  expect_reads_plainly(any_log(seed), fill, has_mark, 20 + part_size % 2000, 1 + buffer_size % 900)
}

test "a part can begin at any byte" {
  text = "# Hood 3\ntime,state\n2027-01-04T08:00,1\n\n2027-01-04T08:01,2027-03-04T08:00,1\r\n"
    + each("2027-03-04T08:00,0", "2027-03-04T08:02,0\n", "2027-03-04T07:59,0", "time,state\n")
  (fill, has_mark) = (each(none, Fill.previous), each(false, true))
  for part_size in 1..=text.size { expect_reads_plainly(text, fill, has_mark, part_size, 16) }
}

// Zeroes some bytes, and expects each way of reading to stop at their line, or an earlier bad one.
fn expect_zeros_are_refused(text: [u8], from: Size, count: Size, part_size: Size) {
  var damaged = text.list()
  for at in from..min(from + count, text.size) { damaged[at] = 0 }
  expect_reads_plainly(damaged, :previous, false, part_size, 256)

  line = 1 + text[..from].count(byte => byte == '\n')
  intact = outcome(() => plain_read(text, :previous))
  found = outcome(() => plain_read(damaged, :previous))
  if intact is :refused(:in_line(earlier, _)) and earlier < line {
    expect found == intact
  } else {
    expect found is :refused(:in_line(number, _)) and number == line
  }
}

test "a zero byte is refused at every place in a log, alone or with zeros to the end" {
  entries = List.filled_by(10, minute => "2027-01-04T08:0{minute},1\r\n").join("")
  text = "# Hood 3\ntime,state\n \n{entries}# The end"
  count = each(1, text.size)
  for from in 0..text.size { expect_zeros_are_refused(text, from, count, 100) }
}

test "any log is refused if any stretch of it is zeroed" (
  seed: u32,
  from: u16,
  more: u8,
  part_size: u16,
) {
  text = any_log(seed)
  if text.is_empty() { return }
  expect_zeros_are_refused(text, Int(from) % text.size, 1 + Int(more), 20 + part_size % 2000)
}

test "a period's filled minutes are counted once, wherever the parts are joined" {
  text = List.filled_by(10, i => "2027-01-04T08:{i * 5 + 10},{i % 2}\n").join("")
  period = Period {
    from: Timestamp.parse("2027-01-04T08:17"),
    until: Timestamp.parse("2027-01-04T08:43"),
  }

  expect plain_read(text, :previous, period).filled_in_period == 21
  for part_size in 1..=text.size {
    expect_reads_plainly(text, :previous, false, part_size, 256, period)
  }
}

test "a file that has shrunk isn't taken for a shorter log" {
  io.save("log", "2027-01-04T08:00,1\n")
  expect read_large(io.open("log"), 38, none, whole_log) fails io.Error { reason: :busy, .. }
}
