import system { FakeDisk }
import ./sample_logs { any_log, outcome, plain_read }

with Fs, Disk, FileInfo, FileControl = FakeDisk.new()

fn expect_reads_plainly(
  text: [u8],
  fill: Fill?,
  has_mark: Bool,
  part_size: Size,
  buffer_size: Size,
) {
  bytes = if has_mark { concat([byte_order_mark, text]) } else { text.list() }
  io.save("log", bytes)
  file = io.open("log")
  expected = outcome(() => plain_read(text, fill))
  expect expected
    == outcome(() => read_stream(file.reader(), fill) catch io.Error(e) { panic("{e}") })
  expect expected == outcome(() => {
    read_in_parts(file, bytes.size, fill, part_size, buffer_size) catch io.Error(e) { panic("{e}") }
  })
}

test "a file reads the same in parts, as a stream and plainly" (
  seed: u32,
  fill: Fill?,
  has_mark: Bool,
  part_size: u16,
  buffer_size: u16,
) {
  expect_reads_plainly(any_log(seed), fill, has_mark, 20 + part_size % 2000, 1 + buffer_size % 900)
}

test "a part can begin at any byte" {
  text = "# Hood 3\ntime,state\n2027-01-04T08:00,1\n\n2027-01-04T08:01,2027-03-04T08:00,1\r\n"
    + each("2027-03-04T08:00,0", "2027-03-04T08:02,0\n", "2027-03-04T07:59,0", "time,state\n")
  (fill, has_mark) = (each(none, Fill.previous), each(false, true))
  for part_size in 1..=text.size { expect_reads_plainly(text, fill, has_mark, part_size, 16) }
}

test "a file that has shrunk isn't taken for a shorter log" {
  io.save("log", "2027-01-04T08:00,1\n")
  expect read_large(io.open("log"), 38, none) fails io.Error { reason: :busy, .. }
}
