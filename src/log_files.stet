// Feeds a log's text to its reader.
import io
import ./logs { Fill, HoodLog, Reader }

const byte_order_mark: [u8; 3] = [0xef, 0xbb, 0xbf]

pub fn read_stream(take input: io.Reader, fill: Fill?) -> HoodLog {
  _ = input.fill(byte_order_mark.size)
  if input.buffered().starts_with(byte_order_mark) { input.skip(byte_order_mark.size) }

  var reader = Reader.new(fill), unfinished: Size = 0
  while input.fill(unfinished + 1) > unfinished {
    if input.buffered()[unfinished..].has('\n') { input.skip(reader.add_lines(input.buffered())) }
    unfinished = input.buffered().size
  }

  reader.add_line(input.buffered())
  reader.finish()
}
