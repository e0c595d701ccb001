// Feeds a log's text to its reader, from a stream in order or from a large file on every core.
import cores
import io
import ./log_reader { Excerpt, Reader }
import ./logs { Fill }
import ./periods { Period, Reading }

const byte_order_mark: [u8; 3] = [0xef, 0xbb, 0xbf]

// A file is cut into this many parts, unless they'd be too small to be worth a core's while.
const usual_parts = 96
const smallest_part = 1 << 17

const buffer_bytes = 1 << 16

// A part's last read goes this far past its end, which usually finishes the line.
const overrun_bytes = 128

// Any less input than this is read sooner than the other cores can start.
pub const large_bytes = 1 << 20

// A log that's still to be read.
pub type LogText = stream(io.Reader) | large_file(io.File, size: Size)

pub fn LogText.read(take self, fill: Fill?, period: Period) -> Reading {
  match take self {
    :stream(input) => read_stream(input, fill, period)
    :large_file(file, size) => read_large(file, size, fill, period)
  }
}

fn read_stream(take input: io.Reader, fill: Fill?, period: Period) -> Reading {
  claim if succeeds { result.fill == fill and result.period == period }

  _ = input.fill(byte_order_mark.size)
  if input.buffered().starts_with(byte_order_mark) { input.skip(byte_order_mark.size) }

  var reader = Reader.new(fill, period), unfinished: Size = 0
  while input.fill(unfinished + 1) > unfinished {
    if input.buffered()[unfinished..].has('\n') { input.skip(reader.add_lines(input.buffered())) }
    unfinished = input.buffered().size
  }

  reader.add_line(input.buffered())
  reader.finish()
}

// As with any reader, lines that are added after `size` was taken are left out.
fn read_large(file: io.File, size: Size, fill: Fill?, period: Period) -> Reading {
  claim if succeeds { result.fill == fill and result.period == period }

  read_in_parts(
    file,
    size,
    fill,
    period,
    max(size.ceil_div(usual_parts), smallest_part),
    buffer_bytes,
  )
}

// The lines that begin from `start` up to `end`, in a file of `file_size` bytes.
data Part { start: Size, end: Size, file_size: Size }

fn read_in_parts(
  file: io.File,
  size: Size,
  fill: Fill?,
  period: Period,
  part_size: Size,
  buffer_size: Size,
) -> Reading {
  claim if succeeds { result.fill == fill and result.period == period }

  parts = List.filled_by(size.ceil_div(part_size), i => {
    Part { start: i * part_size, end: min((i + 1) * part_size, size), file_size: size }
  })

  whole = cores.fold(
    parts,
    :in_order,
    Reader.new(fill, period),
    part => (part, part.read_alone(file, fill, period, buffer_size)),
    (edit reader, take done) => {
      (part, excerpt) = done

      // Whether a line is wrong, and why, can depend on earlier ones. So the part is read again.
      is_added = excerpt is some(lines) and reader.add_excerpt(lines)
      if not is_added { part.add_to(edit reader, file, buffer_size) }
    },
  )

  whole.finish()
}

fn Part.read_alone(
  self,
  file: io.File,
  fill: Fill?,
  period: Period,
  buffer_size: Size,
) -> Excerpt? {
  var reader = Reader.midway(fill, period)
  @add_to(edit reader, file, buffer_size) catch log_reader.Error(_) { return none }
  reader.into_excerpt()
}

fn Part.add_to(self, edit reader: Reader, file: io.File, buffer_size: Size) {
  // The buffer begins at `offset` in the file, and has `held` bytes of it.
  var buffer = List.filled(buffer_size, u8(0)), offset = max(@start - 1, 0), held: Size = 0
  var is_in_earlier_line = @start > 0
  while offset < @end {
    if offset + held == @file_size {
      reader.add_line(buffer[..held])
      return
    }

    if held == buffer.size { buffer.grow_by(held, 0) }
    stop = if offset + held < @end { min(@end + overrun_bytes, @file_size) } else { @file_size }
    size = min(buffer.size, stop - offset)
    if held + file.read_at(offset + held, edit buffer[held..size]) < size { fail file.error(:busy) }

    text = buffer[..size]
    var used: Size = 0
    if is_in_earlier_line {
      feed = text.find('\n')
      is_in_earlier_line = feed is none
      used = (feed else (size - 1)) + 1
    } else if offset == 0 and text.starts_with(byte_order_mark) {
      used = byte_order_mark.size
    }

    last_byte = min(@end - offset, size) - 1
    own_end = min(last_byte + text[last_byte..].find_or_end('\n') + 1, size)
    if used < own_end { used += reader.add_lines(text[used..own_end]) }

    (offset, held) = (offset + used, size - used)
    buffer.copy_items(used, 0, held)
  }
}
