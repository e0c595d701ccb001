// Counts how many of the minutes before any given one lie in a set of runs.
//
// Only each count's low byte is kept, so a vector can load the counts of many minutes at once. A
// full count for each block of minutes supplies the rest.
import ./minutes { Minutes }
import ./timeline { Run }

// A count grows by less than 256 within a block, so its low byte says by how much.
pub const block_minutes = 128

pub type Coverage {
  pub readonly minutes: Minutes,
  low_bytes: List<u8>,
  block_counts: List<Minutes>,
}
  where low_bytes.size == minutes + 1 + block_minutes
    and block_counts.size > minutes / block_minutes

pub fn Coverage.new(runs: [Run], minutes: Minutes) -> Coverage {
  var low_bytes = List.filled(minutes + 1 + block_minutes, u8(0))
  var done: Size = 0, count = u8(0)
  for run in runs {
    low_bytes[done..run.start].fill(count)
    for i, edit byte in low_bytes[run.start..run.end] { byte = count +% u8.wrap(i) }
    count +%= u8.wrap(run.size())
    done = run.end
  }

  low_bytes[done..].fill(count)

  var block_counts: List<Minutes> = [], total: Minutes = 0
  for minute in 0..=minutes by block_minutes {
    total += Int(low_bytes[minute] -% u8.wrap(total))
    block_counts.push(total)
  }

  Coverage { minutes, low_bytes, block_counts }
}

// Minutes past the end of the log are in no run.
pub inline fn Coverage.before(self, minute: Size) -> Int {
  at = min(minute, @minutes)
  block_count = @block_counts[at / block_minutes]
  block_count + Int(@low_bytes[at] -% u8.wrap(block_count))
}

// Returns the low bytes of the counts before this minute and each of the next `block_minutes`.
pub inline fn Coverage.low_bytes_from(self, minute: Size) -> [u8] {
  require minute <= @minutes

  @low_bytes[minute..minute + 1 + block_minutes]
}
