// A hood's log, and how it's built from entries. A minute between two entries is part of a gap.
part proofs/logs

import ./minutes { Minutes, Timestamp }
import ./sliding { repeated }
import ./timeline { State, Timeline, marks_of_span }

// What a gap is filled with. `previous` is the state of the minute before it.
pub type Fill = open | closed | previous

pub fn Fill.state_after(self, previous: State) -> State {
  match self {
    :open => :open
    :closed => :closed
    :previous => previous
  }
}

pub data Filled { method: Fill, minutes: Minutes }

// `filled` counts all of the log's minutes that no entry records.
pub data HoodLog { start: Timestamp, timeline: Timeline, filled: Filled? = none }

// The time just after the log's last minute.
pub fn HoodLog.end(self) -> Int { @start.time + @timeline.minutes }

// Why a line of a log is refused.
pub type Problem =
  | zero_byte
  | bad_fields
  | bad_time
  | bad_state
  | backwards
  | mixed_zones
  | overlap(last_covered: Timestamp)
  | gap(start: Timestamp, minutes: Minutes)

pub data Entry { start: Timestamp, minutes: Minutes, state: State } where minutes > 0

pub spec fn Entry.end(self) -> Int { @start.time + @minutes }

// An entry may come straight after another, or later if there's a way to fill the gap.
pub spec fn may_follow(earlier: Entry, entry: Entry, fill: Fill?) -> Bool {
  entry.start.has_zone == earlier.start.has_zone
    and (entry.start.time == earlier.end()
      or (entry.start.time > earlier.end() and fill is not none))
}

spec fn gap_marks(earlier: Entry, entry: Entry, fill: Fill?) -> [Bool] {
  is_open = fill == :open or (fill == :previous and earlier.state is :open)
  repeated(is_open, entry.start.time - earlier.end())
}

// Whether the hood was open in each minute, going by these entries and this way to fill gaps.
spec fn marks_from(entries: [Entry], fill: Fill?) -> [Bool] {
  opaque

  last = entries.last() else return []
  own = repeated(last.state is :open, last.minutes)
  if entries.size == 1 { return own }
  marks_from(entries[..entries.size - 1], fill)
    + gap_marks(entries[entries.size - 2], last, fill)
    + own
}

// Whether a log is just these entries with their gaps filled, and says how much that added.
pub spec fn HoodLog.is_made_of(self, entries: [Entry], fill: Fill?) -> Bool {
  unrecorded = @timeline.minutes - entries.sum(entry => entry.minutes)
  entries.size > 0
    and @start == entries[0].start
    and @start.time + @timeline.minutes == entries[entries.size - 1].end()
    and (every i in 1..entries.size { may_follow(entries[i - 1], entries[i], fill) })
    and @timeline.marks() == marks_from(entries, fill)
    and match @filled {
      some(filled) => fill == filled.method and filled.minutes == unrecorded and unrecorded > 0
      none => unrecorded == 0
    }
}

// Filling never changes a recorded minute, and with no way to fill, every minute is a recorded one.
pub proof fn no_minute_is_made_up(log: HoodLog, entries: [Entry], fill: Fill?) {
  require log.is_made_of(entries, fill)
  claim every entry in entries {
    every time in entry.start.time..entry.end() {
      0 <= time - log.start.time < log.timeline.minutes
        and log.timeline.state_at(time - log.start.time) == entry.state
    }
  }

  claim if fill is none { log.timeline.minutes == entries.sum(entry => entry.minutes) }

  entries_keep_their_minutes(entries, fill)
}

// Whether a hood was open, or none if neither its log nor the way to fill gaps says.
pub spec fn was_open(log: HoodLog, time: Int, fill: Fill?) -> Bool? {
  (minute, last) = (time - log.start.time, log.timeline.minutes - 1)
  if 0 <= minute <= last { return log.timeline.state_at(minute) is :open }
  match try fill {
    :open => true
    :closed => false
    :previous => if minute < 0 { none } else { log.timeline.state_at(last) is :open }
  }
}

// A log counts all of its filled minutes.
pub proof fn whole_log_counts_every_gap(log: HoodLog, entries: [Entry], fill: Fill?) {
  require log.is_made_of(entries, fill)
  claim (log.filled?.minutes else 0) == log.timeline.minutes - entries.sum(entry => entry.minutes)
}

pub fn HoodLog.of(entry: Entry) -> HoodLog {
  claim every fill: Fill? { result.is_made_of([entry], fill) }

  var timeline = Timeline.new()
  timeline.extend_to(entry.minutes, entry.state)
  HoodLog { start: entry.start, timeline }
}

// Returns how many minutes it had to fill.
pub inline fn HoodLog.add(edit self, entry: Entry, fill: Fill?) -> ignorable Int {
  spec known = (old @timeline).minutes
  spec offset = entry.start.time - (old @start).time

  // An entry is accepted just when it follows the last, or there's a way to fill the gap.
  claim succeeds
    == (entry.start.has_zone == @start.has_zone
      and (offset == known or (offset > known and fill is not none)))
  claim @start == old @start
  claim if fails { self == old self }

  // The filled minutes are counted too.
  claim if succeeds {
    has_added(old self, self, entry, fill) and result == offset - known
  }

  // Earlier minutes stay as they were, a gap is filled as asked, and the entry is at its own time.
  claim every minute in 0..known {
    @timeline.state_at(minute) == (old @timeline).state_at(minute)
  }

  claim if succeeds {
    every minute in known..offset {
      @timeline.state_at(minute) == match fill {
        some(:open) => State.open
        some(:closed) => State.closed
        else => (old @timeline).state_at(known - 1)
      }
    }
  }

  claim if succeeds {
    @timeline.minutes == offset + entry.minutes
      and every minute in offset..@timeline.minutes { @timeline.state_at(minute) == entry.state }
  }

  if entry.start.has_zone != @start.has_zone { fail Problem.mixed_zones }

  covered = @timeline.minutes
  first = entry.start.time - @start.time

  // Most entries have no gap, and reading is quicker if they have a path of their own.
  if first == covered {
    @timeline.extend_to(first + entry.minutes, entry.state)
    return 0
  }

  if first < covered { fail Problem.overlap(@start.plus(covered - 1)) }
  method = fill else fail Problem.gap(@start.plus(covered), first - covered)
  @timeline.extend_to(first, method.state_after(@timeline.last_state()))
  if edit @filled is some(filled) {
    filled = Filled { method, minutes: filled.minutes + first - covered }
  } else {
    @filled = Filled { method, minutes: first - covered }
  }

  @timeline.extend_to(first + entry.minutes, entry.state)
  first - covered
}

// Adds a later log's entries, or fails as adding the first of them would.
pub fn HoodLog.append(edit self, later: HoodLog, fill: Fill?) {
  require later.timeline.minutes > 0
  claim if fails { self == old self }
  claim every earlier: List<Entry> {
    every entries: List<Entry> {
      if (old self).is_made_of(earlier, fill) and later.is_made_of(entries, fill) {
        succeeds == may_follow(earlier[earlier.size - 1], entries[0], fill)
          and if succeeds { @is_made_of(earlier + entries, fill) }
      }
    }
  }

  prove every earlier: List<Entry> {
    if @is_made_of(earlier, fill) { earlier[earlier.size - 1].start.has_zone == @start.has_zone }
  } by {
    zones_agree(earlier, fill)
  }

  spec original = self
  first = Entry { start: later.start, minutes: 1, state: later.timeline.spans[0].state() }
  @add(first, fill)
  spec begun = self
  proof marks_of_span(later.timeline.spans, 0)
  @timeline.carry_on(later.timeline)
  if later.filled is some(more) {
    @filled = Filled { ..more, minutes: (@filled?.minutes else 0) + more.minutes }
  }

  prove every earlier: List<Entry> {
    every entries: List<Entry> {
      if original.is_made_of(earlier, fill) and later.is_made_of(entries, fill) {
        @is_made_of(earlier + entries, fill)
      }
    }
  } by {
    first_span_is_first_entry(later, entries, fill)
    one_more_entry(original, begun, earlier, first, fill)
    logs_join(begun, later, self, earlier, first, entries, fill)
  }
}

pub spec fn has_added(before: HoodLog, after: HoodLog, entry: Entry, fill: Fill?) -> Bool {
  gap = entry.start.time - (before.start.time + before.timeline.minutes)
  is_gap_open = fill == :open
    or (fill == :previous and before.timeline.state_at(before.timeline.minutes - 1) is :open)
  after.start == before.start
    and entry.start.has_zone == before.start.has_zone
    and after.timeline.marks()
      == before.timeline.marks()
        + repeated(is_gap_open, gap)
        + repeated(entry.state is :open, entry.minutes)
    and (gap == 0 or (gap > 0 and fill is not none))
    and if gap == 0 {
      after.filled == before.filled
    } else {
      after.filled is some(filled)
        and fill == filled.method
        and filled.minutes == before.filled_minutes() + gap
    }
}

spec fn HoodLog.filled_minutes(self) -> Int { @filled?.minutes else 0 }
