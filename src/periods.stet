// The time that the user wants a hood's answers for, and cutting a log to just that time.
import cli
import ./logs { Entry, Fill, Filled, HoodLog, may_follow, was_open }
import ./minutes { Minutes, Timestamp, length_text }
import ./timeline { Timeline }
import ./walks { Walk }

// An end that's left out is each hood's own.
pub data Period {
  from: Timestamp? = none,   // answer for the period from this time on
  until: Timestamp? = none,  // answer for the period up to, but not including, this time
}

pub Period is cli.Cli { from as "--from TIME", until as "--until TIME" }

pub const whole_log = Period {}

spec fn Period.has(self, time: Int) -> Bool {
  (if @from is some(from) { from.time <= time }) and if @until is some(until) { time < until.time }
}

// How many of the minutes from `start` up to `end` are in the period.
pub spec fn Period.overlap(self, start: Int, end: Int) -> Int {
  first = if @from is some(from) and from.time > start { from.time } else { start }
  stop = if @until is some(until) and until.time < end { until.time } else { end }
  if first < stop { stop - first } else { 0 }
}

inline fn Period.minutes_within(self, start: Int, end: Int) -> Int {
  claim result == @overlap(start, end)

  max(min(end, @until?.time else end) - max(start, @from?.time else start), 0)
}

pub proof fn overlap_counts_each_minute(period: Period, start: Int, end: Int) {
  claim period.overlap(start, end) == range_list(start, end).count(time => period.has(time))
  decreases max(end - start, 0)

  if start < end { overlap_counts_each_minute(period, start, end - 1) }
}

// How many of a period's minutes these entries record.
pub spec fn recorded_in(entries: [Entry], period: Period) -> Int {
  entries.sum(entry => period.overlap(entry.start.time, entry.end()))
}

pub type Error =
  | mixed_zones(log_has_zone: Bool)
  | empty(log_start: Timestamp, log_minutes: Minutes)
  | unrecorded(log_start: Timestamp, log_minutes: Minutes)
  | starts_early(Minutes)
  | ends_late(Minutes)

pub Error is Shown {
  fn text(self) -> Text {
    match self {
      :mixed_zones(true) => "this log's times have a zone, so --from and --until need one too"
      :mixed_zones(false) => "this log's times have no zone, so --from and --until can't have one"
      :empty(start, minutes) =>
        "the period is empty or backwards. " + "This log covers {length_text(minutes)} from {start}"
      :unrecorded(start, minutes) =>
        "the period has no recorded minute. This log covers {length_text(minutes)} from {start}"
      :starts_early(gap) => "the period starts {length_text(gap)} before this log does. "
        + "To fill the gap, pass --fill open or --fill closed"
      :ends_late(gap) => "the period ends {length_text(gap)} after this log does. "
        + "To fill the gap, pass --fill open, --fill closed or --fill previous"
    }
  }
}

spec fn Period.start_for(self, log: HoodLog) -> Int { @from?.time else log.start.time }

spec fn Period.end_for(self, log: HoodLog) -> Int {
  @until?.time else (log.start.time + log.timeline.minutes)
}

spec fn Period.can_cut(self, log: HoodLog, fill: Fill?) -> Bool {
  (if @from is some(from) { from.has_zone == log.start.has_zone })
    and (if @until is some(until) { until.has_zone == log.start.has_zone })
    and @start_for(log) < @end_for(log)
    and every time in @start_for(log)..@end_for(log) { was_open(log, time, fill) is not none }
}

// Whether these entries say anything about the period. A logger that writes only changes also
// speaks for the time between two of its entries.
pub spec fn Period.is_on_record(self, entries: [Entry], fill: Fill?) -> Bool {
  (any entry in entries { @overlap(entry.start.time, entry.end()) > 0 })
    or (fill == :previous and @lies_between(entries))
}

spec fn Period.lies_between(self, entries: [Entry]) -> Bool {
  @from is some(from)
    and @until is some(until)
    and (any entry in entries { entry.end() <= from.time })
    and any entry in entries { until.time <= entry.start.time }
}

// Whether `part` has just the period's minutes, each as the log or the way to fill gaps says.
pub spec fn Period.is_cut(self, part: HoodLog, log: HoodLog, fill: Fill?) -> Bool {
  part.start.time == @start_for(log)
    and part.start.has_zone == log.start.has_zone
    and part.start.time + part.timeline.minutes == @end_for(log)
    and every minute in 0..part.timeline.minutes {
      was_open(log, part.start.time + minute, fill) == (part.timeline.state_at(minute) is :open)
    }
}

// Whether `part` says how many of its minutes these entries don't record.
pub spec fn Period.counts_filled(self, part: HoodLog, entries: [Entry], fill: Fill?) -> Bool {
  unrecorded = part.timeline.minutes - recorded_in(entries, self)
  match part.filled {
    some(filled) => fill == filled.method and filled.minutes == unrecorded and unrecorded > 0
    none => unrecorded == 0
  }
}

// A whole log, read for a period. A log doesn't keep which of its minutes were filled, so those in
// the period are counted here as its entries arrive.
pub type Reading {
  pub readonly log: HoodLog,
  pub readonly fill: Fill?,
  pub readonly period: Period,
  pub readonly filled_in_period: Minutes = 0,
  pub readonly entries: ProofOnly<List<Entry>>,
}
  claim @log.is_made_of(@entries, @fill)
  claim @filled_in_period
    == @period.overlap(@log.start.time, @log.start.time + @log.timeline.minutes)
      - recorded_in(@entries, @period)
  claim if @fill is none { @filled_in_period == 0 }
  claim every method { @fill == old @fill and @period == old @period }

pub fn Reading.new(first: Entry, fill: Fill?, period: Period) -> Reading {
  claim result.entries == [first] and result.fill == fill and result.period == period

  Reading { log: HoodLog.of(first), fill, period, entries: proof_only([first]) }
}

pub inline fn Reading.add(edit self, entry: Entry) {
  spec earlier = old @entries
  claim succeeds == may_follow(earlier[earlier.size - 1], entry, @fill)
  claim @entries == if succeeds { earlier + [entry] } else { earlier }

  spec before = @log
  proof logs.zones_agree(@entries, @fill)
  gap = @log.add(entry, @fill)
  proof logs.one_more_entry(before, @log, @entries, entry, @fill)
  if gap > 0 {
    @filled_in_period += @period.minutes_within(entry.start.time - gap, entry.start.time)
  }

  @entries = proof_only(@entries + [entry])
}

// Adds the entries of a later part of the same log.
pub fn Reading.append(edit self, later: Reading) {
  require later.fill == @fill and later.period == @period
  spec earlier = old @entries
  claim succeeds == may_follow(earlier[earlier.size - 1], later.entries[0], @fill)
  claim @entries == if succeeds { earlier + later.entries } else { earlier }

  gap_start = @log.end()
  @log.append(later.log, @fill)
  @filled_in_period += @period.minutes_within(gap_start, later.log.start.time)
    + later.filled_in_period
  @entries = proof_only(@entries + later.entries)
}

// The time just after the period's last minute.
pub fn Reading.period_end(self) -> Int { @period.until?.time else @log.end() }

// Returns a log of exactly the period. Minutes outside the whole log are a gap.
pub fn Reading.cut(take self) -> HoodLog {
  claim succeeds == (@period.can_cut(@log, @fill) and @period.is_on_record(@entries, @fill))
  claim if succeeds {
    @period.is_cut(result, @log, @fill) and @period.counts_filled(result, @entries, @fill)
  }

  // No recorded minute in the period is lost, moved or changed.
  claim if succeeds {
    every entry in @entries {
      every time in entry.start.time..entry.end() {
        if @period.has(time) {
          0 <= time - result.start.time < result.timeline.minutes
            and result.timeline.state_at(time - result.start.time) == entry.state
        }
      }
    }
  }

  proof logs.no_minute_is_made_up(@log, @entries, @fill)
  if @period == whole_log { return take @log }

  (log, fill, period) = (@log, @fill, @period)
  has_zone = log.start.has_zone
  if (period.from?.has_zone else has_zone) != has_zone
      or (period.until?.has_zone else has_zone) != has_zone {
    fail Error.mixed_zones(has_zone)
  }

  (start, end) = (period.from else log.start, @period_end())
  if end <= start.time { fail Error.empty(log.start, log.timeline.minutes) }

  (minutes, inside) = (end - start.time, period.minutes_within(log.start.time, log.end()))
  recorded = inside - @filled_in_period

  // A period that's inside the log and has no recorded minute lies between two entries. A logger
  // that writes only changes can be quiet that long, so `previous` may still fill it.
  is_between_entries = recorded == 0 and inside == minutes

  // This comes first, so that nobody is told to pass a --fill that wouldn't help.
  if recorded == 0 and not (is_between_entries and fill == :previous) {
    fail Error.unrecorded(log.start, log.timeline.minutes)
  }

  if start.time < log.start.time and (fill is none or fill == :previous) {
    fail Error.starts_early(log.start.time - start.time)
  }

  if end > log.end() and fill is none { fail Error.ends_late(end - log.end()) }

  filled = if recorded < minutes {
    fill.map(method => Filled { method, minutes: minutes - recorded })
  } else {
    none
  }

  HoodLog { start, timeline: timeline_from(log, fill, start.time, minutes), filled }
}

fn timeline_from(log: HoodLog, fill: Fill?, start: Int, minutes: Minutes) -> Timeline {
  claim result.minutes == minutes
  claim every minute in 0..result.minutes {
    (result.state_at(minute) is :open) == (was_open(log, start + minute, fill) == true)
  }

  var part = Timeline.new(), walk = Walk.new(log, fill, start, minutes)
  while walk.next() is some((end, state)) {
    invariant part.minutes == walk.done

    // Each minute so far is the log's own, or filled as asked.
    invariant every minute in 0..part.minutes {
      (part.state_at(minute) is :open) == (was_open(log, start + minute, fill) == true)
    }

    part.extend_to(end, state)
  }

  part
}
