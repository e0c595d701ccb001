// The time that the user wants a hood's answers for, and cutting a log to just that time.
import cli
import ./logs { Entry, Fill, Filled, HoodLog, recorded_in, was_open }
import ./minutes { Minutes, Timestamp, length_text }
import ./timeline { Timeline }
import ./walks { Walk }

// An end that's left out is each hood's own.
pub data Period {
  from: Timestamp? = none,   // answer for the period from this time on
  until: Timestamp? = none,  // answer for the period up to, but not including, this time
}

pub Period is cli.Cli { from as "--from TIME", until as "--until TIME" }

pub const whole_log = Period {}

spec fn Period.has(self, time: Int) -> Bool {
  (if @from is some(from) { from.time <= time }) and if @until is some(until) { time < until.time }
}

// How many of the minutes from `start` up to `end` are in the period.
pub spec fn Period.overlap(self, start: Int, end: Int) -> Int {
  first = if @from is some(from) and from.time > start { from.time } else { start }
  stop = if @until is some(until) and until.time < end { until.time } else { end }
  if first < stop { stop - first } else { 0 }
}

pub inline fn Period.minutes_within(self, start: Int, end: Int) -> Int {
  claim result == @overlap(start, end)

  max(min(end, @until?.time else end) - max(start, @from?.time else start), 0)
}

pub proof fn overlap_counts_each_minute(period: Period, start: Int, end: Int) {
  claim period.overlap(start, end) == range_list(start, end).count(time => period.has(time))
  decreases max(end - start, 0)

  if start < end { overlap_counts_each_minute(period, start, end - 1) }
}

pub type Error =
  | mixed_zones(log_has_zone: Bool)
  | empty(log_start: Timestamp, log_minutes: Minutes)
  | unrecorded(log_start: Timestamp, log_minutes: Minutes)
  | starts_early(Minutes)
  | ends_late(Minutes)

pub Error is Shown {
  fn text(self) -> Text {
    match self {
      :mixed_zones(true) => "this log's times have a zone, so --from and --until need one too"
      :mixed_zones(false) => "this log's times have no zone, so --from and --until can't have one"
      :empty(start, minutes) =>
        "the period is empty or backwards. " + "This log covers {length_text(minutes)} from {start}"
      :unrecorded(start, minutes) =>
        "the period has no recorded minute. This log covers {length_text(minutes)} from {start}"
      :starts_early(gap) => "the period starts {length_text(gap)} before this log does. "
        + "To fill the gap, pass --fill open or --fill closed"
      :ends_late(gap) => "the period ends {length_text(gap)} after this log does. "
        + "To fill the gap, pass --fill open, --fill closed or --fill previous"
    }
  }
}

spec fn Period.start_for(self, log: HoodLog) -> Int { @from?.time else log.start.time }

spec fn Period.end_for(self, log: HoodLog) -> Int {
  @until?.time else (log.start.time + log.timeline.minutes)
}

spec fn Period.can_cut(self, log: HoodLog, fill: Fill?) -> Bool {
  (if @from is some(from) { from.has_zone == log.start.has_zone })
    and (if @until is some(until) { until.has_zone == log.start.has_zone })
    and @start_for(log) < @end_for(log)
    and every time in @start_for(log)..@end_for(log) { was_open(log, time, fill) is not none }
}

// Whether these entries say anything about the period. A logger that writes only changes also
// speaks for the time between two of its entries.
pub spec fn Period.is_on_record(self, entries: [Entry], fill: Fill?) -> Bool {
  (any entry in entries { @overlap(entry.start.time, entry.end()) > 0 })
    or (fill == :previous and @lies_between(entries))
}

spec fn Period.lies_between(self, entries: [Entry]) -> Bool {
  @from is some(from)
    and @until is some(until)
    and (any entry in entries { entry.end() <= from.time })
    and any entry in entries { until.time <= entry.start.time }
}

// Whether `part` has just the period's minutes, each as the log or the way to fill gaps says.
pub spec fn Period.is_cut(self, part: HoodLog, log: HoodLog, fill: Fill?) -> Bool {
  part.start.time == @start_for(log)
    and part.start.has_zone == log.start.has_zone
    and part.start.time + part.timeline.minutes == @end_for(log)
    and every minute in 0..part.timeline.minutes {
      was_open(log, part.start.time + minute, fill) == (part.timeline.state_at(minute) is :open)
    }
}

// Whether `part` says how many of its minutes these entries don't record.
pub spec fn Period.counts_filled(self, part: HoodLog, entries: [Entry], fill: Fill?) -> Bool {
  unrecorded = part.timeline.minutes - recorded_in(entries, self)
  match part.filled {
    some(filled) => fill == filled.method and filled.minutes == unrecorded and unrecorded > 0
    none => unrecorded == 0
  }
}

// Returns a log of exactly the period, given one that was read for it. Minutes outside that log are
// a gap.
pub fn Period.cut(self, log: HoodLog, fill: Fill?) -> HoodLog {
  require log.timeline.minutes > 0
  claim every entries: List<Entry> {
    if log.is_made_of(entries, fill, self) {
      succeeds == (@can_cut(log, fill) and @is_on_record(entries, fill))
    }
  }

  claim if succeeds { @can_cut(log, fill) and @is_cut(result, log, fill) }
  claim every entries: List<Entry> {
    if succeeds and log.is_made_of(entries, fill, self) { @counts_filled(result, entries, fill) }
  }

  // No recorded minute in the period is lost, moved or changed.
  claim every entries: List<Entry> {
    if succeeds and log.is_made_of(entries, fill, self) {
      every entry in entries {
        every time in entry.start.time..entry.end() {
          if @has(time) {
            0 <= time - result.start.time < result.timeline.minutes
              and result.timeline.state_at(time - result.start.time) == entry.state
          }
        }
      }
    }
  }

  prove every entries: List<Entry> {
    if log.is_made_of(entries, fill, self) {
      every entry in entries {
        every time in entry.start.time..entry.end() {
          0 <= time - log.start.time < log.timeline.minutes
            and log.timeline.state_at(time - log.start.time) == entry.state
        }
      }
    }
  } by {
    logs.no_minute_is_made_up(log, entries, fill, self)
  }

  has_zone = log.start.has_zone
  if (@from?.has_zone else has_zone) != has_zone or (@until?.has_zone else has_zone) != has_zone {
    fail Error.mixed_zones(has_zone)
  }

  log_end = log.start.time + log.timeline.minutes
  (start, end) = (@from else log.start, @until?.time else log_end)
  if end <= start.time { fail Error.empty(log.start, log.timeline.minutes) }

  // This comes first, so that nobody is told to pass a --fill that wouldn't help.
  (minutes, inside) = (end - start.time, @minutes_within(log.start.time, log_end))
  (outside, recorded) = (minutes - inside, inside - (log.filled?.minutes else 0))
  if recorded == 0 and not (fill == :previous and outside == 0) {
    fail Error.unrecorded(log.start, log.timeline.minutes)
  }

  if start.time < log.start.time and (fill is none or fill == :previous) {
    fail Error.starts_early(log.start.time - start.time)
  }

  var filled = log.filled
  if outside > 0 {
    method = fill else fail Error.ends_late(end - log_end)
    filled = Filled { method, minutes: (filled?.minutes else 0) + outside }
  }

  HoodLog { start, timeline: timeline_from(log, fill, start.time, minutes), filled }
}

fn timeline_from(log: HoodLog, fill: Fill?, start: Int, minutes: Minutes) -> Timeline {
  claim result.minutes == minutes
  claim every minute in 0..result.minutes {
    (result.state_at(minute) is :open) == (was_open(log, start + minute, fill) == true)
  }

  var part = Timeline.new(), walk = Walk.new(log, fill, start, minutes)
  while walk.next() is some((end, state)) {
    invariant part.minutes == walk.done
    invariant every minute in 0..part.minutes {
      (part.state_at(minute) is :open) == (was_open(log, start + minute, fill) == true)
    }

    part.extend_to(end, state)
  }

  part
}
