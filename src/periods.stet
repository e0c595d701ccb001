// The time that the user wants a hood's answers for, and cutting a log to just that time.
import cli
import ./logs { Fill, Filled, HoodLog }
import ./minutes { Minutes, Timestamp, length_text }
import ./timeline { Timeline }

// An end that's left out is each hood's own.
pub data Period {
  from: Timestamp? = none,   // answer for the period from this time on
  until: Timestamp? = none,  // answer for the period up to, but not including, this time
}

pub Period is cli.Cli { from as "--from TIME", until as "--until TIME" }

pub const whole_log = Period {}

// Counts the minutes from `start` up to `end` that are in the period.
pub inline fn Period.minutes_within(self, start: Int, end: Int) -> Int {
  max(min(end, @until?.time else end) - max(start, @from?.time else start), 0)
}

pub type Error =
  | mixed_zones(log_has_zone: Bool)
  | empty(log_start: Timestamp, log_minutes: Minutes)
  | starts_early(Minutes)
  | ends_late(Minutes)

pub Error is Shown {
  fn text(self) -> Text {
    match self {
      :mixed_zones(true) => "this log's times have a zone, so --from and --until need one too"
      :mixed_zones(false) => "this log's times have no zone, so --from and --until can't have one"
      :empty(start, minutes) =>
        "the period is empty or backwards. " + "This log covers {length_text(minutes)} from {start}"
      :starts_early(gap) => "the period starts {length_text(gap)} before this log does. "
        + "To fill the gap, pass --fill open or --fill closed"
      :ends_late(gap) => "the period ends {length_text(gap)} after this log does. "
        + "To fill the gap, pass --fill open, --fill closed or --fill previous"
    }
  }
}

// Returns a log of exactly the period, given one that was read for it. Minutes outside that log are
// a gap.
pub fn Period.cut(self, log: HoodLog, fill: Fill?) -> HoodLog {
  has_zone = log.start.has_zone
  if (@from?.has_zone else has_zone) != has_zone or (@until?.has_zone else has_zone) != has_zone {
    fail Error.mixed_zones(has_zone)
  }

  log_end = log.start.time + log.timeline.minutes
  (start, end) = (@from else log.start, @until?.time else log_end)
  if end <= start.time { fail Error.empty(log.start, log.timeline.minutes) }
  if start.time < log.start.time and (fill is none or fill == :previous) {
    fail Error.starts_early(log.start.time - start.time)
  }

  minutes = end - start.time
  outside = minutes - @minutes_within(log.start.time, log_end)
  var filled = log.filled
  if outside > 0 {
    method = fill else fail Error.ends_late(end - log_end)
    filled = Filled { method, minutes: (filled?.minutes else 0) + outside }
  }

  HoodLog { start, timeline: timeline_from(log, fill, start.time, minutes), filled }
}

fn timeline_from(log: HoodLog, fill: Fill?, start: Int, minutes: Minutes) -> Timeline {
  var part = Timeline.new(), end = log.start.time - start
  if min(end, minutes) > 0 {
    part.extend_to(min(end, minutes), if fill == :open { :open } else { :closed })
  }

  for run in log.timeline.spans {
    end += run.minutes()
    if min(end, minutes) > part.minutes { part.extend_to(min(end, minutes), run.state()) }
  }

  if minutes > part.minutes and fill is some(method) {
    part.extend_to(minutes, method.state_after(log.timeline.last_state()))
  }

  part
}
