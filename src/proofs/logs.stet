// Why a log stays made of its entries, as one is added or a later log is joined on.
part of logs

spec fn is_in_order(entries: [Entry], fill: Fill?) -> Bool {
  every i in 1..entries.size { may_follow(entries[i - 1], entries[i], fill) }
}

pub proof fn zones_agree(entries: [Entry], fill: Fill?) {
  require entries.size > 0, is_in_order(entries, fill)
  claim entries[entries.size - 1].start.has_zone == entries[0].start.has_zone

  if entries.size > 1 { zones_agree(entries[..entries.size - 1], fill) }
}

proof fn entries_keep_their_minutes(entries: [Entry], fill: Fill?) {
  require entries.size > 0, is_in_order(entries, fill)

  spec marks = marks_from(entries, fill)
  spec origin = entries[0].start.time
  claim marks.size == entries[entries.size - 1].end() - origin
  claim every entry in entries {
    origin <= entry.start.time and entry.end() <= origin + marks.size
  }

  claim every entry in entries {
    every time in entry.start.time..entry.end() {
      sliding.is_marked(marks, time - origin) == (entry.state is :open)
    }
  }

  if entries.size > 1 {
    entries_keep_their_minutes(entries[..entries.size - 1], fill)
  }
}

proof fn first_span_is_first_entry(log: HoodLog, entries: [Entry], fill: Fill?) {
  require log.is_made_of(entries, fill)
  claim log.timeline.spans.size > 0
  claim log.timeline.spans[0].state() == entries[0].state
    and log.timeline.state_at(0) == entries[0].state

  no_minute_is_made_up(log, entries, fill)
  prove log.timeline.state_at(entries[0].start.time - log.start.time) == entries[0].state
  marks_of_span(log.timeline.spans, 0)
}

pub proof fn one_more_entry(
  before: HoodLog,
  after: HoodLog,
  entries: [Entry],
  entry: Entry,
  fill: Fill?,
) {
  require before.is_made_of(entries, fill), has_added(before, after, entry, fill)
  claim after.is_made_of(entries + [entry], fill)

  zones_agree(entries, fill)
}

proof fn marks_from_join(first: [Entry], second: [Entry], fill: Fill?) {
  require first.size > 0, second.size > 0
  claim marks_from(first + second, fill)
    == marks_from(first, fill)
      + gap_marks(first[first.size - 1], second[0], fill)
      + marks_from(second, fill)

  if second.size > 1 { marks_from_join(first, second[..second.size - 1], fill) }
}

// `before` has the earlier entries and the later log's first minute, and `after` has the rest too.
proof fn logs_join(
  before: HoodLog,
  later: HoodLog,
  after: HoodLog,
  earlier: [Entry],
  first: Entry,
  entries: [Entry],
  fill: Fill?,
) {
  require before.is_made_of(earlier + [first], fill), later.is_made_of(entries, fill)
  require first.start == later.start, first.minutes == 1, first.state == entries[0].state
  require later.timeline.minutes > 0, later.timeline.state_at(0) == first.state
  require after.start == before.start
  require after.timeline.marks() == before.timeline.marks() + later.timeline.marks()[1..]
  require match later.filled {
    some(more) => after.filled is some(filled)
      and filled.method == more.method
      and filled.minutes == before.filled_minutes() + more.minutes
    none => after.filled == before.filled
  }

  claim after.is_made_of(earlier + entries, fill)

  if earlier.size > 0 { marks_from_join(earlier, entries, fill) }
  prove after.timeline.marks() == marks_from(earlier + entries, fill)
}
