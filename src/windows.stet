// Answers for one window length straight from a log's runs, which is much quicker than an index.
//
// As in busiest.stet, only windows that begin with an open span are tried, and one that hangs off
// the end of the log counts the part that's inside.
import ./minutes { Minutes }
import ./timeline { Span, Timeline }

// The spans are passed over in groups of this many, where none of their windows could matter.
const group_spans = 16

// The start of a span, or the end of the log.
data Mark { span: Size, minute: Int, open_before: Int }

// There's a mark for each group, and one for the end.
pub type Windows { spans: [Span], marks: List<Mark> }

pub data Stretch { start: Minutes, length: Minutes }

pub fn Windows.of(hood: Timeline) -> Windows {
  var marks = List<Mark>(), mark = Mark { span: 0, minute: 0, open_before: 0 }
  marks.reserve_exact(hood.spans.size.ceil_div(group_spans) + 1)
  for group in hood.spans.chunks(group_spans) {
    marks.push(mark)
    for span in group { mark = mark.after(span) }
  }

  marks.push(mark)
  Windows { spans: hood.spans, marks }
}

inline fn Mark.after(self, span: Span) -> Mark {
  Mark {
    span: @span + 1,
    minute: @minute + span.minutes(),
    open_before: @open_before + span.open_minutes(),
  }
}

inline fn Mark.before(self, span: Span) -> Mark {
  Mark {
    span: @span - 1,
    minute: @minute - span.minutes(),
    open_before: @open_before - span.open_minutes(),
  }
}

// Returns the most open minutes in any window of this length.
pub fn Windows.most(self, length: Minutes) -> Minutes {
  var most = 0, reach: Size = 0
  for group in 0..@marks.size - 1 {
    if most == length { break }
    if @bound(group, length, edit reach) <= most { continue }

    var start = @marks[group], end = @near(start.minute + length, reach)
    for span in @spans.chunk_up_to(group, group_spans) {
      if span.state() is :open {
        most = max(most, @open_before(start.minute + length, edit end) - start.open_before)
      }

      start = start.after(span)
    }
  }

  most
}

// Returns the first of the shortest windows that have more than `allowed` open minutes, unless
// they're longer than `longest`.
pub fn Windows.shortest_excess(self, allowed: Minutes, longest: Minutes) -> Stretch? {
  var found: Stretch? = none, length = longest, reach: Size = 0
  for group in 0..@marks.size - 1 {
    if length <= allowed { break }
    if @bound(group, length, edit reach) <= allowed { continue }

    var start = @marks[group], end = @near(start.minute + length, reach)
    for span in @spans.chunk_up_to(group, group_spans) {
      too_many = start.open_before + allowed + 1
      if span.state() is :open and @open_before(start.minute + length, edit end) >= too_many {
        while end.open_before >= too_many { end = end.before(@spans[end.span - 1]) }
        shortest = end.minute + (too_many - end.open_before) - start.minute
        found = Stretch { start: start.minute, length: shortest }
        length = shortest - 1
      }

      start = start.after(span)
    }
  }

  found
}

// Returns a count that none of a group's windows exceeds, and moves `reach` to a mark past them
// all.
inline fn Windows.bound(self, group: Size, length: Minutes, edit reach: Size) -> Int {
  end = @marks[group + 1].minute + length
  while reach < @marks.size - 1 and @marks[reach].minute < end { reach += 1 }
  @marks[reach].open_before - @marks[group].open_before
}

// Returns the last group's mark, up to `reach`, that isn't after this minute.
inline fn Windows.near(self, minute: Int, reach: Size) -> Mark {
  var group = reach
  while @marks[group].minute > minute { group -= 1 }
  @marks[group]
}

// Counts on from a mark that isn't after the minute, and leaves it at that minute's span.
inline fn Windows.open_before(self, minute: Int, edit mark: Mark) -> Int {
  while @spans.get(mark.span) is some(span) {
    if minute <= mark.minute + span.minutes() {
      return mark.open_before + min(minute - mark.minute, span.open_minutes())
    }

    mark = mark.after(span)
  }

  mark.open_before
}
