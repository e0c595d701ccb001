// A hood's state in each minute of its log, kept as the lengths of its runs. The log's first minute
// is minute 0.
import ./minutes { Minutes }

pub type State = open | closed

const longest_span = 32_767

// A run in two bytes, or a part of one that's too long for that. Closed minutes are negative.
pub type Span { signed_minutes: i16 } where signed_minutes != 0

fn Span.new(minutes: Int, state: State) -> Span {
  require 0 < minutes <= longest_span

  Span { signed_minutes: i16(if state is :open { minutes } else { -minutes }) }
}

pub fn Span.minutes(self) -> Int { Int(@signed_minutes).abs() }

pub fn Span.state(self) -> State {
  if @signed_minutes > 0 { :open } else { :closed }
}

fn Span.open_minutes(self) -> Int { max(Int(@signed_minutes), 0) }

// This many spans can be added up in one vector.
const group_spans = 32

pub type Timeline { pub readonly minutes: Minutes = 0, pub readonly spans: List<Span> = [] }

pub spec fn Timeline.state_at(self, minute: Int) -> State { state_among(@spans, @minutes, minute) }

// The state at a minute, going by spans whose last one ends at `end`.
spec fn state_among(spans: [Span], end: Int, minute: Int) -> State {
  if spans.is_empty() { return :closed }
  last = spans[spans.size - 1]
  if minute >= end - last.minutes() { return last.state() }
  state_among(spans[..spans.size - 1], end - last.minutes(), minute)
}

pub fn Timeline.new() -> Timeline { Timeline {} }

// Records the state of every minute from the end of the timeline up to `end`.
pub inline fn Timeline.extend_to(edit self, end: Minutes, state: State) {
  require end > @minutes
  claim @minutes == end
  claim every minute in 0..end {
    @state_at(minute) == if minute < old @minutes { (old self).state_at(minute) } else { state }
  }

  var rest: Int = end - @minutes
  if @spans.last() is some(last) and last.state() == state {
    rest += last.minutes()
    @spans.pop()
  }

  push_run(edit @spans, rest, state)
  @minutes = end
}

inline fn push_run(edit spans: List<Span>, minutes: Int, state: State) {
  require minutes > 0
  claim every end: Int {
    every minute: Int {
      state_among(spans, end, minute)
        == if minute >= end - minutes {
          state
        } else {
          state_among(old spans, end - minutes, minute)
        }
    }
  }

  var rest = minutes
  while rest > longest_span {
    invariant if rest == minutes { spans == old spans }
    invariant if rest < minutes {
      every end: Int {
        every minute: Int {
          state_among(spans, end, minute)
            == if minute >= end - (minutes - rest) {
              state
            } else {
              state_among(old spans, end - (minutes - rest), minute)
            }
        }
      }
    }

    spans.push(Span.new(longest_span, state))
    rest -= longest_span
  }

  spans.push(Span.new(rest, state))
}

// Adds a timeline whose first minute is already this one's last.
pub fn Timeline.carry_on(edit self, later: Timeline) {
  require @minutes > 0 and later.minutes > 0

  origin = @minutes - 1
  state = @last_state()
  first_run = later.spans.find_where(span => span.state() != state) else later.spans.size
  end = origin + later.spans[..first_run].sum(span => span.minutes())
  if end > @minutes { @extend_to(end, state) }
  @spans.extend(later.spans[first_run..])
  @minutes = origin + later.minutes
}

pub fn Timeline.last_state(self) -> State {
  require @minutes > 0
  claim result == @state_at(@minutes - 1)

  @spans[@spans.size - 1].state()
}

// Counts the open minutes from `start` up to `end`.
pub fn Timeline.open_between(self, start: Minutes, end: Minutes) -> Int {
  require start <= end

  var place = Place {}
  before_start = @seek(edit place, start)
  @seek(edit place, end) - before_start
}

// The start of a span, or the end of the timeline.
pub data Place { span: Size = 0, minute: Int = 0, open_before: Int = 0 }

// Moves on to the span that holds a minute, and returns the open minutes before that minute.
pub simd fn Timeline.seek(self, edit place: Place, minute: Size) -> ignorable Int {
  while @spans.slice(place.span, place.span + group_spans) is some(group) {
    var all = i32(0), open = i32(0)
    for k in 0..group_spans {
      signed = i32(group[k].signed_minutes)
      all += max(signed, -signed)
      open += max(signed, 0)
    }

    if place.minute + all > minute { break }
    place = place.after(group_spans, all, open)
  }

  while @spans.get(place.span) is some(span) {
    if place.minute + span.minutes() > minute {
      return place.open_before + min(minute - place.minute, span.open_minutes())
    }

    place = place.after(1, span.minutes(), span.open_minutes())
  }

  place.open_before
}

// Returns the spans from a place on, through the one that holds a minute.
pub fn Timeline.part(self, start: Place, minute: Size) -> Timeline {
  var end = start
  @seek(edit end, minute)
  if @spans.get(end.span) is some(span) { end = end.after(1, span.minutes(), span.open_minutes()) }
  Timeline { minutes: end.minute - start.minute, spans: @spans[start.span..end.span] }
}

inline fn Place.after(self, spans: Size, all: Int, open: Int) -> Place {
  Place { span: @span + spans, minute: @minute + all, open_before: @open_before + open }
}
