// A hood's state in each minute of its log, kept as the lengths of its runs. The log's first minute
// is minute 0.
part proofs/timeline

import ./minutes { Minutes }
import ./sliding { count_before, count_in, count_through_run, is_marked, repeated }

pub type State = open | closed

const longest_span = 32_767

// A run in two bytes, or a part of one that's too long for that. Closed minutes are negative.
pub type Span { signed_minutes: i16 } where signed_minutes != 0

fn Span.new(minutes: Int, state: State) -> Span {
  require 0 < minutes <= longest_span

  Span { signed_minutes: i16(if state is :open { minutes } else { -minutes }) }
}

pub fn Span.minutes(self) -> Int { Int(@signed_minutes).abs() }

pub fn Span.state(self) -> State {
  if @signed_minutes > 0 { :open } else { :closed }
}

fn Span.open_minutes(self) -> Int { max(Int(@signed_minutes), 0) }

// This many spans can be added up in one vector.
const group_spans = 32

pub type Timeline { pub readonly minutes: Minutes = 0, pub readonly spans: List<Span> = [] }
  claim @minutes == minutes_in(@spans)

// Whether the hood was open, for each minute in order. Every answer is claimed in terms of this.
pub spec fn Timeline.marks(self) -> [Bool] { marks_of(@spans) }

pub spec fn marks_of(spans: [Span]) -> [Bool] {
  opaque

  claim result.size == minutes_in(spans)

  last = spans.last() else return []
  marks_of(spans[..spans.size - 1]) + repeated(last.state() is :open, last.minutes())
}

pub spec fn minutes_in(spans: [Span]) -> Int {
  claim result >= spans.size

  spans.sum(span => span.minutes())
}

spec fn open_in(spans: [Span]) -> Int { spans.sum(span => span.open_minutes()) }

pub spec fn Timeline.state_at(self, minute: Int) -> State {
  if is_marked(@marks(), minute) { :open } else { :closed }
}

pub fn Timeline.new() -> Timeline { Timeline {} }

// Records the state of every minute from the end of the timeline up to `end`.
pub inline fn Timeline.extend_to(edit self, end: Minutes, state: State) {
  require end > @minutes
  claim @minutes == end
  claim @marks() == (old self).marks() + repeated(state is :open, end - old @minutes)

  var rest: Int = end - @minutes
  if @spans.last() is some(last) and last.state() == state {
    rest += last.minutes()
    @spans.pop()
  }

  push_run(edit @spans, rest, state)
  @minutes = end
}

inline fn push_run(edit spans: List<Span>, minutes: Int, state: State) {
  require minutes > 0
  claim marks_of(spans) == marks_of(old spans) + repeated(state is :open, minutes)

  var rest = minutes
  while rest > longest_span {
    invariant marks_of(spans) == marks_of(old spans) + repeated(state is :open, minutes - rest)

    spans.push(Span.new(longest_span, state))
    rest -= longest_span
  }

  spans.push(Span.new(rest, state))
}

// Adds a timeline whose first minute is already this one's last.
pub fn Timeline.carry_on(edit self, later: Timeline) {
  require @minutes > 0 and later.minutes > 0
  proved require later.state_at(0) == @state_at(@minutes - 1)
  claim @marks() == (old self).marks() + later.marks()[1..]

  origin = @minutes - 1
  state = @last_state()
  first_run = later.spans.find_where(span => span.state() != state) else later.spans.size
  end = origin + later.spans[..first_run].sum(span => span.minutes())
  proof marks_join(later.spans[..first_run], later.spans[first_run..])
  proof marks_of_run(later.spans[..first_run], state)
  proof marks_of_span(later.spans, 0)
  if end > @minutes { @extend_to(end, state) }
  proof marks_join(@spans, later.spans[first_run..])
  @spans.extend(later.spans[first_run..])
  @minutes = origin + later.minutes
}

pub fn Timeline.last_state(self) -> State {
  require @minutes > 0
  claim result == @state_at(@minutes - 1)

  @spans[@spans.size - 1].state()
}

// Counts the open minutes from `start` up to `end`.
pub fn Timeline.open_between(self, start: Minutes, end: Minutes) -> Int {
  require start <= end
  claim result == count_in(@marks(), start, end - start)

  var place = Place {}
  before_start = @seek(edit place, start)
  @seek(edit place, end) - before_start
}

// The start of a span, or the end of the timeline.
pub data Place { span: Size = 0, minute: Int = 0, open_before: Int = 0 }

pub spec fn Timeline.has_place(self, place: Place) -> Bool {
  place.span <= @spans.size
    and place.minute == minutes_in(@spans[..place.span])
    and place.open_before == open_in(@spans[..place.span])
}

pub spec fn Timeline.is_place_of(self, place: Place, minute: Int) -> Bool {
  @has_place(place)
    and place.minute <= minute
    and (place.span == @spans.size or minute < place.minute + @spans[place.span].minutes())
}

// Moves on to the span that holds a minute, and returns the open minutes before that minute.
pub simd fn Timeline.seek(self, edit place: Place, minute: Size) -> ignorable Int {
  proved require @has_place(place) and place.minute <= minute
  claim result == count_before(@marks(), minute)
  claim @is_place_of(place, minute)

  while @spans.slice(place.span, place.span + group_spans) is some(group) {
    var all = i32(0), open = i32(0)
    for k in 0..group_spans {
      invariant all == minutes_in(group[..k]) and open == open_in(group[..k])

      signed = i32(group[k].signed_minutes)
      all += max(signed, -signed)
      open += max(signed, 0)
    }

    if place.minute + all > minute { break }
    place = place.after(group_spans, all, open)
  }

  while @spans.get(place.span) is some(span) {
    invariant @has_place(place) and place.minute <= minute

    if place.minute + span.minutes() > minute {
      proof count_in_span(@spans, place.span, minute - place.minute)
      return place.open_before + min(minute - place.minute, span.open_minutes())
    }

    place = place.past(span)
  }

  proof count_before_span(@spans, @spans.size)
  place.open_before
}

// Returns the spans from a place on, through the one that holds a minute.
pub fn Timeline.part(self, start: Place, minute: Size) -> Timeline {
  proved require @has_place(start) and start.minute <= minute
  claim min(minute + 1, @minutes) <= start.minute + result.minutes <= @minutes
  claim result.marks() == @marks()[start.minute..start.minute + result.minutes]

  var end = start
  @seek(edit end, minute)
  if @spans.get(end.span) is some(span) { end = end.past(span) }
  proof marks_between(@spans, start.span, end.span)
  Timeline { minutes: end.minute - start.minute, spans: @spans[start.span..end.span] }
}

// Returns the next place, given the span at this one.
pub inline fn Place.past(self, span: Span) -> Place {
  @after(1, span.minutes(), span.open_minutes())
}

inline fn Place.after(self, spans: Size, all: Int, open: Int) -> Place {
  Place { span: @span + spans, minute: @minute + all, open_before: @open_before + open }
}
