// How a timeline's spans and its minutes line up.
part of timeline

proof fn marks_join(first: [Span], second: [Span]) {
  claim marks_of(first + second) == marks_of(first) + marks_of(second)

  if second.size > 0 { marks_join(first, second[..second.size - 1]) }
}

proof fn marks_of_run(spans: [Span], state: State) {
  require every span in spans { span.state() == state }
  claim marks_of(spans) == repeated(state is :open, minutes_in(spans))

  if spans.size > 0 { marks_of_run(spans[..spans.size - 1], state) }
}

pub proof fn marks_between(spans: [Span], from: Int, to: Int) {
  require 0 <= from <= to <= spans.size
  claim minutes_in(spans[..from]) + minutes_in(spans[from..to]) == minutes_in(spans[..to])
  claim minutes_in(spans[..to]) <= minutes_in(spans)
  claim marks_of(spans[from..to])
    == marks_of(spans)[minutes_in(spans[..from])..minutes_in(spans[..to])]
}

pub proof fn marks_of_span(spans: [Span], at: Int) {
  require 0 <= at < spans.size

  spec start = minutes_in(spans[..at])
  claim minutes_in(spans[..at + 1]) == start + spans[at].minutes()
  claim every minute in start..start + spans[at].minutes() {
    is_marked(marks_of(spans), minute) == (spans[at].state() is :open)
  }
}

proof fn count_before_span(spans: [Span], at: Int) {
  require 0 <= at <= spans.size
  claim count_before(marks_of(spans), minutes_in(spans[..at])) == open_in(spans[..at])

  if at > 0 {
    count_before_span(spans, at - 1)
    marks_of_span(spans, at - 1)
    count_through_run(
      marks_of(spans),
      minutes_in(spans[..at - 1]),
      minutes_in(spans[..at]),
      spans[at - 1].state() is :open,
    )
  }
}

proof fn count_in_span(spans: [Span], at: Int, minutes: Int) {
  require 0 <= at < spans.size, 0 <= minutes <= spans[at].minutes()

  spec start = minutes_in(spans[..at])
  claim count_before(marks_of(spans), start + minutes)
    == open_in(spans[..at]) + min(minutes, spans[at].open_minutes())

  count_before_span(spans, at)
  marks_of_span(spans, at)
  count_through_run(marks_of(spans), start, start + minutes, spans[at].state() is :open)
}
