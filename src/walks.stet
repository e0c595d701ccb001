// Goes through any stretch of time a run at a time, and fills the minutes that are outside a log.
import ./logs { Fill, HoodLog, was_open }
import ./minutes { Minutes }
import ./timeline { State, marks_of_span, minutes_in }

// Minutes are counted from the time `start`, and `done` is how many have been passed.
pub type Walk {
  pub readonly log: read HoodLog,
  pub readonly fill: Fill?,
  pub readonly start: Int,
  pub readonly minutes: Minutes,
  pub readonly done: Minutes = 0,
  next_span: Size = 0,
  span_start: Int,
}
  claim @next_span <= @log.timeline.spans.size
    and @span_start == @log.start.time - @start + minutes_in(@log.timeline.spans[..@next_span])
  claim @done <= @minutes and (@next_span == 0 or min(@span_start, @minutes) <= @done)
  claim every method {
    @log == old @log and @fill == old @fill and @start == old @start and @minutes == old @minutes
  }

pub fn Walk.new(log: HoodLog, fill: Fill?, start: Int, minutes: Minutes) -> Walk {
  Walk { log, fill, start, minutes, span_start: log.start.time - start }
}

// Returns the next run's end and its state. Callers refuse a minute that has no way to be filled,
// which would be closed here.
pub inline fn Walk.next(edit self) -> (Minutes, State)? {
  claim match result {
    some((end, state)) => old @done < end and @done == end and every minute in old @done..end {
      (state is :open) == (was_open(@log, @start + minute, @fill) == true)
    }
    none => @done == old @done and @done == @minutes
  }

  if @done == @minutes { return none }
  if @done < @span_start {
    @done = min(@span_start, @minutes)
    return (@done, if @fill == :open { :open } else { :closed })
  }

  while @log.timeline.spans.get(@next_span) is some(span) {
    proof marks_of_span(@log.timeline.spans, @next_span)
    @next_span += 1
    @span_start += span.minutes()
    if @done < @span_start {
      @done = min(@span_start, @minutes)
      return (@done, span.state())
    }
  }

  @done = @minutes
  (@done, @fill.map(method => method.state_after(@log.timeline.last_state())) else :closed)
}
