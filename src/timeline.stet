// A hood's state in each minute of its log, kept as runs. The log's first minute is minute 0.
import ./minutes { Minutes }

pub type State = open | closed

// The minutes from start up to, but not including, end.
pub data Run { start: Minutes, end: Minutes } where start < end

pub fn Run.size(self) -> Minutes { @end - @start }

pub type Timeline { pub readonly minutes: Minutes = 0, open_runs: List<Run> = [] }
  claim every run in @open_runs { run.end <= @minutes }

  // The runs are in order, and never touch.
  claim every later, run in @open_runs {
    every i in 0..later { @open_runs[i].end < run.start }
  }

pub spec fn Timeline.state_at(self, minute: Int) -> State {
  if any run in @open_runs { run.start <= minute < run.end } { :open } else { :closed }
}

pub fn Timeline.new() -> Timeline { Timeline {} }

// Records the state of every minute from the end of the timeline up to `end`.
pub fn Timeline.extend_to(edit self, end: Minutes, state: State) {
  require end > @minutes
  claim @minutes == end
  claim every minute in 0..end {
    @state_at(minute) == if minute < old @minutes { (old self).state_at(minute) } else { state }
  }

  if state is :open {
    if edit @open_runs.last() is some(last) and last.end == @minutes {
      last.end = end
    } else {
      @open_runs.push(Run { start: @minutes, end })
    }
  }

  @minutes = end
}

pub fn Timeline.last_state(self) -> State {
  require @minutes > 0
  claim result == @state_at(@minutes - 1)

  if @open_runs.last() is some(last) and last.end == @minutes { :open } else { :closed }
}

// Returns the runs of one state, in order.
pub fn Timeline.runs(self, state: State) -> List<Run> {
  if state is :open { return @open_runs }

  var closed_runs = List<Run>(), start: Minutes = 0
  for run in @open_runs {
    if start < run.start { closed_runs.push(Run { start, end: run.start }) }
    start = run.end
  }

  if start < @minutes { closed_runs.push(Run { start, end: @minutes }) }
  closed_runs
}

// Returns the start of the first window of this length that begins with an open run and has more
// than `allowed` open minutes. Only its part inside the timeline counts.
pub fn Timeline.first_excess(self, length: Minutes, allowed: Minutes) -> Minutes? {
  require length > 0

  var next: Size = 0, in_reached_runs = 0
  for run in @open_runs {
    end = run.start + length
    while next < @open_runs.size and @open_runs[next].start < end {
      in_reached_runs += @open_runs[next].size()
      next += 1
    }

    overhang = max(@open_runs[next - 1].end - end, 0)
    if in_reached_runs - overhang > allowed { return run.start }
    in_reached_runs -= run.size()
  }

  none
}
