// Generated logs as text, and the plain way to read them, which the faster ways have to match.
import random
import ./log_reader { Error, Reader }
import ./logs { Fill, HoodLog }
import ./minutes { Timestamp }
import ./periods { Period, Reading, whole_log }

// Gives every line to the full parser.
pub fn plain_read(text: [u8], fill: Fill?, period: Period = whole_log) -> Reading {
  var reader = Reader.new(fill, period)
  for line in text.lines() { reader.add_line(line) }
  reader.finish()
}

pub type Outcome = accepted(HoodLog, filled_in_period: Int) | refused(Error)

pub fn outcome(attempt: fn() -> Reading fails Error) -> Outcome {
  reading = attempt() catch e { return :refused(e) }
  :accepted(reading.log, reading.filled_in_period)
}

data Style { between: Str, zone: Str, offset: Int, pad: Str, states: [Str; 2], ending: Str }

fn any_style(edit rng: random.Rng, has_zone: Bool) -> Style {
  zones = [("", 0), (":00", 0), ("Z", 0), (":00Z", 0), ("+01:00", 60), (":00-05:30", -330)]
  (zone, offset) = zones[if has_zone { 2 + rng.below(4) } else { rng.below(2) }]
  Style {
    between: ["T", " "][rng.below(2)],
    zone,
    offset,
    pad: ["", "", "", " ", "\t  "][rng.below(5)],
    states: [["0", "1"], ["closed", "open"], ["CLOSED", "Open"]][rng.below(3)],
    ending: ["\n", "\r\n"][rng.below(2)],
  }
}

fn Style.field(self, time: Int) -> Text {
  shown = "{Timestamp { time: time + @offset, has_zone: false }}".replace("T", @between)
  "{@pad}{shown}{@zone}{@pad},"
}

// Returns a log whose style seldom changes. Some have gaps, overlaps or a wrong byte.
pub fn any_log(seed: Int) -> List<u8> {
  var rng = random.new(seed)
  var text = ["", "time,state\n", "# Hood 3\n\n# Lab\nt,s\n"][rng.below(3)] + ""
  has_zone = rng.below(3) > 0
  ranges_in_ten = [0, 0, 5, 10, 10][rng.below(5)]
  usual_run = [1, 3, 80][rng.below(3)]
  var style = any_style(edit rng, has_zone), state = 0
  var time = 1440 * [59, 365, 790, -4000][rng.below(4)] - rng.below(200)
  for _ in 0..rng.below(200) {
    match rng.below(400) {
      0..=3 => style = any_style(edit rng, has_zone != (rng.below(10) == 0))
      4..=6 => text.add(["\n", "# 2027\n", "#" + "-".repeat(150) + "\n"][rng.below(3)])
      7..=8 => time += [-1, 1, 10, 60, 1440][rng.below(5)]
      else => {}
    }

    if rng.below(usual_run) == 0 { state = 1 - state }
    text.add(style.field(time))
    time += 1
    if rng.below(10) < ranges_in_ten {
      time += rng.below([30, 30, 3000, 70_000][rng.below(4)])
      text.add(style.field(time))
    }

    text.add("{style.states[state]}{style.ending}")
  }

  var bytes = text.into_bytes()
  if rng.below(4) == 0 { bytes.pop() }
  if rng.below(4) == 0 and not bytes.is_empty() {
    bytes[rng.below(bytes.size)] ^= u8(1) << rng.below(8)
  }

  bytes
}
