// How a run ends: its exit code, and what it says on standard error.
import io
import printf
import ./limits { Finding }

// A run with several outcomes ends with the one that's lowest here.
pub table Outcome | exit_code: u8 {
  done            | 0
  too_short       | 3
  failed          | 1
  refused         | 2
}

pub fn Outcome.worse(self, other: Outcome) -> Outcome {
  if Int(other) > Int(self) { other } else { self }
}

pub fn Outcome.of(findings: [Finding]) -> Outcome {
  var outcome = Outcome.done
  for finding in findings {
    outcome = outcome.worse(match finding.verdict {
      :passed => :done
      :undecided => :too_short
      :failed(_) => :failed
    })
  }

  outcome
}

// Holds the message for the user.
pub data Refusal { message: Text }

pub fn refuse(message: Str) -> Outcome {
  warn(message)
  :refused
}

pub fn warn_if_any(warning: Text?) {
  if warning is some(message) { warn(message) }
}

pub fn warn(message: Str) {
  io.print_error("busiest: {printf.replace_control_chars(message)}")
}
