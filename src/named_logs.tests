// The logs that the commands' tests share, and a simulated machine to run the real main on.
import server/scenarios
import ./main

// Runs a scene on a machine that has just these logs, each in a file of its name.
pub fn with_logs(names: [Str], scene: fn()) {
  files: List<(Str, [u8])> = names.map(name => (name, log_text(name).bytes))
  scenarios.run(main.main, autostart: false, files: files, scene)
}

pub fn log_text(name: Str) -> Str {
  match name {
    "morning" => """
      2027-01-04T08:00Z,2027-01-04T08:30Z,open
      2027-01-04T08:30Z,2027-01-04T08:40Z,closed
      2027-01-04T08:40Z,2027-01-04T09:10Z,open
      2027-01-04T09:10Z,2027-01-04T10:00Z,closed
      """
    "gap" => "2027-01-04T08:00,open\n2027-01-04T08:03,closed\n"
    "brief.csv" => """
      2027-01-04T08:00Z,2027-01-04T08:10Z,open
      2027-01-04T08:10Z,2027-01-04T09:00Z,closed

      """
    "local.csv" => """
      2027-01-04T08:00,2027-01-04T08:30,open
      2027-01-04T08:30,closed
      2027-01-04T08:31,open
      2027-01-04T08:32,2027-01-04T08:34,closed
      2027-01-04T08:34,2027-01-04T10:00,open
      """
    "gaps.csv" => """
      2027-01-04T08:00Z,2027-01-04T08:10Z,closed
      2027-01-04T08:15Z,2027-01-04T08:20Z,open
      2027-01-04T08:40Z,2027-01-04T09:00Z,closed
      2027-01-04T09:10Z,2027-01-04T10:00Z,open
      """
    "patchy.csv" => """
      2027-01-04T08:00Z,2027-01-04T08:10Z,closed
      2027-01-04T08:20Z,2027-01-04T08:40Z,closed
      2027-01-04T09:10Z,2027-01-04T09:30Z,closed

      """

    // These six are for a fan.
    "a.csv" => """
      2027-01-04T08:00Z,2027-01-04T08:40Z,open
      2027-01-04T08:40Z,2027-01-04T10:00Z,closed
      """
    "b.csv" => """
      2027-01-04T09:00+01:00,2027-01-04T09:20+01:00,closed
      2027-01-04T09:20+01:00,2027-01-04T09:50+01:00,open
      2027-01-04T09:50+01:00,2027-01-04T10:40+01:00,closed
      2027-01-04T10:40+01:00,2027-01-04T11:00+01:00,open
      """
    "c.csv" => """
      2027-01-04T08:00Z,2027-01-04T08:45Z,closed
      2027-01-04T08:45Z,2027-01-04T09:10Z,open
      2027-01-04T09:10Z,2027-01-04T09:50Z,closed
      2027-01-04T09:50Z,2027-01-04T10:00Z,open
      """
    "late.csv" => """
      2027-01-04T08:30Z,2027-01-04T08:50Z,open
      2027-01-04T08:50Z,2027-01-04T10:30Z,closed
      """
    "late_gap.csv" => """
      2027-01-04T08:30Z,2027-01-04T08:50Z,open
      2027-01-04T09:00Z,2027-01-04T10:30Z,closed
      """
    "short.csv" => "2027-01-04T08:00Z,2027-01-04T09:59Z,closed\n"

    // These two have the entries of the logs in examples/.
    "hood3.csv" => """
      2027-01-04T00:00Z,2027-01-04T08:00Z,closed
      2027-01-04T08:00Z,2027-01-04T08:30Z,open
      2027-01-04T08:30Z,2027-01-04T08:40Z,closed
      2027-01-04T08:40Z,2027-01-04T09:10Z,open
      2027-01-04T09:10Z,2027-01-04T14:00Z,closed
      2027-01-04T14:00Z,2027-01-04T14:40Z,open
      2027-01-04T14:40Z,2027-01-05T10:00Z,closed
      2027-01-05T10:00Z,2027-01-05T10:20Z,open
      2027-01-05T10:20Z,2027-01-06T00:00Z,closed
      """
    "hood4.csv" => """
      2027-01-04T00:00Z,2027-01-04T08:20Z,closed
      2027-01-04T08:20Z,2027-01-04T08:50Z,open
      2027-01-04T08:50Z,2027-01-05T16:00Z,closed
      2027-01-05T16:00Z,2027-01-05T17:00Z,open
      2027-01-05T17:00Z,2027-01-06T00:00Z,closed
      """

    // These two are from loggers that write only changes.
    "left.csv" => "2027-01-04T00:00Z,closed\n2027-01-04T08:00Z,open\n"
    "quiet.csv" => "2027-01-04T00:00Z,closed\n2027-01-04T09:00Z,open\n2027-01-04T12:00Z,closed\n"
    else => panic("no log has that name")
  }
}
