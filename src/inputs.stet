// Notices when the command line names one input twice, even by different names.
import cli
import io

// Identifies what's read, by whatever name it's given.
type Input = file(device: Int, inode: Int) | special_file(device: Int, inode: Int) | other_stdin

fn Input.of(file: cli.FileOrDash) -> Input? {
  if file.path() is some(path) { return Input.at(path) }
  Input.at("/dev/stdin") else Input.other_stdin
}

fn Input.at(path: Path) -> Input? {
  // A file that can't be looked at is reported when it's read.
  stat = try (io.stat(path) catch _ { none })
  if stat.kind is :file | :folder { return :file(stat.device, stat.inode) }
  :special_file(stat.device, stat.inode)
}

// Which inputs may be given only once. The two rules differ on purpose.
pub type OnlyOnce =
  // For `check`, which answers for each hood alone, so a file can be named again. But reading uses
  // up a pipe, and a second read would take the rest of a refused log for a whole one.
  | streams
  // For `fan`, where an input that's given twice would count as two hoods.
  | all_inputs

// The inputs that a rule covers, with the names that they were given by.
pub type Seen { rule: OnlyOnce, names: Map<Input, Text> }

pub fn Seen.new(rule: OnlyOnce) -> Seen { Seen { rule, names: Map() } }

// Records an input. If that breaks the rule, it returns the input's earlier name.
pub fn Seen.add(edit self, file: cli.FileOrDash) -> Text? {
  input = try Input.of(file)
  can_read_again = input is :file(_, _) and file.path() is not none
  if @rule is :streams and can_read_again { return none }
  @names.put(input, file.text())
}
