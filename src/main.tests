// How the tests in command/ run the real main, and the real Python, on a simulated machine.
import server/scenarios { CommandResult, run_command }
import ./budgets { Budget }

// The command's three files.
pub data Files { model: Text, old_set: Text, new_set: Text }

pub const file_names = "m.model old.csv new.csv"

pub fn Files.of(budget: Budget) -> Files {
  Files { model: budget.model_file(), old_set: budget.old_file(), new_set: budget.new_file() }
}

// In its one year, 2027, the forecast rises from 25 to 40.
pub const funds_per_place = Files {
  model: "cause Funding: funds\ncause Places: open, closed\nforecast = funds / (open - closed)\n",
  old_set: "assumption,2027\nfunds,100\nopen,5\nclosed,1\n",
  new_set: "assumption,2027\nfunds,120\nopen,4\nclosed,1\n",
}

// Runs `scene` on a new machine that has just these files.
pub fn Files.on_machine(self, scene: fn()) {
  files = [("m.model", @model.bytes), ("old.csv", @old_set.bytes), ("new.csv", @new_set.bytes)]
  scenarios.run(main, autostart: false, files: files, scene)
}

pub fn Files.run(self, options: Str = "") -> CommandResult {
  var run = CommandResult {}
  @on_machine(() => { run = run_command("{file_names} {options}") })
  run
}

pub fn refusal(message: Str) -> CommandResult {
  CommandResult { exit_code: 2, stderr: "forecast-moved: {message}\n" }
}

// A report's lines as the plain version writes them, with one space between words.
pub fn unpadded_lines(report: Str) -> List<Text> {
  report.lines().map(line => line.words().list().join(" "))
}
