// Reads the three files, and refuses them unless they fit together.
import cli
import io
import ./assumptions { AssumptionSet }
import ./failure { bad_input }
import ./model { Model }
import ./options { Options }

pub type Inputs {
  pub readonly model: Model,
  pub readonly old_set: AssumptionSet,
  pub readonly new_set: AssumptionSet,
}

pub fn Inputs.from_files(options: Options) -> Inputs {
  model = read_model(options.model)
  old_set = read_set(options.old_set, model)
  new_set = read_set(options.new_set, model)
  if model.looks_back() { check_for_gaps(options, old_set, new_set) }
  if not old_set.years().any(year => new_set.covers(year)) {
    fail bad_input("{options.old_set} and {options.new_set} have no year in common")
  }

  Inputs { model, old_set, new_set }
}

// The years that either set covers, in order.
pub fn Inputs.years(self) -> List<Int> {
  Set.of(@old_set.years() + @new_set.years()).keys().sorted()
}

pub fn Inputs.can_compare(self, year: Int) -> Bool {
  @old_set.covers(year) and @new_set.covers(year)
}

fn read_text(file: cli.File) -> Text {
  io.read_text(file.path()) catch e { fail bad_input("{e.unquoted()}") }
}

fn read_model(file: cli.File) -> Model {
  text = read_text(file)
  model.parse(text) catch e { fail bad_input("{file}:{e.line}:{e.column}: {e.message}") }
}

fn read_set(file: cli.File, model: Model) -> AssumptionSet {
  text = read_text(file)
  assumptions.parse(text, model) catch e {
    place = if e.line is some(line) { "{file}:{line}" } else { "{file}" }
    fail bad_input("{place}: {e.message}")
  }
}

// To look back, both sets need every year since the first that either has.
fn check_for_gaps(options: Options, old_set: AssumptionSet, new_set: AssumptionSet) {
  start = min(old_set.first_year(), new_set.first_year())
  var gaps = List<Text>()
  if old_set.first_gap(start) is some(year) { gaps.push("{options.old_set} lacks {year}") }
  if new_set.first_gap(start) is some(year) { gaps.push("{options.new_set} lacks {year}") }
  if gaps.is_empty() { return }

  rule = "the model uses previous, so both sets have to begin in the same year and skip none"
  fail bad_input("{gaps.join(" and ")}: {rule}")
}
