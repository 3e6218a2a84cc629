// What's printed for one year, and for the total of the years.
import big { Integer }
import unicode
import ./cause { Assumption, Cause, is_unchanged, was_never_revised }
import ./column { Column }
import ./explanation { Contribution, Explanation }
import ./figures { Figures }
import ./fraction { Positive, are_equal }
import ./mixtures { Effect, Undefined }
import ./notation { Notation }
import ./total { CauseInTotal, Total }

// A row of a table. It takes a line for each of its reasons, or one line if it has none.
data Row { label: Text, figure: Integer, reasons: List<Text> }

pub fn explained(year: Int, exact: Explanation, notation: Notation, flag_above: Size) -> Text {
  spec order = largest_first(Figures.of(exact))

  // Each cause has one row, which is starred just if the cause depends heavily on the others.
  claim before lay_out(_, rows, _, _) {
    rows.size == exact.contributions.size and every place, at in order {
      is_label_for(rows[place].label, exact.contributions[at], flag_above)
    }
  }

  // Just those causes get a note.
  claim before lay_out(_, _, notes, _) {
    notes
      == order
        .map(at => exact.contributions[at])
        .filter(each => each.is_flagged(flag_above))
        .map(each => flag_note(each, exact.denominator, notation))
  }

  // Each row has its own cause's reasons, and its own figure from the column that adds up.
  claim before lay_out(shown, rows, _, _) {
    shown == Column.of(Figures.of(exact), notation.scale()) and every place, at in order {
      rows[place].figure == shown.amounts[at]
        and rows[place].reasons == reasons_for(exact.contributions[at].cause)
    }
  }

  // The figures are written in the steps that they were rounded to.
  claim before lay_out(_, _, _, written_in) { written_in == notation }

  // The report ends with those rows and notes. How they're laid out is only tested.
  claim any lay_out(_, _, _, _) returned text { result.ends_with(text) }

  figures = Figures.of(exact)
  rounded = Column.of(figures, notation.scale())
  var rows = List<Row>(), notes = List<Text>()
  for at in largest_first(figures) {
    contribution = exact.contributions[at]
    is_flagged = contribution.is_flagged(flag_above)
    if is_flagged {
      notes.push(flag_note(contribution, exact.denominator, notation))
    }

    label = label_for(contribution.cause.name, is_flagged)
    rows.push(Row { label, figure: rounded.amounts[at], reasons: reasons_for(contribution.cause) })
  }

  "{year}: the forecast {movement(figures, rounded, notation)}\n"
    + lay_out(rounded, rows, notes, notation)
}

spec fn is_label_for(label: Text, contribution: Contribution, flag_above: Size) -> Bool {
  name = contribution.cause.name
  if contribution.is_flagged(flag_above) { label == "* {name}" } else { label == "  {name}" }
}

fn label_for(name: Str, is_flagged: Bool) -> Text { "{if is_flagged { "*" } else { " " }} {name}" }

pub fn totaled(exact: Total, notation: Notation) -> Text {
  spec order = largest_first(exact.figures)

  // The sums are rounded only now, and are written in the steps that they were rounded to.
  claim before lay_out(shown, _, _, written_in) {
    shown == Column.of(exact.figures, notation.scale()) and written_in == notation
  }

  // Each cause has one row, with its own figure.
  claim before lay_out(shown, rows, _, _) {
    rows.size == exact.figures.amounts.size and every place, at in order {
      rows[place].figure == shown.amounts[at] and is_row_for(rows[place], exact.causes[at])
    }
  }

  // Just the flagged causes get a note, in the order of the rows.
  claim before lay_out(_, _, notes, _) {
    notes == order
      .map(at => exact.causes[at])
      .filter(cause => cause.is_flagged())
      .map(cause => years_note(cause))
  }

  claim any lay_out(_, _, _, _) returned text { result.ends_with(text) }

  rounded = Column.of(exact.figures, notation.scale())
  var rows = List<Row>(), notes = List<Text>()
  for place, at in largest_first(exact.figures) {
    invariant notes
      == order[..place]
        .map(each => exact.causes[each])
        .filter(each => each.is_flagged())
        .map(each => years_note(each))

    cause = exact.causes[at]
    if cause.is_flagged() { notes.push(years_note(cause)) }
    rows.push(Row {
      label: label_for(cause.name, cause.is_flagged()),
      figure: rounded.amounts[at],
      reasons: if cause.is_revised { [] } else { ["unchanged"] },
    })
  }

  "{total_of(exact.years)}: the forecast {movement(exact.figures, rounded, notation)}\n"
    + lay_out(rounded, rows, notes, notation)
}

spec fn is_row_for(row: Row, cause: CauseInTotal) -> Bool {
  name = cause.name
  is_steady = cause.flagged_in.is_empty() and not cause.has_wide_span
  (if is_steady { row.label == "  {name}" } else { row.label == "* {name}" })
    and (if cause.is_revised { row.reasons.is_empty() } else { row.reasons == ["unchanged"] })
}

// A sum of just the other years could be quoted as the cost of them all.
pub fn total_withheld(years: [Int], withheld_years: [Int]) -> Text {
  verb = if withheld_years.size == 1 { "is" } else { "are" }
  "{total_of(years)}: withheld, because {listed(withheld_years)} {verb} withheld\n"
}

fn total_of(years: [Int]) -> Text {
  if years is [only] { return "Total of 1 year, {only}" }
  "Total of {years.size} years, {years[0]} to {years[years.size - 1]}"
}

fn years_note(cause: CauseInTotal) -> Text {
  if cause.flagged_in.is_empty() {
    return "* {cause.name} may depend heavily on the other causes, since its years offset each other.\n"
  }

  "* {cause.name} depends heavily on the other causes in {listed(cause.flagged_in)}.\n"
}

fn listed(years: [Int]) -> Text { years.map(year => "{year}").join(", ") }

fn lay_out(figures: Column, rows: [Row], notes: [Text], notation: Notation) -> Text {
  var cells: List<List<Text>> = [["Old forecast", notation.plain(figures.old_forecast)]]
  for row in rows {
    cells.push([row.label, notation.signed(row.figure)] + row.reasons.first_items(1))
    for line in 1..row.reasons.size { cells.push(["", "", row.reasons[line]]) }
  }

  if not figures.rounding.is_zero() {
    cells.push(["  (rounding)", notation.signed(figures.rounding)])
  }

  cells.push(["New forecast", notation.plain(figures.new_forecast)])
  indented(unicode.format_table(cells, [:left, :right]) + notes.join(""))
}

fn flag_note(contribution: Contribution, denominator: Positive, notation: Notation) -> Text {
  rows = [contribution.lowest, contribution.highest].map(effect => {
    amount = notation.signed(column.round(effect.amount, denominator, notation.scale()))
    copy [amount, place_in_order(effect)][..]
  })

  "* {contribution.cause.name} depends heavily on the other causes. Its effect ranges between:\n"
    + indented(indented(unicode.format_table(rows, [:right])))
}

fn place_in_order(effect: Effect) -> Text {
  if effect.after_causes.is_empty() { return "if applied first" }
  "if applied after {effect.after_causes.map(name => as_list_item(name)).join(" and ")}"
}

// Quotes a name that would otherwise read as two causes, or as part of a quoted one.
fn as_list_item(name: Str) -> Text {
  if not name.words().has("and") and not name.has('"') { return name }
  "\"{name.replace("\"", "\"\"")}\""
}

// The change is the one between the printed forecasts, so that the column adds up to it.
fn movement(exact: Figures, figures: Column, notation: Notation) -> Text {
  change = figures.new_forecast.sub(figures.old_forecast)
  if exact.new_forecast == exact.old_forecast {
    "didn't move"
  } else if change.is_zero() {
    "moved by less than {notation.plain(Integer.from_int(1))}"
  } else {
    "{if change.negative { "fell" } else { "rose" }} by {notation.plain(change.abs())}"
  }
}

// Returns the contributions' positions. Those of the same size stay in order of name.
fn largest_first(exact: Figures) -> List<Int> {
  claim is_permutation(result, range_list(0, exact.amounts.size))
  claim result.size == exact.amounts.size
  claim every at in result { 0 <= at < exact.amounts.size }

  sizes = exact.amounts.map(amount => amount.abs())
  var order = List.filled_by(sizes.size, at => at)
  order.sort_with((a, b) => sizes[a].compare(sizes[b]) > 0)
  order
}

fn reasons_for(cause: Cause) -> List<Text> {
  // In a year, a cause's figure always has something beside it.
  claim not result.is_empty()

  claim if is_unchanged(cause) {
    result == ["unchanged"]
  } else {
    result == cause.assumptions.flat_map(each => reasons_from(each))
  }

  if not cause.is_revised() { return ["unchanged"] }
  cause.assumptions.flat_map(each => reasons_from(each))
}

fn reasons_from(assumption: Assumption) -> List<Text> {
  // An unchanged assumption is never listed as a reason, even in a revised cause.
  claim result.is_empty() == was_never_revised(assumption)

  // A revision in this year has a line, and then the earlier ones share a line.
  spec is_same_now = are_equal(assumption.old_value.number, assumption.new_value.number)
  spec was_same = every each in assumption.earlier { are_equal(each.old_number, each.new_number) }
  claim result.size == (if is_same_now { 0 } else { 1 }) + (if was_same { 0 } else { 1 })
  claim is_same_now or result.first() == describe_revision(assumption)
  claim was_same or result.last() == describe_earlier_revisions(assumption)

  var lines = List<Text>()
  if assumption.is_revised_this_year() { lines.push(describe_revision(assumption)) }
  if not assumption.years_revised_earlier().is_empty() {
    lines.push(describe_earlier_revisions(assumption))
  }

  lines
}

fn describe_revision(assumption: Assumption) -> Text {
  "{assumption.name}: {assumption.old_value.written} to {assumption.new_value.written}"
}

fn describe_earlier_revisions(assumption: Assumption) -> Text {
  "{assumption.name}: revised earlier, in {listed(assumption.years_revised_earlier())}"
}

pub fn withheld(year: Int, causes: [Cause], mixture: Undefined) -> Text {
  var rows = List<List<Text>>()
  for cause in explanation.in_name_order(causes) {
    is_new = mixture.new_causes.has(cause.name)
    version = if is_new { "new" } else if cause.is_revised() { "old" } else { "unchanged" }
    for line, each in cause.assumptions {
      value = "{each.name} = {if is_new { each.new_value.written } else { each.old_value.written }}"
      rows.push(if line == 0 { [cause.name, version, value] } else { ["", "", value] })
    }
  }

  when = if mixture.year == year { "" } else { " in {mixture.year}" }
  "{year}: withheld, because {mixture.formula} {mixture.flaw.description}{when} in this mixture\n"
    + indented(unicode.format_table(rows, []))
}

pub fn not_compared(year: Int, is_in_old_set: Bool) -> Text {
  "{year}: not compared, because only the {if is_in_old_set { "old" } else { "new" }} assumptions cover it\n"
}

fn indented(text: Str) -> Text { text.lines().map(line => "  {line}\n").join("") }
