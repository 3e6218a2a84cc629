// What's printed for one year, and for the total of the years.
import unicode
import ./breakdown { Entry, indented }
import ./cause { Assumption, Cause, is_unchanged, was_never_revised }
import ./column
import ./explanation { Contribution, Explanation }
import ./figures { Figures }
import ./fraction { Positive, are_equal }
import ./mixtures { Effect, Undefined }
import ./notation { Notation }
import ./total { Flag, Total }

pub fn explained(year: Int, exact: Explanation, notation: Notation, flag_above: Size) -> Text {
  // The report is a breakdown of this year's figures, in this notation.
  claim last breakdown.write returned text and text == result
  claim before breakdown.write(_, shown, _, written_in) {
    shown == Figures.of(exact) and written_in == notation
  }

  // Each cause has its own reasons, and a note just if it's flagged.
  claim before breakdown.write(_, _, entries, _) {
    every at, each in exact.contributions {
      entries[at].name == each.cause.name
        and entries[at].reasons == reasons_for(each.cause)
        and if each.is_flagged(flag_above) {
          entries[at].note == note_in_year(each, exact.denominator, notation)
        } else {
          entries[at].note is none
        }
    }
  }

  entries = exact.contributions.map(each => Entry {
    name: each.cause.name,
    reasons: reasons_for(each.cause),
    note: if each.is_flagged(flag_above) {
      note_in_year(each, exact.denominator, notation)
    } else {
      none
    },
  })

  breakdown.write("{year}", Figures.of(exact), entries, notation)
}

pub fn totaled(exact: Total, notation: Notation) -> Text {
  // The report is a breakdown of the exact sums, in this notation.
  claim last breakdown.write returned text and text == result
  claim before breakdown.write(_, shown, _, written_in) {
    shown == exact.figures and written_in == notation
  }

  // A cause is called unchanged just if it is, and has a note just if it's flagged.
  claim before breakdown.write(_, _, entries, _) {
    every at, each in exact.causes {
      entries[at].name == each.name
        and entries[at].reasons == (if each.is_revised { [] } else { ["unchanged"] })
        and if each.flag is some(flag) {
          entries[at].note == note_in_total(each.name, flag)
        } else {
          entries[at].note is none
        }
    }
  }

  entries = exact.causes.map(each => Entry {
    name: each.name,
    reasons: if each.is_revised { [] } else { ["unchanged"] },
    note: each.flag.map(flag => note_in_total(each.name, flag)),
  })

  breakdown.write(total_of(exact.years), exact.figures, entries, notation)
}

// A sum of just the other years could be quoted as the cost of them all.
pub fn total_withheld(years: [Int], withheld_years: [Int]) -> Text {
  verb = if withheld_years.size == 1 { "is" } else { "are" }
  "{total_of(years)}: withheld, because {listed(withheld_years)} {verb} withheld\n"
}

fn total_of(years: [Int]) -> Text {
  if years is [only] { return "Total of 1 year, {only}" }
  "Total of {years.size} years, {years[0]} to {years[years.size - 1]}"
}

fn note_in_total(name: Str, flag: Flag) -> Text {
  match flag {
    :in_years(years) => "* {name} depends heavily on the other causes in {listed(years)}.\n"
    :years_offset =>
      "* {name} may depend heavily on the other causes, since its years offset each other.\n"
  }
}

fn listed(years: [Int]) -> Text { years.map(year => "{year}").join(", ") }

fn note_in_year(contribution: Contribution, denominator: Positive, notation: Notation) -> Text {
  rows = [contribution.lowest, contribution.highest].map(effect => {
    amount = notation.signed(column.round(effect.amount, denominator, notation.scale()))
    copy [amount, place_in_order(effect)][..]
  })

  "* {contribution.cause.name} depends heavily on the other causes. Its effect ranges between:\n"
    + indented(indented(unicode.format_table(rows, [:right])))
}

fn place_in_order(effect: Effect) -> Text {
  if effect.after_causes.is_empty() { return "if applied first" }
  "if applied after {effect.after_causes.map(name => as_list_item(name)).join(" and ")}"
}

// Quotes a name that would otherwise read as two causes, or as part of a quoted one.
fn as_list_item(name: Str) -> Text {
  if not name.words().has("and") and not name.has('"') { return name }
  "\"{name.replace("\"", "\"\"")}\""
}

fn reasons_for(cause: Cause) -> List<Text> {
  // In a year, a cause's figure always has something beside it.
  claim not result.is_empty()

  claim if is_unchanged(cause) {
    result == ["unchanged"]
  } else {
    result == cause.assumptions.flat_map(each => reasons_from(each))
  }

  if not cause.is_revised() { return ["unchanged"] }
  cause.assumptions.flat_map(each => reasons_from(each))
}

fn reasons_from(assumption: Assumption) -> List<Text> {
  // An unchanged assumption is never listed as a reason, even in a revised cause.
  claim result.is_empty() == was_never_revised(assumption)

  // A revision in this year has a line, and then the earlier ones share a line.
  spec is_same_now = are_equal(assumption.old_value.number, assumption.new_value.number)
  spec was_same = every each in assumption.earlier { are_equal(each.old_number, each.new_number) }
  claim result.size == (if is_same_now { 0 } else { 1 }) + (if was_same { 0 } else { 1 })
  claim is_same_now or result.first() == describe_revision(assumption)
  claim was_same or result.last() == describe_earlier_revisions(assumption)

  var lines = List<Text>()
  if assumption.is_revised_this_year() { lines.push(describe_revision(assumption)) }
  if not assumption.years_revised_earlier().is_empty() {
    lines.push(describe_earlier_revisions(assumption))
  }

  lines
}

fn describe_revision(assumption: Assumption) -> Text {
  "{assumption.name}: {assumption.old_value.written} to {assumption.new_value.written}"
}

fn describe_earlier_revisions(assumption: Assumption) -> Text {
  "{assumption.name}: revised earlier, in {listed(assumption.years_revised_earlier())}"
}

pub fn withheld(year: Int, causes: [Cause], mixture: Undefined) -> Text {
  var rows = List<List<Text>>()
  for cause in explanation.in_name_order(causes) {
    is_new = mixture.new_causes.has(cause.name)
    version = if is_new { "new" } else if cause.is_revised() { "old" } else { "unchanged" }
    for line, each in cause.assumptions {
      value = "{each.name} = {if is_new { each.new_value.written } else { each.old_value.written }}"
      rows.push(if line == 0 { [cause.name, version, value] } else { ["", "", value] })
    }
  }

  when = if mixture.year == year { "" } else { " in {mixture.year}" }
  "{year}: withheld, because {mixture.formula} {mixture.flaw.description}{when} in this mixture\n"
    + indented(unicode.format_table(rows, []))
}

pub fn not_compared(year: Int, is_in_old_set: Bool) -> Text {
  "{year}: not compared, because only the {if is_in_old_set { "old" } else { "new" }} assumptions cover it\n"
}
