// A set of assumptions, as a spreadsheet exports it: a row for each, and a column for each year.
//
//     assumption,2027,2028
//     rent,1200,1240
import csv
import ./cause { Assumption, Cause, EarlierYear, Value }
import ./fraction
import ./mixtures { Past }
import ./model { Model }

// Every year has a value for each of the model's assumptions.
pub type AssumptionSet { by_year: Map<Int, Map<Text, Value>> }

pub data Mistake { line: Int?, message: Text }

pub fn parse(text: Str, model: Model) -> AssumptionSet {
  read_rows(text, Set.of(model.assumptions())) catch csv.ParseError(e) {
    fail Mistake { line: e.line, message: "{e.kind.message()}" }
  }
}

fn read_rows(text: Str, names: Set<Text>) -> AssumptionSet {
  var reader = csv.reader(text, ',')
  if not next_filled_row(edit reader) { fail Mistake { line: none, message: "the file is empty" } }
  years = read_years(reader.row, reader.line)

  var by_year = Map.of(years, year => (year, Map<Text, Value>())), missing = names
  while next_filled_row(edit reader) {
    line = reader.line
    cells = reader.row.map(cell => cell.trim())
    name = cells[0]
    if not names.has(name) {
      fail Mistake { line, message: "\"{name}\" isn't in any cause" }
    }

    if not missing.has(name) { fail Mistake { line, message: "{name} already has a row" } }
    missing.swap_remove(name)
    if cells.size != years.size + 1 {
      fail Mistake {
        line,
        message: "expected {years.size.with_noun("value", "values")} for {name}",
      }
    }

    for index, year in years {
      written = cells[index + 1]
      number = fraction.parse(written) else fail Mistake {
        line,
        message: "{name} in {year} is \"{written}\", not a number such as 1250, -0.5, 2.5% or 1/3",
      }

      edit values = by_year.get(year) else panic("each year was added")
      values[name] = Value { number, written }
    }
  }

  if not missing.is_empty() {
    fail Mistake { line: none, message: "there's no row for {missing.keys().sorted().join(", ")}" }
  }

  AssumptionSet { by_year }
}

// A spreadsheet exports an empty row as a line of commas. Returns false if no other rows are left.
fn next_filled_row(edit reader: csv.Reader) -> Bool {
  while reader.next() {
    if reader.row.any(cell => not cell.is_blank()) { return true }
  }

  false
}

// The header's first cell is only a label.
fn read_years(header: [Text], line: Int) -> List<Int> {
  if header.size < 2 {
    fail Mistake { line, message: "expected a header such as assumption,2027,2028" }
  }

  var years = List<Int>()
  for cell in header[1..] {
    year = parse_year(cell.trim()) else fail Mistake { line, message: "\"{cell}\" isn't a year" }
    if years.has(year) { fail Mistake { line, message: "{year} has two columns" } }
    years.push(year)
  }

  years
}

fn parse_year(text: Str) -> Int? { Int.of(try text.to_u64()) }

pub fn AssumptionSet.years(self) -> List<Int> { @by_year.keys() }
pub fn AssumptionSet.covers(self, year: Int) -> Bool { @by_year.has(year) }

pub fn AssumptionSet.first_year(self) -> Int {
  claim @by_year.has(result) and every year, _ in @by_year { result <= year }

  @years().min() else panic("a header has a year")
}

// The earliest year from `start` on that the set lacks, though it covers a later one.
pub fn AssumptionSet.first_gap(self, start: Int) -> Int? {
  claim if result is some(gap) {
    gap >= start
      and not @by_year.has(gap)
      and any year, _ in @by_year { year > gap }
      and every year in start..gap { @by_year.has(year) }
  }

  // If there's none, then no year of the set looks back on one that's missing.
  claim if result is none {
    every year, _ in @by_year {
      every earlier in start..year { @by_year.has(earlier) }
    }
  }

  last = @years().max() else panic("a header has a year")
  for year in start..last {
    if not @covers(year) { return year }
  }

  none
}

fn AssumptionSet.value(self, name: Str, year: Int) -> Value {
  @by_year.get(year)?.get(name) else panic("the set covers this year, and is for this model")
}

// The years before this one, in order, or none if the model doesn't look back.
fn AssumptionSet.earlier_years(self, year: Int, model: Model) -> List<Int> {
  if not model.looks_back() { return [] }
  first = @first_year()
  List.filled_by(year - first, at => first + at)
}

pub fn past_of(year: Int, model: Model, old_set: AssumptionSet) -> Past {
  claim result.years == if model.looks_back() { range_list(old_set.first_year(), year) } else { [] }

  Past {
    years: old_set.earlier_years(year, model),
    formulas: model.formulas.filter(each => model.carried.has(each.name)),
  }
}

// Gives the model's causes their values for a year that both sets cover, and those that they carry
// from earlier years.
pub fn causes_in(
  year: Int,
  model: Model,
  old_set: AssumptionSet,
  new_set: AssumptionSet,
) -> List<Cause> {
  require old_set.covers(year), new_set.covers(year)

  claim result.map(cause => cause.name) == model.groups.map(group => group.cause)
  claim every at, cause in result {
    cause.assumptions.map(each => each.name) == model.groups[at].assumptions
  }

  // Old and new aren't swapped, and nor are years or rows.
  claim every cause in result {
    every each in cause.assumptions {
      old_set.by_year.get(year)?.get(each.name) == each.old_value
        and new_set.by_year.get(year)?.get(each.name) == each.new_value
    }
  }

  // A carried assumption has each year from the first up to this one, and any other has none.
  claim every cause in result {
    every each in cause.assumptions {
      each.earlier.map(then => then.year)
        == if model.carried.has(each.name) { range_list(old_set.first_year(), year) } else { [] }
    }
  }

  // Those values aren't swapped either, and none comes from this year or a later one.
  claim every cause in result {
    every each in cause.assumptions {
      every then in each.earlier {
        then.year < year
          and old_set.by_year.get(then.year)?.get(each.name)?.number == then.old_number
          and new_set.by_year.get(then.year)?.get(each.name)?.number == then.new_number
      }
    }
  }

  earlier_years = old_set.earlier_years(year, model)
  model.groups.map(group => Cause {
    name: group.cause,
    assumptions: group.assumptions.map(name => Assumption {
      name,
      old_value: old_set.value(name, year),
      new_value: new_set.value(name, year),
      earlier: if model.carried.has(name) {
        values_in(earlier_years, name, old_set, new_set)
      } else {
        []
      },
    }),
  })
}

fn values_in(
  years: [Int],
  name: Str,
  old_set: AssumptionSet,
  new_set: AssumptionSet,
) -> List<EarlierYear> {
  years.map(year => EarlierYear {
    year,
    old_number: old_set.value(name, year).number,
    new_number: new_set.value(name, year).number,
  })
}

spec fn agree_up_to(last: Int, a: AssumptionSet, b: AssumptionSet) -> Bool {
  every year: Int {
    year > last or identical(a.by_year.get(year), b.by_year.get(year))
  }
}

// Revising, adding or dropping a later year changes nothing that a year is explained from.
pub proof fn later_years_are_ignored(
  year: Int,
  model: Model,
  old_set: AssumptionSet,
  new_set: AssumptionSet,
  other_old: AssumptionSet,
  other_new: AssumptionSet,
) {
  require old_set.covers(year), new_set.covers(year)
  require agree_up_to(year, old_set, other_old), agree_up_to(year, new_set, other_new)

  claim if past_of(year, model, old_set) returns past
      and past_of(year, model, other_old) returns other {
    past == other
  }

  claim if causes_in(year, model, old_set, new_set) returns causes
      and causes_in(year, model, other_old, other_new) returns others {
    causes == others
  }
}
