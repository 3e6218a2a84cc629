// The table that breaks a change down by cause, which is the same for a year and for the total.
import big { Integer }
import unicode
import ./column { Column }
import ./figures { Figures }
import ./notation { Notation }

// What's said about a cause, apart from its figure. Only a flagged cause has a note.
pub data Entry { name: Text, reasons: List<Text>, note: Text? }

// A row takes a line for each of its reasons, or one line if it has none.
data Row { label: Text, figure: Integer, reasons: List<Text> }

// `entries` lines up with the figures' amounts.
pub fn write(title: Str, exact: Figures, entries: [Entry], notation: Notation) -> Text {
  require entries.size == exact.amounts.size

  spec order = largest_first(exact)

  // The figures are rounded only now, and are written in the steps that they were rounded to.
  claim before lay_out(shown, _, _, written_in) {
    shown == Column.of(exact, notation.scale()) and written_in == notation
  }

  // Each cause has one row, with its own figure from the column that adds up.
  claim before lay_out(shown, rows, _, _) {
    rows.size == entries.size and every place, at in order {
      rows[place].figure == shown.amounts[at] and is_row_for(rows[place], entries[at])
    }
  }

  // Each note is there once, in the order of the rows.
  claim before lay_out(_, _, notes, _) { notes == order.filter_map(at => entries[at].note) }

  // The table ends with those rows and notes. How they're laid out is only tested.
  claim any lay_out(_, _, _, _) returned text { result.ends_with(text) }

  rounded = Column.of(exact, notation.scale())
  var rows = List<Row>(), notes = List<Text>()
  for at in largest_first(exact) {
    entry = entries[at]
    rows.push(Row { label: entry.label(), figure: rounded.amounts[at], reasons: entry.reasons })
    if entry.note is some(note) { notes.push(note) }
  }

  "{title}: the forecast {movement(exact, rounded, notation)}\n"
    + lay_out(rounded, rows, notes, notation)
}

// Whether the row has the cause's name and reasons, and a star just if the cause has a note.
spec fn is_row_for(row: Row, entry: Entry) -> Bool {
  row.reasons == entry.reasons
    and if entry.note is none {
      row.label == "  {entry.name}"
    } else {
      row.label == "* {entry.name}"
    }
}

fn Entry.label(self) -> Text { "{if @note is none { " " } else { "*" }} {@name}" }

fn lay_out(rounded: Column, rows: [Row], notes: [Text], notation: Notation) -> Text {
  var cells: List<List<Text>> = [["Old forecast", notation.plain(rounded.old_forecast)]]
  for row in rows {
    cells.push([row.label, notation.signed(row.figure)] + row.reasons.first_items(1))
    for line in 1..row.reasons.size { cells.push(["", "", row.reasons[line]]) }
  }

  if not rounded.rounding.is_zero() {
    cells.push(["  (rounding)", notation.signed(rounded.rounding)])
  }

  cells.push(["New forecast", notation.plain(rounded.new_forecast)])
  indented(unicode.format_table(cells, [:left, :right]) + notes.join(""))
}

// The change is the one between the printed forecasts, so that the column adds up to it.
fn movement(exact: Figures, rounded: Column, notation: Notation) -> Text {
  change = rounded.new_forecast.sub(rounded.old_forecast)
  if exact.new_forecast == exact.old_forecast {
    "didn't move"
  } else if change.is_zero() {
    "moved by less than {notation.plain(Integer.from_int(1))}"
  } else {
    "{if change.negative { "fell" } else { "rose" }} by {notation.plain(change.abs())}"
  }
}

// Returns the contributions' positions. Those of the same size stay in order of name.
fn largest_first(exact: Figures) -> List<Int> {
  claim is_permutation(result, range_list(0, exact.amounts.size))
  claim result.size == exact.amounts.size
  claim every at in result { 0 <= at < exact.amounts.size }

  sizes = exact.amounts.map(amount => amount.abs())
  var order = List.filled_by(sizes.size, at => at)
  order.sort_with((a, b) => sizes[a].compare(sizes[b]) > 0)
  order
}

pub fn indented(text: Str) -> Text { text.lines().map(line => "  {line}\n").join("") }
