// Reads and writes the rows of the CSV files.
import csv
import ./books { Document, InvoiceRow, Name }

// How `InvoiceRow.name` is written: in a document's columns, with the others empty.
data NameCells { number: Empty = "", customer: Name, date: Empty = "", amount: Empty = "" }
type Empty = Text where it.is_empty()

NameCells is csv.Csv

const cell_options = csv.RecordOptions { trim_cells: true }

// Reads a file whose rows are all of one kind. Columns that aren't needed are ignored.
pub fn read_rows<T: csv.Csv + Owned>(text: Str) -> List<T> {
  plain = with_plain_headings(text, csv.column_names<T>())
  csv.decode<T>(plain, ',', cell_options)
}

pub fn read_invoices(text: Str) -> List<InvoiceRow> {
  needed = csv.column_names<Document>()
  plain = with_plain_headings(text, needed)
  var reader = csv.named_reader(plain, ','), rows = List<InvoiceRow>()
  check_headings(reader.names, needed)
  while reader.next() {
    if not reader.row.all(cell => cell.is_empty()) { rows.push(invoice_row(reader)) }
  }

  rows
}

// A row of neither kind is reported as a mistake in a document.
fn invoice_row(reader: csv.Reader) -> InvoiceRow {
  document = reader.decode<Document>(cell_options) catch mistake {
    cells = reader.decode<NameCells>(cell_options) catch _ { fail mistake }
    return :name(cells.customer)
  }

  :document(document)
}

// A missing heading is a mistake in the heading row, even if no other follows. A Reader only finds
// one as it decodes a row, so it's looked for here, and worded as csv words it for the other files.
fn check_headings(headings: [Text], needed: [Text]) {
  column = needed.first_where(name => not headings.has(name)) else return
  others = headings.filter(heading => not needed.has(heading))
  var shown = others.first_items(3).map(heading => quoted(heading))
  if others.size > shown.size { shown.push("some more") }
  hint = if shown.is_empty() { "" } else { "no field matches {shown.join(" or ")}" }
  fail csv.RecordError { column, line: 1, message: "there's no column with this name", hint }
}

// A file that isn't CSV can have anything in its first line, so only the start is shown.
fn quoted(heading: Str) -> Text {
  shown = heading.char_list().first_items(40).map(c => {
    if c.is_unsafe_to_print() { "\\u\{{Int(c).to_radix(16)}}" } else { "{c}" }
  })

  "'{shown.join("")}'"
}

// Returns the file with its headings in lower case, and without spaces around them. csv refuses a
// repeated heading, so that's left blank unless it's `needed`.
fn with_plain_headings(text: Str, needed: [Text]) -> Text {
  var reader = csv.reader(text, ','), changes = List<csv.Change>(), seen = Set<Text>()
  if not reader.next() { return text }

  for column, heading in reader.row {
    name = heading.trim().lower_ascii()
    is_kept = seen.add(name) or needed.has(name)
    changes.push(:set(reader.row_number, column, if is_kept { name } else { "" }))
  }

  csv.with_changes(text, csv.Writer.for_programs(','), changes)
}

pub fn write_rows<T: csv.Csv>(rows: [T]) -> Text {
  var writer = writer_for<T>()
  for row in rows { add_row(edit writer, row) }
  writer.take_text()
}

pub fn write_invoices(rows: [InvoiceRow]) -> Text {
  var writer = writer_for<Document>()
  for row in rows {
    match row {
      :document(document) => add_row(edit writer, document)
      :name(customer) => add_row(edit writer, NameCells { customer })
    }
  }

  writer.take_text()
}

// A writer for people would change a cell that looks like a formula, and it wouldn't read back.
fn writer_for<T: csv.Csv>() -> csv.Writer {
  var writer = csv.Writer.for_programs(',', line_ending: :lf)
  writer.write_header<T>()
  writer
}

fn add_row<T: csv.Csv>(edit writer: csv.Writer, row: T) {
  writer.write_record(row) catch _ { panic("each field has a heading, and fits in one cell") }
}
