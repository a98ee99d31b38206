import random
import time
import ./books { Money, Payment }
import ./helpers { books_of }

const invoice_headings: List<Text> = ["number", "customer", "date", "amount"]

fn read_documents(text: Str) -> List<Document> {
  read_invoices(text).map(row => {
    :document(document) = row else panic("every row is a document")
    document
  })
}

test "columns are found by name, in any case and order" {
  text = "\u{feff}Amount, Date ,Note,Number,Customer\r\n -7.5 ,2027-01-02,x,CN-1,\"Ash, Ltd\"\r\n"
  [document] = read_documents(text) else panic("there's one row")
  expect document.number == "CN-1" and document.customer == "Ash, Ltd"
  expect document.amount == -7.50 and "{document.date}" == "2027-01-02"
}

test "a bad cell is refused, with its line" {
  row = each(
    "P2,Ash,2027-01-05,1.005,",
    "P2,Ash,2027-01-05,0,",
    "P2,Ash,2027-01-05,-1,",
    "P2,Ash,2027-02-30,1,",
    "P2, ,2027-01-05,1,",
    ",Ash,2027-01-05,1,",
  )
  expect books_of([], ["P1,Ash,2027-01-05,1,", row]) fails csv.RecordError { line: 3, .. }
}

test "a name's row may have other columns, but needs every heading" {
  invoices = read_invoices("note,amount,date,Customer,number\npaid up,,,Ash,\n")
  expect invoices == [:name("Ash")]
  expect read_invoices("number,customer,date\n,Ash,\n") fails csv.RecordError { line: 1, .. }
}

test "an incomplete row that isn't just a name is refused, for the first cell that it lacks" {
  cells = ["A", "Ash", "2027-01-01", "1"].map(cell => if each(true, false) { cell } else { "" })
  row = cells.join(",")
  lacking = cells.find("") else return
  if row == ",,," or row == ",Ash,," { return }

  expect books_of([",Elm,,", row], []) fails csv.RecordError { line: 3, column, .. }
    and column == invoice_headings[lacking]
}

// Returns an invoices file with these headings, and `count` rows that fit them.
fn file_with(headings: [Text], count: Int) -> Text {
  cells = headings.map(heading => {
    match heading.trim().lower_ascii() {
      "number" => "A-1"
      "customer" => "Ash"
      "date" => "2027-01-02"
      "amount" => "7.50"
      else => "other"
    }
  })

  "{headings.join(",")}\n" + "{cells.join(",")}\n".repeat(count)
}

// Returns how many rows were read, or none if the file was refused.
fn rows_read(text: Str) -> Int? {
  documents = read_documents(text) catch _ { return none }
  for document in documents {
    expect "{document.number} {document.customer} {document.date} {document.amount}"
      == "A-1 Ash 2027-01-02 7.50"
  }

  documents.size
}

test "a file is read just when it has every heading, however few rows follow" {
  headings = invoice_headings.filter(_ => each(true, false))
  count = each(0..3)
  expect rows_read(file_with(headings + ["note"], count))
    == if headings == invoice_headings { some(count) } else { none }
}

test "a missing heading is reported in the same words as in the other files" {
  others = each("", ",x", ",amont,note,", ",a,b,c,d", ",{"é".repeat(41)}", ",a\u{1b}b")
  text = "number,customer,date{others}\n"
  found = "{read_invoices(text).size} rows" catch e { "{e}" }
  expected = "{read_rows<Document>(text).size} rows" catch e { "{e}" }
  expect found == expected and found.starts_with("amount: ")
}

test "a spreadsheet's blank rows are skipped, and still count as lines" {
  expect rows_read("\n" + file_with(invoice_headings, 1) + ",,,\n") == 1
  expect books_of(["", ",,,", "A,Ash,,1"], []) fails csv.RecordError { line: 4, .. }
}

test "two other columns may have the same heading" {
  expect rows_read("number,customer,note,date,amount,note\nA-1,Ash,x,2027-01-02,7.50,y\n") == 1
}

test "other columns never matter, but a needed one that's there twice is refused" (seed: u64) {
  others: List<Text> = ["note", " Note", "", " ", "\"a,b\"", "amount due"]
  var rng = random.new(seed), headings = invoice_headings.map(name => "{name.upper_ascii()} ")
  for _ in 0..rng.below(8) { headings.push(others[rng.below(others.size)]) }
  rng.shuffle(edit headings)
  expect rows_read(file_with(headings, 2)) == 2

  headings.insert(rng.below(headings.size + 1), invoice_headings[rng.below(invoice_headings.size)])
  expect rows_read(file_with(headings, 2)) is none
}

// Reads a row as the program would, and checks that what's written for it reads back the same.
fn expect_round_trip(name: Text, reference: Text, date: Str, amount: Str) {
  cells = [name, name, "{date}", "{amount}", name, reference].map(
    cell => "\"{cell.replace("\"", "\"\"")}\""
  )
  file = "number,customer,date,amount,id,reference\n{cells.join(",")}\n"
  documents = read_rows<Document>(file) catch _ { [] }
  payments = read_rows<Payment>(file) catch _ { [] }
  expect read_rows<Document>(write_rows(documents)) == documents
  expect read_rows<Payment>(write_rows(payments)) == payments

  rows = documents.flat_map(document => [InvoiceRow.document(document), :name(document.customer)])
  expect read_invoices(write_invoices(rows)) == rows
}

test "any row that can be read is written so that it reads back" (
  name: Text,
  reference: Text,
  date: time.Date,
  amount: Money,
) {
  expect_round_trip(name, reference, "{date}", "{amount}")
}

test "spaces, quotes, line breaks and formulas read back, wherever they are in a cell" {
  marks: List<Text> = [
    "",
    " ",
    "\t",
    "\"",
    ",",
    "\n",
    "\r",
    "\r\n",
    "\u{feff}",
    "\u{a0}",
    "\u{0}",
    "=",
    "'",
    "\\.",
    "007",
    "x",
  ]
  cell = "{each(marks)}{each(marks)}{each(marks)}"
  expect_round_trip(cell, "", "2027-01-09", "1")
  expect_round_trip("Ash", cell, "2027-01-09", "1")
}

test "dates and amounts are written in full, without commas" {
  file = "number,customer,date,amount\nA,Ash,0001-01-01,1250.4\nB,Ash,9999-12-31,-0.05\n"
  documents = read_rows<Document>(file)
  expect write_rows(documents)
    == "number,customer,date,amount\nA,Ash,0001-01-01,1250.40\nB,Ash,9999-12-31,-0.05\n"
  expect read_rows<Document>(write_rows(documents)) == documents
}
