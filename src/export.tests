import time
import ./books { Document, Payment }

// Reads a row as the program would, and checks that what's written for it reads back the same.
fn expect_round_trip(name: Text, reference: Text, date: Str, amount: Str) {
  cells = [name, name, "{date}", "{amount}", name, reference].map(
    cell => "\"{cell.replace("\"", "\"\"")}\""
  )
  file = "number,customer,date,amount,id,reference\n{cells.join(",")}\n"
  documents = books.read_rows<Document>(file) catch _ { [] }
  payments = books.read_rows<Payment>(file) catch _ { [] }
  expect books.read_rows<Document>(csv_of(documents)) == documents
  expect books.read_rows<Payment>(csv_of(payments)) == payments
}

test "any row that can be read is written so that it reads back" (
  name: Text,
  reference: Text,
  date: time.Date,
  amount: Money,
) {
  expect_round_trip(name, reference, "{date}", "{amount}")
}

test "spaces, quotes, line breaks and formulas read back, wherever they are in a cell" {
  marks: List<Text> = [
    "",
    " ",
    "\t",
    "\"",
    ",",
    "\n",
    "\r",
    "\r\n",
    "\u{feff}",
    "\u{a0}",
    "\u{0}",
    "=",
    "'",
    "\\.",
    "007",
    "x",
  ]
  cell = "{each(marks)}{each(marks)}{each(marks)}"
  expect_round_trip(cell, "", "2027-01-09", "1")
  expect_round_trip("Ash", cell, "2027-01-09", "1")
}

test "dates and amounts are written in full, without commas" {
  file = "number,customer,date,amount\nA,Ash,0001-01-01,1250.4\nB,Ash,9999-12-31,-0.05\n"
  documents = books.read_rows<Document>(file)
  expect csv_of(documents)
    == "number,customer,date,amount\nA,Ash,0001-01-01,1250.40\nB,Ash,9999-12-31,-0.05\n"
  expect books.read_rows<Document>(csv_of(documents)) == documents
}
