import random
import ./helpers { books_of }

test "columns are found by name, in any case and order" {
  text = "\u{feff}Amount, Date ,Note,Number,Customer\r\n -7.5 ,2027-01-02,x,CN-1,\"Ash, Ltd\"\r\n"
  [document] = read_invoices(text).documents else panic("there's one row")
  expect document.number == "CN-1" and document.customer == "Ash, Ltd"
  expect document.amount == -7.50 and "{document.date}" == "2027-01-02"
}

test "a bad cell is refused, with its line" {
  row = each(
    "P2,Ash,2027-01-05,1.005,",
    "P2,Ash,2027-01-05,0,",
    "P2,Ash,2027-01-05,-1,",
    "P2,Ash,2027-02-30,1,",
    "P2, ,2027-01-05,1,",
    ",Ash,2027-01-05,1,",
  )
  expect books_of([], ["P1,Ash,2027-01-05,1,", row]) fails csv.RecordError { line: 3, .. }
}

test "rows are put oldest first, and those of one day keep their order" {
  month = books_of(
    ["C,Ash,2027-01-02,1", "B,Ash,2027-01-02,1", "A,Ash,2027-01-01,1"],
    ["P1,Ash,2027-01-09,1,", "P2,Ash,2027-01-08,1,"],
  )
  expect month.documents.map(document => document.number) == ["A", "C", "B"]
  expect month.payments.map(payment => payment.id) == ["P2", "P1"]
}

test "a row with just a name lists a customer, and isn't a document" {
  month = books_of(
    [
      ",Harrington Building Supplies,,",
      "A,Whitmore Brothers Haulage,2027-01-01,1",
      " , Whitmore Brothers , , ",
    ],
    ["P1,HARRINGTON BUILDIN,2027-01-02,1,", "P2,WHITMORE BROTHERS,2027-01-02,1,"],
  )
  expect month.documents.map(document => document.number) == ["A"]
  expect month.payments.map(payment => payment.customer)
    == ["Harrington Building Supplies", "Whitmore Brothers"]
}

test "a name's row may have other columns, but needs every heading" {
  invoices = read_invoices("note,amount,date,Customer,number\npaid up,,,Ash,\n")
  expect invoices == Invoices { customers: ["Ash"] }
  expect read_invoices("number,customer,date\n,Ash,\n") fails csv.RecordError { line: 1, .. }
}

test "an incomplete row that isn't just a name is refused, for the first cell that it lacks" {
  cells = ["A", "Ash", "2027-01-01", "1"].map(cell => if each(true, false) { cell } else { "" })
  row = cells.join(",")
  lacking = cells.find("") else return
  if row == ",,," or row == ",Ash,," { return }

  expect books_of([",Elm,,", row], []) fails csv.RecordError { line: 3, column, .. }
    and column == invoice_headings[lacking]
}

test "a repeated number or id is refused" {
  expect books_of(["A,Ash,2027-01-01,1", "a,Elm,2027-01-01,2"], []) fails :repeated_number("a")
  expect books_of([], ["P,Ash,2027-01-01,1,", "P,Elm,2027-01-01,2,"]) fails :repeated_id("P")
}

test "amounts that could overflow a sum are refused" {
  expect books_of(
    ["A,Ash,2027-01-01,-92233720368547758.07"],
    ["P,Ash,2027-01-01,0.01,"],
  ) fails :too_much_money
}

const invoice_headings: List<Text> = ["number", "customer", "date", "amount"]

// Returns an invoices file with these headings, and `count` rows that fit them.
fn file_with(headings: [Text], count: Int) -> Text {
  cells = headings.map(heading => {
    match heading.trim().lower_ascii() {
      "number" => "A-1"
      "customer" => "Ash"
      "date" => "2027-01-02"
      "amount" => "7.50"
      else => "other"
    }
  })

  "{headings.join(",")}\n" + "{cells.join(",")}\n".repeat(count)
}

// Returns how many rows were read, or none if the file was refused.
fn rows_read(text: Str) -> Int? {
  documents = read_invoices(text).documents catch _ { return none }
  for document in documents {
    expect "{document.number} {document.customer} {document.date} {document.amount}"
      == "A-1 Ash 2027-01-02 7.50"
  }

  documents.size
}

test "a file is read just when it has every heading, however few rows follow" {
  headings = invoice_headings.filter(_ => each(true, false))
  count = each(0..3)
  expect rows_read(file_with(headings + ["note"], count))
    == if headings == invoice_headings { some(count) } else { none }
}

test "a spreadsheet's blank rows are skipped, and still count as lines" {
  expect rows_read("\n" + file_with(invoice_headings, 1) + ",,,\n") == 1
  expect books_of(["", ",,,", "A,Ash,,1"], []) fails csv.RecordError { line: 4, .. }
}

test "two other columns may have the same heading" {
  expect rows_read("number,customer,note,date,amount,note\nA-1,Ash,x,2027-01-02,7.50,y\n") == 1
}

test "other columns never matter, but a needed one that's there twice is refused" (seed: u64) {
  others: List<Text> = ["note", " Note", "", " ", "\"a,b\"", "amount due"]
  var rng = random.new(seed), headings = invoice_headings.map(name => "{name.upper_ascii()} ")
  for _ in 0..rng.below(8) { headings.push(others[rng.below(others.size)]) }
  rng.shuffle(edit headings)
  expect rows_read(file_with(headings, 2)) == 2

  headings.insert(rng.below(headings.size + 1), invoice_headings[rng.below(invoice_headings.size)])
  expect rows_read(file_with(headings, 2)) is none
}
