import ./decisions_model
import ./helpers { books_of, decisions_of }

fn decided(rows: [Text]) -> Decisions {
  books = books_of(
    [
      "A,Ash,2027-01-01,100", "É,Ash,2027-01-02,50", "CN,Ash,2027-01-03,-20",
      "NIL,Ash,2027-01-04,0", "LATE,Ash,2027-01-31,5",
    ],
    ["P1,Ash,2027-01-10,90,", "P2,Ash,2027-01-11,70,", "P3,Ash,2027-01-12,1,"],
  )
  decisions_of(books, rows)
}

fn postings_for(rows: [Text]) -> List<Text> {
  decided(rows).postings.rows.map(row => "{row.payment} {row.document} {row.amount}")
}

test "rows are put oldest first, and an empty amount is the whole document" {
  expect postings_for(["P2,A,60", "P1,LATE,", "P1,CN, ", "P1,A,40"])
    == ["0 0 40.00", "0 2 -20.00", "0 4 5.00", "1 0 60.00"]
}

test "an empty amount isn't just what other rows leave" {
  expect decided(["P1,É,10", "P2,É,"]) fails :exceeds_document("P2", "É")
}

test "ids and numbers are compared as they are for repeats" {
  expect postings_for([" p1 ,{each("é", "E\u{301}", "É\u{a0}")},"]) == ["0 1 50.00"]
  expect decided(["P1,É,1", "p1,é,2"]) fails :repeated("P1", "É")
}

test "a row with neither number nor amount only holds its payment back" {
  held = decided(["P2,,", ",,", "P2, , "])
  expect held.postings.rows.is_empty() and held.undecided() == [0, 2]
  expect postings_for(["P2,,", "P2,A,1"]) == ["1 0 1.00"]
}

test "a row has to have a known payment, and a known number if it has an amount" {
  expect decided([each("P9,A,", "P9,,")]) fails :unknown_payment("P9")
  expect decided(["P1,Z,"]) fails :unknown_number("P1", "Z")
  expect decided(["P1,,{each("5", "0")}"]) fails :no_number("P1")
  expect decided([each(",A,", "P1,A,1.005", "P1,A,all")]) fails csv.RecordError { line: 2, .. }
}

test "what's left to match is the other payments, and the rest of each document" {
  rest = decided(["P2,A,30", "P2,É,", "P2,CN,-15", "P2,LATE,0"]).books_to_match()
  expect rest.payments.map(payment => payment.id) == ["P1", "P3"]
  expect rest.documents.map(document => document.amount) == [70, 0, -5, 0, 5]
  expect rest.is_used_up == [false, true, false, false, false]
  expect decided(["P1,NIL,"]).books_to_match().is_used_up[3]
}

test "with no rows, the whole month is left to match" {
  nothing = decided([])
  expect nothing.books_to_match() == nothing.postings.books
}

test "drawn decisions are refused just when the model says so, and leave what it leaves" {
  var accepted = 0, refused = 0
  for seed in 0..9000 {
    month = decisions_model.random_month(u64(seed))
    rows = decisions_model.random_rows(month.books, u64(seed))
    found = Decisions(month.books, rows) catch _ {
      expect not decisions_model.are_allowed(month.books, rows)
      refused += 1
      continue
    }

    expect decisions_model.are_allowed(month.books, rows)
    expect found.books_to_match() == decisions_model.rest_of(month, rows).books
    if not rows.is_empty() { accepted += 1 }
  }

  expect accepted > 1500 and refused > 1500
}
