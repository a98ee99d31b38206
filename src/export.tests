import time
import ./books { Document, Name, Payment }
import ./decisions { Decision, Decisions }
import ./decisions_model { taken }
import ./findings { usual_effort }
import ./helpers { few_steps }
import ./reconcile { Reconciliation }

// Reads a row as the program would, and checks that what's written for it reads back the same.
fn expect_round_trip(name: Text, reference: Text, date: Str, amount: Str) {
  cells = [name, name, "{date}", "{amount}", name, reference].map(
    cell => "\"{cell.replace("\"", "\"\"")}\""
  )
  file = "number,customer,date,amount,id,reference\n{cells.join(",")}\n"
  documents = books.read_rows<Document>(file) catch _ { [] }
  payments = books.read_rows<Payment>(file) catch _ { [] }
  expect books.read_rows<Document>(csv_of(documents)) == documents
  expect books.read_rows<Payment>(csv_of(payments)) == payments

  customers = documents.map(document => document.customer)
  expect books.read_invoices(csv_of(documents, customers.map(customer => NameRow { customer })))
    == books.Invoices { documents, customers: customers + customers }
}

test "any row that can be read is written so that it reads back" (
  name: Text,
  reference: Text,
  date: time.Date,
  amount: Money,
) {
  expect_round_trip(name, reference, "{date}", "{amount}")
}

test "spaces, quotes, line breaks and formulas read back, wherever they are in a cell" {
  marks: List<Text> = [
    "",
    " ",
    "\t",
    "\"",
    ",",
    "\n",
    "\r",
    "\r\n",
    "\u{feff}",
    "\u{a0}",
    "\u{0}",
    "=",
    "'",
    "\\.",
    "007",
    "x",
  ]
  cell = "{each(marks)}{each(marks)}{each(marks)}"
  expect_round_trip(cell, "", "2027-01-09", "1")
  expect_round_trip("Ash", cell, "2027-01-09", "1")
}

test "dates and amounts are written in full, without commas" {
  file = "number,customer,date,amount\nA,Ash,0001-01-01,1250.4\nB,Ash,9999-12-31,-0.05\n"
  documents = books.read_rows<Document>(file)
  expect csv_of(documents)
    == "number,customer,date,amount\nA,Ash,0001-01-01,1250.40\nB,Ash,9999-12-31,-0.05\n"
  expect books.read_rows<Document>(csv_of(documents)) == documents
}

fn balance(customer: Str, documents: [Document], payments: [Payment]) -> Money {
  documents.filter(document => document.customer == customer).sum(document => document.amount)
    - payments.filter(payment => payment.customer == customer).sum(payment => payment.amount)
}

// What's exported for each document and payment is what the postings leave, so no cent is lost.
fn expect_carried_forward(given: Books, posted: [Decision], month: Closing) {
  documents = books.read_rows<Document>(text(:invoices, month))
  expect documents == given.documents.filter_map(document => {
    cents = taken(given, posted.filter(row => row.number == document.number))
    amount = document.amount - Money.units(cents)
    if amount == 0 { none } else { Document { ..document, amount } }
  })

  payments = books.read_rows<Payment>(text(:payments, month))
  expect payments == given.payments.filter_map(payment => {
    cents = taken(given, posted.filter(row => row.payment == payment.id))
    amount = payment.amount - Money.units(cents)
    if amount == 0 { none } else { Payment { ..payment, amount } }
  })

  for customer in ["Ash", "Elm"] {
    expect balance(customer, documents, payments)
      == balance(customer, given.documents, given.payments)
  }
}

fn amounts_for(id: Str, rows: [Decision], given: Books) -> List<(Name, Int)> {
  rows
    .filter(row => row.payment == id)
    .filter_map(row => row.number.map(number => (Name(number), taken(given, [row]))))
    .sorted()
}

test "a drawn month's exports have its decisions and matches, and lose no cent" {
  set_time_limit(120s)
  var decided_rows = 0, certain_rows = 0, proposed_rows = 0
  for seed in 0..9000 {
    month = decisions_model.random_month(u64(seed))
    given = month.books
    rows = decisions_model.random_rows(given, u64(seed))
    if not decisions_model.are_allowed(given, rows) { continue }

    rest = decisions_model.rest_of(month, rows)
    effort = if seed % 2 == 0 { usual_effort } else { few_steps(seed) }
    found = Reconciliation(rest.books, rest.references, rest.blind_plan(), effort)
    closing = Closing(Decisions(given, rows), found)
    posted = books.read_rows<Decision>(text(:postings, closing))
    proposed = books.read_rows<Decision>(text(:proposals, closing))
    expect decisions_model.are_allowed(given, posted + proposed)
    expect_carried_forward(given, posted, closing)

    for payment in given.payments {
      exported = (amounts_for(payment.id, posted, given), amounts_for(payment.id, proposed, given))
      at = rest.books.payments.find(payment) else {
        expect exported == (amounts_for(payment.id, rows, given), [])
        decided_rows += exported.0.size
        continue
      }

      matched = found.ledger.settled[at]
        .map(position => rest.books.documents[position])
        .map(document => (document.number, document.amount.units))
        .sorted()
      expect exported == if found.verdicts[at] is :certain { (matched, []) } else { ([], matched) }
      certain_rows += exported.0.size
      proposed_rows += exported.1.size
    }
  }

  expect decided_rows > 1000 and certain_rows > 1000 and proposed_rows > 1000
}
