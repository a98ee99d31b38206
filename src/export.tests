import ./books { Document, Name, Payment }
import ./csv_files { read_rows }
import ./decisions { Decision, Decisions }
import ./decisions_model { taken }
import ./findings { usual_effort }
import ./helpers { few_steps }
import ./reconcile { Reconciliation }

fn balance(customer: Str, documents: [Document], payments: [Payment]) -> Money {
  documents.filter(document => document.customer == customer).sum(document => document.amount)
    - payments.filter(payment => payment.customer == customer).sum(payment => payment.amount)
}

// What's exported for each document and payment is what the postings leave, so no cent is lost.
fn expect_carried_forward(given: Books, posted: [Decision], closing: Closing) {
  documents = read_rows<Document>(text(:invoices, closing))
  expect documents == given.documents.filter_map(document => {
    cents = taken(given, posted.filter(row => row.number == document.number))
    amount = document.amount - Money.units(cents)
    if amount == 0 { none } else { Document { ..document, amount } }
  })

  payments = read_rows<Payment>(text(:payments, closing))
  expect payments == given.payments.filter_map(payment => {
    cents = taken(given, posted.filter(row => row.payment == payment.id))
    amount = payment.amount - Money.units(cents)
    if amount == 0 { none } else { Payment { ..payment, amount } }
  })

  for customer in ["Ash", "Elm"] {
    expect balance(customer, documents, payments)
      == balance(customer, given.documents, given.payments)
  }
}

fn amounts_for(id: Str, rows: [Decision], given: Books) -> List<(Name, Int)> {
  rows
    .filter(row => row.payment == id)
    .filter_map(row => row.number.map(number => (Name(number), taken(given, [row]))))
    .sorted()
}

test "a drawn month's exports have its decisions and matches, and lose no cent" {
  set_time_limit(120s)
  var decided_rows = 0, certain_rows = 0, proposed_rows = 0
  for seed in 0..9000 {
    month = decisions_model.random_month(u64(seed))
    given = month.books
    rows = decisions_model.random_rows(given, u64(seed))
    if not decisions_model.are_allowed(given, rows) { continue }

    rest = decisions_model.rest_of(month, rows)
    effort = if seed % 2 == 0 { usual_effort } else { few_steps(seed) }
    found = Reconciliation(rest.books, rest.references, rest.blind_plan(), effort)
    closing = Closing(Decisions(given, rows), found)
    posted = read_rows<Decision>(text(:postings, closing))
    proposed = read_rows<Decision>(text(:proposals, closing))
    expect decisions_model.are_allowed(given, posted + proposed)
    expect_carried_forward(given, posted, closing)

    for payment in given.payments {
      exported = (amounts_for(payment.id, posted, given), amounts_for(payment.id, proposed, given))
      at = rest.books.payments.find(payment) else {
        expect exported == (amounts_for(payment.id, rows, given), [])
        decided_rows += exported.0.size
        continue
      }

      matched = found.ledger.settled[at]
        .map(position => rest.books.documents[position])
        .map(document => (document.number, document.amount.units))
        .sorted()
      expect exported == if found.verdicts[at] is :certain { (matched, []) } else { ([], matched) }
      certain_rows += exported.0.size
      proposed_rows += exported.1.size
    }
  }

  expect decided_rows > 1000 and certain_rows > 1000 and proposed_rows > 1000
}
