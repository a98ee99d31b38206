// Random decisions for a small month, and a slow model of what they mean. It's written from the
// rules in README.md and NOTES.md, and calls none of the program's posting.
import random
import ./books { Books, Money }
import ./decisions { Decision }
import ./helpers { with_payments }
import ./model { Month }

// Nothing in it is used up yet.
pub fn random_month(seed: u64) -> Month {
  month = model.random_month(seed)
  Month { ..month, books: with_payments(month.books, month.books.payments) }
}

// The numbers in these are all known, and the amounts are often a little out of range.
pub fn random_rows(books: Books, seed: u64) -> List<Decision> {
  var rng = random.new(~seed)
  List.filled_by(rng.below(4), _ => {
    payment = books.payments[rng.below(books.payments.size)].id
    document = books.documents[rng.below(books.documents.size)]
    part = Money.units(100 * (rng.below(6) - 1) * if document.amount < 0 { -1 } else { 1 })
    match rng.below(6) {
      0 => Decision { payment, number: none, amount: none }
      1 | 2 => Decision { payment, number: document.number, amount: none }
      else => Decision { payment, number: document.number, amount: part }
    }
  })
}

// Returns the cents that these rows take from the documents that they name.
pub fn taken(books: Books, rows: [Decision]) -> Int {
  books.documents.sum(document => {
    rows
      .filter(row => row.number == document.number)
      .sum(row => (row.amount else document.amount).units)
  })
}

pub fn are_allowed(books: Books, rows: [Decision]) -> Bool {
  for document in books.documents {
    own = rows.filter(row => row.number == document.number)
    if taken(books, own).abs() > document.amount.units.abs() { return false }
    for row in own {
      is_payers = books.payments.any(payment => {
        payment.id == row.payment and payment.customer == document.customer
      })

      if not is_payers or taken(books, [row]) * document.amount.units < 0 { return false }
      if own.count(other => other.payment == row.payment) > 1 { return false }
    }
  }

  books.payments.all(payment => {
    0 <= taken(books, rows.filter(row => row.payment == payment.id)) <= payment.amount.units
  })
}

// Returns the payments that have no row, and what's left of each document.
pub fn rest_of(month: Month, rows: [Decision]) -> Month {
  others = List
    .filled_by(month.references.size, at => at)
    .filter(at => rows.all(row => row.payment != month.books.payments[at].id))
  var rest = with_payments(month.books, others.map(at => month.books.payments[at]))
  for at, document in month.books.documents {
    own = rows.filter(row => row.number == document.number)
    if not own.is_empty() {
      rest.reduce(at, document.amount - Money.units(taken(month.books, own)))
    }
  }

  Month { books: rest, references: others.map(at => month.references[at]) }
}
