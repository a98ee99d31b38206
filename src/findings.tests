// These back up what README.md says about when a search is cut short.
import random
import ./helpers { books_of, no_old_matches }
import ./wide_model

fn finishes(books: Books, references: [Reference]) -> Bool {
  old_matches = no_old_matches(books)
  customers.all(books, references)
    .flat_map(customer => Findings(books, customer, references, old_matches, usual_effort).outcomes)
    .all(outcome => outcome.is_complete)
}

// The payments come after all the documents, and have no references.
fn finishes_amounts(documents: [Int], payments: [Int]) -> Bool {
  document_rows = List.filled_by(documents.size, i => "D{i},Ash,2027-01-01,{documents[i]}")
  payment_rows = List.filled_by(payments.size, i => "P{i},Ash,2027-01-02,{payments[i]},")
  books = books_of(document_rows, payment_rows)
  finishes(books, payments.map(_ => Reference {}))
}

test "the usual steps are enough for the drawn months with up to 25 documents" {
  for seed in 0..480 {
    month = wide_model.random_month(seed)
    expect month.books.documents.size > 25 or finishes(month.books, month.references)
  }
}

// Shares the amounts out in turn, and returns what each payment comes to.
fn paid_in(count: Int, amounts: [Int]) -> List<Int> {
  var payments = List.filled(count, 0)
  for at, amount in amounts { payments[at % count] += amount }
  payments
}

// Near the limit, only some customers of a given size are cut short.
const seeds = List.filled_by(20, seed => u64(seed))

test "30 invoices and credit notes with 4 payments can be too many, and so can 26 with 2" {
  (documents, payments) = each((30, 4), (26, 2))
  expect seeds.any(seed => {
    var rng = random.new(seed)
    amounts = List.filled_by(documents, at => {
      if at % 7 == 6 { -rng.below(40_000) } else { 2000 + rng.below(200_000) }
    })

    not finishes_amounts(amounts, paid_in(payments, amounts))
  })
}

fn round_amounts(seed: u64, count: Int, least: Int, most: Int) -> List<Int> {
  var rng = random.new(seed)
  List.filled_by(count, _ => least + 10 * rng.below((most - least) / 10 + 1))
}

test "20 invoices for round amounts can be too many" {
  expect seeds.any(seed => {
    amounts = round_amounts(seed, 20, 20, 500)
    not finishes_amounts(amounts, paid_in(2, amounts))
  })
}

test "15 invoices can be too many if 50 payments compete for them" {
  expect not finishes_amounts(round_amounts(0, 15, 20, 500), round_amounts(1, 50, 200, 800))
}
