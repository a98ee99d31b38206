import ./helpers { books_of }
import ./model
import ./old_module

fn reconciled(documents: [Str], payments: [Str], effort: Effort = usual_effort) -> Reconciliation {
  month = books_of(documents, payments)
  Reconciliation(month, old_module.named_documents(month), effort)
}

test "an early payment leaves room for a later one" {
  month = reconciled(
    ["A,Ash,2027-01-01,60", "B,Ash,2027-01-02,40", "C,Ash,2027-01-03,100"],
    ["P1,Ash,2027-01-10,100,", "P2,Ash,2027-01-11,60,"],
  )
  expect month.ledger.settled == [[2], [0]]
}

test "a reference holds, even where ignoring it would explain more" {
  month = reconciled(
    ["A-1,Ash,2027-01-01,60", "A-2,Ash,2027-01-02,40"],
    ["P1,Ash,2027-01-10,100,", "P2,Ash,2027-01-11,60,A-1"],
  )
  expect month.ledger.settled == [[], [0]]
}

test "small months agree with the model" {
  for seed in 0..3000 {
    month = model.random_month(u64(seed))
    found = Reconciliation(month.books, month.named, usual_effort)
    expect month.best_plans().has(found.ledger.settled)
  }
}
