import ./helpers { books_of }

fn empty_ledger() -> Ledger {
  Ledger(
    books_of(
      [
        "A,Ash,2027-01-01,50", "B,Ash,2027-01-02,120", "CN,Ash,2027-01-03,-20",
        "E,Elm,2027-01-04,100", "C,Ash,2027-01-05,100",
      ],
      ["P1,Ash,2027-01-10,100,", "P2,Ash,2027-01-11,100,", "P3,Ash,2027-01-12,100.01,"],
    )
  )
}

test "an invoice less a credit note is settled" {
  var ledger = empty_ledger()
  expect ledger.settle(0, [1, 2])
  expect ledger.settled == [[1, 2], [], []]
}

test "a match that breaks a rule is refused" {
  var ledger = empty_ledger()
  expect not ledger.settle(2, [4])  // It's a cent short.
  expect not ledger.settle(0, [3])  // It's Elm's.
  expect not ledger.settle(0, [0, 0])
  expect not ledger.settle(0, [5])
  expect not ledger.settle(0, [])
  expect ledger.settled == [[], [], []]
}

test "neither a document nor a payment is matched twice" {
  var ledger = empty_ledger()
  expect ledger.settle(0, [1, 2])
  expect not ledger.settle(1, [1, 2])
  expect not ledger.settle(0, [4])
  expect ledger.settle(1, [4])
}

test "an alternative adds up, is the payer's own, has nothing twice and differs from the match" {
  var ledger = empty_ledger()
  expect ledger.settle(0, [1, 2])
  expect ledger.accepts_alternative(0, [4]) and ledger.accepts_alternative(0, [])
  expect ledger.accepts_alternative(1, [1, 2])  // Two payments may compete for a match.
  expect not ledger.accepts_alternative(0, [1, 2])
  expect not ledger.accepts_alternative(0, [2, 1])
  expect not ledger.accepts_alternative(1, [])
  expect not ledger.accepts_alternative(2, [4])  // It's a cent short.
  expect not ledger.accepts_alternative(0, [3])  // It's Elm's.
  expect not ledger.accepts_alternative(0, [0, 0])
}

test "a document that's used up is refused, though it adds nothing to the sum" {
  var books = copy empty_ledger().books
  books.reduce(0, 0)
  var ledger = Ledger(books)
  expect not ledger.accepts_alternative(0, [0, 4]) and not ledger.settle(0, [0, 4])
  expect ledger.settle(0, [4])
}
