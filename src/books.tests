import ./helpers { books_of }

test "rows are put oldest first, and those of one day keep their order" {
  books = books_of(
    ["C,Ash,2027-01-02,1", "B,Ash,2027-01-02,1", "A,Ash,2027-01-01,1"],
    ["P1,Ash,2027-01-09,1,", "P2,Ash,2027-01-08,1,"],
  )
  expect books.documents.map(document => document.number) == ["A", "C", "B"]
  expect books.payments.map(payment => payment.id) == ["P2", "P1"]
}

test "a row with just a name lists a customer, and isn't a document" {
  books = books_of(
    [
      ",Harrington Building Supplies,,",
      "A,Whitmore Brothers Haulage,2027-01-01,1",
      " , Whitmore Brothers , , ",
    ],
    ["P1,HARRINGTON BUILDIN,2027-01-02,1,", "P2,WHITMORE BROTHERS,2027-01-02,1,"],
  )
  expect books.documents.map(document => document.number) == ["A"]
  expect books.payments.map(payment => payment.customer)
    == ["Harrington Building Supplies", "Whitmore Brothers"]
}

test "a repeated number or id is refused" {
  expect books_of(["A,Ash,2027-01-01,1", "a,Elm,2027-01-01,2"], []) fails :repeated_number("a")
  expect books_of([], ["P,Ash,2027-01-01,1,", "P,Elm,2027-01-01,2,"]) fails :repeated_id("P")
}

test "amounts that could overflow a sum are refused" {
  expect books_of(
    ["A,Ash,2027-01-01,-92233720368547758.07"],
    ["P,Ash,2027-01-01,0.01,"],
  ) fails :too_much_money
}
