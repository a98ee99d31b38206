// Calls the bookkeeper's Python module, legacy/invoice_matcher.py, by way of old_module.py.
import glue
import ./books { Books, Document, Payment }
import ./ledger { Ledger }

pub port OldModule {
  // Returns, for each reference, the numbers that it names. `credit_notes` are among `numbers`.
  read_references(references: [Text], numbers: [Text], credit_notes: [Text]) readonly
    -> List<List<Text>> fails glue.LibraryError

  // Returns, for each payment, the numbers that it settles.
  match_payments(documents: [Document], payments: [Payment]) readonly -> List<List<Text>>
    fails glue.LibraryError
}

pub type WrongAnswer = wrong_count | unknown_number(Text)

pub WrongAnswer is Shown {
  fn text(self) -> Text {
    match self {
      :wrong_count => "it didn't give one answer for each payment"
      :unknown_number(number) => "it gave the number {number}, which isn't among the invoices"
    }
  }
}

// Returns, for each payment, the positions of the documents that its reference names, in order.
pub fn named_documents(books: Books) -> List<List<Size>> {
  references = books.payments.map(payment => payment.reference)
  numbers: List<Text> = books.documents.map(document => document.number)
  credit_notes: List<Text> =
    books.documents.filter(document => document.amount < 0).map(document => document.number)
  positions_of(books, OldModule.read_references(references, numbers, credit_notes))
    .map(named => { Set.of(named).keys() })
}

// `refused` counts the module's matches that broke a rule, and so aren't in the ledger.
pub data OldMatches { ledger: Ledger, refused: Int }

pub fn old_matches(books: Books) -> OldMatches {
  var ledger = Ledger(books), refused = 0
  var open = List<Document>()
  for at, document in books.documents {
    if not books.is_used_up[at] { open.push(document) }
  }

  answers = OldModule.match_payments(open, books.payments)
  for payment, documents in positions_of(books, answers) {
    if not documents.is_empty() and not ledger.settle(payment, documents) { refused += 1 }
  }

  OldMatches { ledger, refused }
}

// Turns the module's numbers for each payment into sorted positions.
fn positions_of(books: Books, answers: [List<Text>]) -> List<List<Size>> {
  if answers.size != books.payments.size { fail WrongAnswer.wrong_count }

  var positions = Map<Text, Size>()
  for at, document in books.documents { positions[document.number] = at }

  answers.map(numbers => {
    numbers
      .map(number => positions.get(number) else fail WrongAnswer.unknown_number(number))
      .sorted()
  })
}
