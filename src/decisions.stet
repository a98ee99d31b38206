// The bookkeeper's decisions. They're posted first, and the search only sees what they leave.
import csv
import unicode
import ./books { Books, Document, Money, Name }
import ./postings { Posting, Postings }

// A row of the decisions file. With a number and no amount, it takes the whole document. With
// neither, it only holds the payment back.
pub data Decision { payment: Name, number: Text?, amount: Money? }

pub Decision is csv.Csv

// The postings are oldest first, by payment and then by document.
pub type Decisions { pub readonly postings: Postings, pub readonly is_decided: List<Bool> }
  claim @is_decided.size == @postings.books.payments.size
  claim every row in @postings.rows { @is_decided.get(row.payment) == true }

pub type DecisionError =
  | unknown_payment(id: Text)
  | unknown_number(id: Text, number: Text)
  | no_number(id: Text)

pub DecisionError is Shown {
  fn text(self) -> Text {
    match self {
      :unknown_payment(id) => "{id} isn't among the payments"
      :unknown_number(id, number) => "{id} is put against {number}, which isn't among the invoices"
      :no_number(id) => "a row for {id} has an amount but no number"
    }
  }
}

pub fn Decisions.new(books: Books, rows: [Decision]) -> Decisions {
  ids = positions_by_key(books.payments.map(payment => payment.id))
  numbers = positions_by_key(books.documents.map(document => document.number))
  var is_decided = List.filled(books.payments.size, false), posted = List<Posting>()
  for row in rows {
    document = row.number.map(number => {
      numbers.get(unicode.name_key(number))
        else fail DecisionError.unknown_number(row.payment, number)
    })

    payment =
      ids.get(unicode.name_key(row.payment)) else fail DecisionError.unknown_payment(row.payment)
    is_decided[payment] = true
    if document is some(at) {
      amount = row.amount else books.documents[at].amount
      posted.push(Posting { payment, document: at, amount })
    } else if row.amount is not none {
      fail DecisionError.no_number(books.payments[payment].id)
    }
  }

  posted.sort_by(row => (row.payment, row.document))
  Decisions { postings: Postings(books, posted), is_decided }
}

fn positions_by_key(names: [Name]) -> Map<Text, Size> {
  var positions = Map<Text, Size>()
  for at, name in names { positions[unicode.name_key(name)] = at }
  positions
}

// Returns the positions of the payments that are left to match, in order.
pub fn Decisions.undecided(self) -> List<Size> {
  claim every at: Size { result.has(at) == (@is_decided.get(at) == false) }

  List.filled_by(@is_decided.size, at => Size(at)).filter(at => not @is_decided[at])
}

// Returns the undecided payments, and what's left of each document. A document keeps its position.
pub fn Decisions.books_to_match(self) -> Books {
  claim result.payments == @undecided().map(at => @postings.books.payments[at])
  claim result.documents.size == @postings.books.documents.size
  claim every at, given in @postings.books.documents {
    result.documents[at] == Document { ..given, amount: @postings.left_open[at] }
  }

  claim every row in @postings.rows {
    result.is_used_up[row.document] == (@postings.left_open[row.document] == 0)
  }

  var rest = copy @postings.books
  for done, row in @postings.rows {
    invariant every at, document in rest.documents {
      document.amount == @postings.left_open[at]
        or (document.amount == @postings.books.documents[at].amount
          and every earlier in @postings.rows[..done] { earlier.document != at })
    }

    rest.reduce(row.document, @postings.left_open[row.document])
  }

  rest.keep_payments(@undecided())
  rest
}
