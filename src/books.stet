// The month's open invoices, credit notes and payments.
import csv
import time
import unicode
import ./names { Directory }

pub type Money = Decimal(2)
pub type Name = Text where not it.is_blank(), "can't be blank"
pub type Received = Money where it > 0, "has to be above zero"

// These are the dates that Python can hold.
pub type Date = time.Date where 1 <= it.year <= 9999, "has to be in the years 1 to 9999"

// An invoice, or a credit note if the amount is negative.
pub data Document { number: Name, customer: Name, date: Date, amount: Money }
pub data Payment { id: Name, customer: Name, date: Date, amount: Received, reference: Text }

// A row of the invoices file. One with just a name lists a customer who has nothing open, so that
// payers' names can be looked up.
pub type InvoiceRow = document(Document) | name(Name)

pub Document is csv.Csv
pub Payment is csv.Csv

// Both lists are oldest first, and other modules refer to their items by position. Each customer's
// name has one spelling, even where the bank cut it short, so names can be compared with ==. No sum
// of the amounts can overflow.
//
// A document that a decision used up is in no match. It stays in the list, since a reference may
// still name it, and its customer is still known.
pub type Books {
  pub readonly documents: List<Document>,
  pub readonly payments: List<Payment>,
  pub readonly is_used_up: List<Bool>,
  pub readonly listed_names: List<Name>,  // Each spelling in the invoices file, once and in order.
}
  claim @is_used_up.size == @documents.size

pub type BooksError = repeated_number(Text) | repeated_id(Text) | too_much_money

pub BooksError is Shown {
  fn text(self) -> Text {
    match self {
      :repeated_number(number) => "two invoices or credit notes have the number {number}"
      :repeated_id(id) => "two payments have the id {id}"
      :too_much_money => "the amounts are too large to add up"
    }
  }
}

pub fn Books.new(take invoices: List<InvoiceRow>, take payments: List<Payment>) -> Books {
  var documents = List<Document>(), listed = Set<Name>()
  for row in take invoices {
    match take row {
      :name(customer) => _ = listed.add(customer)
      :document(document) => {
        _ = listed.add(document.customer)
        documents.push(document)
      }
    }
  }

  if first_repeat(documents.map(document => document.number)) is some(number) {
    fail BooksError.repeated_number(number)
  }

  if first_repeat(payments.map(payment => payment.id)) is some(id) {
    fail BooksError.repeated_id(id)
  }

  cents = documents.sum(document => i128(document.amount.units).abs())
    + payments.sum(payment => i128(payment.amount.units))
  if cents > Int.max_value() { fail BooksError.too_much_money }

  listed_names = listed.keys()
  var directory = Directory(listed_names)
  for edit document in documents { document.customer = directory.look_up(document.customer) }
  for edit payment in payments { payment.customer = directory.look_up(payment.customer) }

  documents.sort_by(document => document.date)
  payments.sort_by(payment => payment.date)
  Books { is_used_up: List.filled(documents.size, false), documents, payments, listed_names }
}

// Leaves only `left_open` of a document, which a decision has drawn on.
pub fn Books.reduce(edit self, document: Size, left_open: Money) {
  @documents[document].amount = left_open
  @is_used_up[document] = left_open == 0
}

// Leaves only the payments at these positions, which have to be in order.
pub fn Books.keep_payments(edit self, positions: [Size]) {
  @payments = positions.map(at => @payments[at])
}

fn first_repeat(names: [Name]) -> Text? {
  var seen = Set<Text>()
  for name in names {
    if not seen.add(unicode.name_key(name)) { return name }
  }

  none
}
