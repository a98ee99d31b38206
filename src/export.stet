// Writes a closed month as CSV, for the bookkeeper's accounts and for next month's run.
import csv
import ./books { Books, Date, Money, NameRow }
import ./closing { Closing }
import ./names
import ./postings { Posting, Postings }

pub type Kind = postings | proposals | invoices | payments

pub fn text(kind: Kind, month: Closing) -> Text {
  match kind {
    :postings => csv_of(lines_for(month.posted.books, month.posted.rows))
    :proposals => csv_of(lines_for(month.posted.books, month.proposals))
    :invoices => invoices_left(month.posted)
    :payments => csv_of(month.posted.payments_left())
  }
}

fn invoices_left(posted: Postings) -> Text {
  documents = posted.documents_left()
  remembered =
    names.to_remember(posted.books.customers, documents.map(document => document.customer))
  csv_of(documents, remembered.map(customer => NameRow { customer }))
}

// It has the columns of a decision among its own, so the proposals can be read as decisions.
data Line { payment: Text, date: Date, customer: Text, number: Text, amount: Money }

Line is csv.Csv

fn lines_for(books: Books, rows: [Posting]) -> List<Line> {
  rows.sorted_by(row => (row.payment, row.document)).map(row => {
    payment = books.payments[row.payment]
    Line {
      payment: payment.id,
      date: payment.date,
      customer: payment.customer,
      number: books.documents[row.document].number,
      amount: row.amount,
    }
  })
}

// A writer for people would change a cell that looks like a formula, and it wouldn't read back.
fn csv_of<T: csv.Csv>(records: [T], last_rows: [NameRow] = []) -> Text {
  var writer = csv.Writer.for_programs(',', line_ending: :lf)
  writer.write_header<T>()
  for record in records {
    writer.write_record(record) catch _ { panic("each field fits in one cell") }
  }

  for row in last_rows {
    writer.write_record(row) catch _ { panic("it has a document's columns") }
  }

  writer.take_text()
}
