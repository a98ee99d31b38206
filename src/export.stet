// Writes a closed month as CSV, for the bookkeeper's accounts and for next month's run.
import csv
import ./books { Books, Date, InvoiceRow, Money }
import ./closing { Closing }
import ./csv_files { write_invoices, write_rows }
import ./names
import ./postings { Posting, Postings }

pub type Kind = postings | proposals | invoices | payments

pub fn text(kind: Kind, closing: Closing) -> Text {
  match kind {
    :postings => write_rows(lines_for(closing.posted.books, closing.posted.rows))
    :proposals => write_rows(lines_for(closing.posted.books, closing.proposals))
    :invoices => write_invoices(invoices_left(closing.posted))
    :payments => write_rows(closing.posted.payments_left())
  }
}

fn invoices_left(posted: Postings) -> List<InvoiceRow> {
  documents = posted.documents_left()
  remembered =
    names.to_remember(posted.books.listed_names, documents.map(document => document.customer))
  var rows = List<InvoiceRow>()
  for document in take documents { rows.push(:document(document)) }
  rows + remembered.map(customer => InvoiceRow.name(customer))
}

// It has the columns of a decision among its own, so the proposals can be read as decisions.
data Line { payment: Text, date: Date, customer: Text, number: Text, amount: Money }

Line is csv.Csv

fn lines_for(books: Books, rows: [Posting]) -> List<Line> {
  rows.sorted_by(row => (row.payment, row.document)).map(row => {
    payment = books.payments[row.payment]
    Line {
      payment: payment.id,
      date: payment.date,
      customer: payment.customer,
      number: books.documents[row.document].number,
      amount: row.amount,
    }
  })
}
