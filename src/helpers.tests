import ./books { Books, InvoiceRow, Payment }
import ./csv_files { read_invoices, read_rows }
import ./decisions { Decision, Decisions }
import ./findings { Effort }
import ./reconcile { Reconciliation }
import ./references { Reference }

// Makes books from the rows of the two files, which are given without their headings.
pub fn books_of(documents: [Text], payments: [Text]) -> Books {
  Books(
    read_invoices("number,customer,date,amount\n{documents.join("\n")}"),
    read_rows<Payment>("id,customer,date,amount,reference\n{payments.join("\n")}"),
  )
}

// Makes new books with the same documents, none of which is used up, and these payments.
pub fn with_payments(books: Books, payments: [Payment]) -> Books {
  Books(books.documents.map(document => InvoiceRow.document(document)), payments)
}

pub fn decisions_of(books: Books, rows: [Text]) -> Decisions {
  Decisions(books, read_rows<Decision>("payment,number,amount\n{rows.join("\n")}"))
}

pub const no_steps = Effort { listing_steps: 0, choosing_steps: 0 }

// Over many seeds, these stop the searches of a small month at all sorts of points, or not at all.
pub fn few_steps(seed: Int) -> Effort {
  Effort { listing_steps: seed % 13, choosing_steps: seed % 151 }
}

pub fn fewest_steps(seed: Int) -> Effort {
  Effort { listing_steps: seed % 7, choosing_steps: seed % 61 }
}

pub fn no_old_matches(books: Books) -> List<List<Size>> { books.payments.map(_ => List<Size>()) }

// Matches books as if no payment had a reference, and the old module had matched nothing.
pub fn by_amounts_alone(books: Books, effort: Effort) -> Reconciliation {
  Reconciliation(books, books.payments.map(_ => Reference {}), no_old_matches(books), effort)
}
