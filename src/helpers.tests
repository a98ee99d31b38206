import ./books { Books, Payment }
import ./decisions { Decision, Decisions }

// Makes books from the rows of the two files, which are given without their headings.
pub fn books_of(documents: [Str], payments: [Str]) -> Books {
  invoices = books.read_invoices("number,customer,date,amount\n{documents.join("\n")}")
  Books(
    invoices.documents,
    books.read_rows<Payment>("id,customer,date,amount,reference\n{payments.join("\n")}"),
    invoices.customers,
  )
}

pub fn decisions_of(month: Books, rows: [Str]) -> Decisions {
  Decisions(month, books.read_rows<Decision>("payment,number,amount\n{rows.join("\n")}"))
}
