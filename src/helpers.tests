import ./books { Books, Document, Payment }
import ./decisions { Decision, Decisions }

// Makes books from the rows of the two files, which are given without their headings.
pub fn books_of(documents: [Str], payments: [Str]) -> Books {
  Books(
    books.read_rows<Document>("number,customer,date,amount\n{documents.join("\n")}"),
    books.read_rows<Payment>("id,customer,date,amount,reference\n{payments.join("\n")}"),
  )
}

pub fn decisions_of(month: Books, rows: [Str]) -> Decisions {
  Decisions(month, books.read_rows<Decision>("payment,number,amount\n{rows.join("\n")}"))
}
