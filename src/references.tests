import ./helpers { books_of }
import ./old_module

// Reads a reference of Ash's. Elm has paid nothing, but its numbers are in the invoices file.
fn quotes_closed(reference: Str) -> Bool {
  books = books_of(
    [
      "INV-1001,Ash,2027-01-01,1", "CN-0031,Ash,2027-01-01,-1", "R2026/15,Ash,2027-01-01,1",
      "77-X-8,Ash,2027-01-01,1", "ÚČ-5,Elm,2027-01-01,1", "बिल-6,Elm,2027-01-01,1",
    ],
    ["P1,Ash,2027-01-05,1,\"{reference}\""],
  )
  all(books, old_module.named_documents(books))[0].quotes_closed
}

test "a closed number is recognized in any case, after any spaces or punctuation" {
  expect quotes_closed(
    each("INV-900", "inv 0900", "Invoice #900", "INV900", "iNvOiCe: (900)", "inv_900", "INV – 900")
  )
}

test "the letters that begin any customer's number will do, however they're encoded" {
  expect quotes_closed(each("cn 30", "r2025/15", "úč 4", "U\u{301}C\u{30c} 4", "बिल 4", "INV-٩٠٠"))
}

test "a closed number is recognized wherever it is, and whatever else is named" {
  expect quotes_closed(
    each(
      "INV-1001 replaces INV-900",
      "INV-900, INV-1001",
      "2INV900x",
      "INV-31",
      "INV-10010",
      "INV-0",
    )
  )
}

test "digits are only a closed number straight after a whole prefix" {
  expect not quotes_closed(
    each("", "900", "order 900", "900 INV", "invoice", "invoices 900", "XINV-900", "IN-900", "X-9")
  )
}

test "an open number that's named isn't closed, whichever has the leading zeros" {
  expect not quotes_closed(each("INV-1001", "invoice 01001", "cn31", "R 2026-015", "invoice 15"))
}

test "the rule misses the closed numbers that README.md says it does" {
  expect not quotes_closed(
    each("invoice no. 900", "INV-1001/900", "R2026/15 R2026/14", "CN-31 INV-31", "CR-9", "76-X-8")
  )
}

test "the rule takes a date or an amount for a closed number, as README.md says" {
  expect quotes_closed(each("invoice 14/12/2026", "invoice $95.00"))
}
