# Which Invoices Were Paid
`paid` works out which invoices and credit notes each of a month's payments settled. The bookkeeper's old Python module still reads the references. But where that module takes the first combination that adds up, `paid` chooses for all the payments together, so an early choice doesn't strand a later payment.

## Running it
Building needs Python 3.11 or later and a C compiler. Keep tmp/main.foreign beside the program.

    stet build
    tmp/main sample/invoices.csv sample/payments.csv

```
Matched
P1  2026-12-14  Ashby Bakery    600.00  INV-1003
P2  2026-12-15  Birch Dental  1,475.05  INV-1004 + INV-1005 - CN-31
P3  2026-12-17  Cole & Sons     600.00  INV-1006 + INV-1008
P5  2026-12-21  Ashby Bakery    360.00  INV-1001

Set aside
P4  2026-12-18  Dunn Garage  500.00  uncertain  INV-1009
                                     or         INV-1010 + INV-1011

Unexplained
P6  2026-12-29  Cole & Sons  99.00  nothing adds up

What the old module chose instead
P1  2026-12-14  Ashby Bakery    600.00  INV-1001 + INV-1002
P2  2026-12-15  Birch Dental  1,475.05  no match
P5  2026-12-21  Ashby Bakery    360.00  no match

Comparison                   payments     money
Received                            6  3,634.05
Explained by the old module         3  1,700.00
Explained by this version           5  3,535.05
  certain                           4  3,035.05
  set aside                         1    500.00
Gain                                2  1,835.05
```

To see what each payment could be, before any choice is made:

    tmp/main --candidates sample/invoices.csv sample/payments.csv

Both files are UTF-8 CSV with a heading row, and other columns are ignored. Dates are written as 2026-12-31, and amounts as 1250.40, all in one currency.

| File | Columns |
|-|-|
| Invoices | `number`, `customer`, `date` and `amount`, which is what's still open. It's negative for a credit note. |
| Payments | `id`, `customer`, `date`, `amount` and `reference`, which may be empty |

The exit code is 0 if the report was printed, 1 if the Python module failed, 2 for a mistake in the command or the files, and 3 if output was lost. No file is changed.

## How it chooses
- A match has everything that the payment's reference names. What a customer's reference names is kept from that customer's other payments.
- The rest of a match is dated on or before the payment, and has no part that cancels out, such as an invoice and its full credit note.
- Of all the ways to match the month, it takes one that explains the most money.

| A payment is | When |
|-|-|
| matched | Every best way gives it this match. |
| set aside as uncertain | An equally good way gives it another match, or none. One alternative is shown. Settle a customer's uncertain payments together, since they may compete for invoices. |
| set aside as unconfirmed | There were too many combinations to try. The best match found is shown, if there is one. |
| unexplained | No best way gives it a match. The reason is shown. |

How soon a customer's search is cut short depends on the amounts and the payments too. It has been seen with 30 open invoices and credit notes and 4 payments, with 26 and 2 payments, with 20 invoices for round amounts, and with 15 that 50 payments compete for. A payment that's already known to have a tie is then shown as uncertain, so its two lines are as good as each other, but there may be a better match than either.

## The old module
legacy/invoice_matcher.py is a stand-in, since the real module wasn't supplied. To use the real one, put it there, and adapt the two calls in src/old_module.py. It runs in a sandbox, with no access to your files or the network.

## What's proved, and what's tested
**Proved,** of the ledger that both versions' matches are printed from: each match adds up to the cent, no invoice or credit note is used twice, and a payment never settles another customer's invoice. The ledger checks every match that's proposed to it, and is proved to refuse just those that break one of these rules or match a payment again. The alternatives and candidates that are shown don't go through it.

It's also proved that the step that records a match marks it as uncertain if it's given an alternative, and as certain only if it's told that the search finished without one.

**Only tested:** that the search explains the most money, finds the alternatives and knows when it was cut short. That's compared with trying every possibility on 3,000 small months, and with the true matches of a month of 6,000 payments. Reading the files and references, telling customers apart by name, the comparison and the printing are also only tested.
