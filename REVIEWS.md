# Reviews

## 2027-01-09, of commit 8fba61d
Three bugs, each seen in the built program. The rows below leave out the headings, which are `number,customer,date,amount` for invoices, `id,customer,date,amount,reference` for payments and `payment,number,amount` for decisions.

### 1. What one customer overpaid settles another customer's invoice next month
```
invoices   INV-1,Whitmore Brothers,2026-12-01,100
           INV-2,Whitmore Brothers Haulage,2026-12-01,50
payments   P1,Whitmore Brothers,2026-12-10,150,
decisions  P1,INV-1,
```
Export `invoices` and `payments`. They're right: INV-2, and `P1,Whitmore Brothers,2026-12-10,50.00,`. Then run the program on those two files, unedited.

- **Right:** the 50.00 is still Whitmore Brothers', and settles nothing. P1 came under that customer's full name, and was posted to their invoice. SPEC.md says that a payment never settles another customer's invoice, and rule 16 in NOTES.md that the exports read back unchanged.
- **Seen:** `P1  2026-12-10  Whitmore Brothers Haulage  50.00  INV-2` under "Matched", and in `--export postings`, with no warning.
- No amounts have to agree for the money to move. With INV-2 at 70, the second month's `--export payments` has `P1,Whitmore Brothers Haulage,2026-12-10,50.00,`, so the first customer's name is gone from the files.

NOTES.md's second open question describes this for a cut that two customers share, and says that the row still reads back unchanged. It's listed as a bug because here the program knew whose money it was, and rewrote the row. README.md's row for 0.00 does prevent it, if it's added by hand.

### 2. "Invoice no. 1002" is ignored, and the payment is posted to another invoice
```
invoices   INV-1001,Ashby,2026-12-01,100
           INV-1002,Ashby,2026-12-02,250
payments   P1,Ashby,2026-12-10,100,Invoice no. 1002
```
- **Right:** unexplained, because "nothing adds up with what the reference names", as it is for `INV-1002`, `#1002` and `1002`. This is an instalment on an open invoice, and a match has everything that its reference names.
- **Seen:** matched to INV-1001, as certain, and posted. The same happens for `Invoice number 1002`, `inv no 1002` and `Inv. No. 1002`, and when INV-1002 is another customer's.

README.md warns of this wording only for closed numbers, and it isn't among NOTES.md's cases in which digits aren't a number.

### 3. An amount without cents, such as "£250", is read as an invoice number
```
invoices   INV-250,Ashby,2026-12-01,100
           INV-251,Ashby,2026-12-01,150
           INV-252,Ashby,2026-12-01,250
payments   P1,Ashby,2026-12-10,250,£250
```
- **Right:** uncertain, INV-252 or INV-250 + INV-251, as it is for `£250.00` or no reference. NOTES.md says that digits in an amount aren't a number, and SPEC.md that a tie is marked.
- **Seen:** matched to INV-250 + INV-251, as certain. `$250` does the same.
- If INV-250 is another customer's, `INV-252 £250` is unexplained, because "the reference names another customer's invoice". It should match INV-252.

Bugs 2 and 3 are in how references are read, which the stand-in for the old module does. An earlier ticket says that the old module's own answers don't change, so the owner may want a say in the cure.

### For the owner to decide
README.md or NOTES.md names each of these gaps. Each was tried, and could hurt. The first six end in a certain match, which is posted with no warning.

- **One customer's full name is another's cut.** With Whitmore Brothers and Whitmore Brothers Haulage each owing 100, a payment of 100 from `WHITMORE BROTHERS` settles the first one's invoice, whoever sent it.
- **Two customers share a cut, and one pays up.** A payment from `HARRINGTON BUILDIN` is unexplained while Harrington Building Supplies and Harrington Building Services both owe. Once Services has paid, it settles Supplies' invoice in a run on the exports.
- **A closed number is missed.** `900`, `Invoice no. 900`, `INV-1001/900`, `CN-9` and `R2026/15 R2026/14` were each given an open invoice that they don't name.
- **A double payment is carried forward.** Two payments quote `1001`, and a decision gives INV-1001 to the first. The second is unexplained, but next month it settles INV-1002, of the same amount.
- **A payment that's held back is released.** The exports don't record `P1,,`, so next month P1 gets the very match that the bookkeeper rejected.
- **Part of a number is read as the whole.** `INV-500A` settles INV-500.
- **A good reference is refused.** `invoice 01/12/2026` counts as a closed number, and `INV-1002 payment 100` names another customer's INV-100.
- **"Nothing adds up" can be untrue.** It was said of a payment for 30 of a customer's 60 invoices, when another payment named them all.
- **A formula reaches the export.** A payer's reference of `=1+1` is written as it is, and a spreadsheet may run it.

### What was tried, with no bug found
- 30,000 drawn customers against a separate search of every possibility, with ties, credit notes, rows for 0.00, references, decisions and cut names. Every verdict, match and "or" line agreed, and so did the exports and each customer's balance.
- 1,200 drawn customers with 15 to 70 documents, enough to cut searches short. Nothing panicked, and the proposals were always accepted as decisions.
- Odd amounts, dates, quotes, line endings, encodings, headings and control characters, empty and doubled files, a link, pipes, a full disk, and the postings given back as decisions.
- Cut names with double and non-breaking spaces, and with accents, in Greek and in Turkish. The Turkish ı doesn't match its capital, so `YILMAZ` isn't Yılmaz, and the payment is only left unexplained.
- Size, three runs at a time: 200,000 payments for one invoice took 4 s, and 100 customers with 40 documents and 8 payments each took 20 s. The slowest, at 107 s, was one customer with 3,000 invoices and 3,000 payments without references, which is more than a small business is likely to have.
