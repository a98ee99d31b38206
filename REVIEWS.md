# Reviews

## 2027-01-09, of commit 8fba61d
Three bugs, each seen in the built program. The rows below leave out the headings, which are `number,customer,date,amount` for invoices, `id,customer,date,amount,reference` for payments and `payment,number,amount` for decisions.

### 1. What one customer overpaid settles another customer's invoice next month
```
invoices   INV-1,Whitmore Brothers,2026-12-01,100
           INV-2,Whitmore Brothers Haulage,2026-12-01,50
payments   P1,Whitmore Brothers,2026-12-10,150,
decisions  P1,INV-1,
```
Export `invoices` and `payments`. They're right: INV-2, and `P1,Whitmore Brothers,2026-12-10,50.00,`. Then run the program on those two files, unedited.

- **Right:** the 50.00 is still Whitmore Brothers', and settles nothing. P1 came under that customer's full name, and was posted to their invoice. SPEC.md says that a payment never settles another customer's invoice, and rule 16 in NOTES.md that the exports read back unchanged.
- **Seen:** `P1  2026-12-10  Whitmore Brothers Haulage  50.00  INV-2` under "Matched", and in `--export postings`, with no warning.
- No amounts have to agree for the money to move. With INV-2 at 70, the second month's `--export payments` has `P1,Whitmore Brothers Haulage,2026-12-10,50.00,`, so the first customer's name is gone from the files.

NOTES.md's second open question describes this for a cut that two customers share, and says that the row still reads back unchanged. It's listed as a bug because here the program knew whose money it was, and rewrote the row. README.md's row for 0.00 does prevent it, if it's added by hand.

### 2. "Invoice no. 1002" is ignored, and the payment is posted to another invoice
```
invoices   INV-1001,Ashby,2026-12-01,100
           INV-1002,Ashby,2026-12-02,250
payments   P1,Ashby,2026-12-10,100,Invoice no. 1002
```
- **Right:** unexplained, because "nothing adds up with what the reference names", as it is for `INV-1002`, `#1002` and `1002`. This is an instalment on an open invoice, and a match has everything that its reference names.
- **Seen:** matched to INV-1001, as certain, and posted. The same happens for `Invoice number 1002`, `inv no 1002` and `Inv. No. 1002`, and when INV-1002 is another customer's.

README.md warns of this wording only for closed numbers, and it isn't among NOTES.md's cases in which digits aren't a number.

### 3. An amount without cents, such as "£250", is read as an invoice number
```
invoices   INV-250,Ashby,2026-12-01,100
           INV-251,Ashby,2026-12-01,150
           INV-252,Ashby,2026-12-01,250
payments   P1,Ashby,2026-12-10,250,£250
```
- **Right:** uncertain, INV-252 or INV-250 + INV-251, as it is for `£250.00` or no reference. NOTES.md says that digits in an amount aren't a number, and SPEC.md that a tie is marked.
- **Seen:** matched to INV-250 + INV-251, as certain. `$250` does the same.
- If INV-250 is another customer's, `INV-252 £250` is unexplained, because "the reference names another customer's invoice". It should match INV-252.

Bugs 2 and 3 are in how references are read, which the stand-in for the old module does. An earlier ticket says that the old module's own answers don't change, so the owner may want a say in the cure.

### For the owner to decide
README.md or NOTES.md names each of these gaps. Each was tried, and could hurt. The first six end in a certain match, which is posted with no warning.

- **One customer's full name is another's cut.** With Whitmore Brothers and Whitmore Brothers Haulage each owing 100, a payment of 100 from `WHITMORE BROTHERS` settles the first one's invoice, whoever sent it.
- **Two customers share a cut, and one pays up.** A payment from `HARRINGTON BUILDIN` is unexplained while Harrington Building Supplies and Harrington Building Services both owe. Once Services has paid, it settles Supplies' invoice in a run on the exports.
- **A closed number is missed.** `900`, `Invoice no. 900`, `INV-1001/900`, `CN-9` and `R2026/15 R2026/14` were each given an open invoice that they don't name.
- **A double payment is carried forward.** Two payments quote `1001`, and a decision gives INV-1001 to the first. The second is unexplained, but next month it settles INV-1002, of the same amount.
- **A payment that's held back is released.** The exports don't record `P1,,`, so next month P1 gets the very match that the bookkeeper rejected.
- **Part of a number is read as the whole.** `INV-500A` settles INV-500.
- **A good reference is refused.** `invoice 01/12/2026` counts as a closed number, and `INV-1002 payment 100` names another customer's INV-100.
- **"Nothing adds up" can be untrue.** It was said of a payment for 30 of a customer's 60 invoices, when another payment named them all.
- **A formula reaches the export.** A payer's reference of `=1+1` is written as it is, and a spreadsheet may run it.

### What was tried, with no bug found
- 30,000 drawn customers against a separate search of every possibility, with ties, credit notes, rows for 0.00, references, decisions and cut names. Every verdict, match and "or" line agreed, and so did the exports and each customer's balance.
- 1,200 drawn customers with 15 to 70 documents, enough to cut searches short. Nothing panicked, and the proposals were always accepted as decisions.
- Odd amounts, dates, quotes, line endings, encodings, headings and control characters, empty and doubled files, a link, pipes, a full disk, and the postings given back as decisions.
- Cut names with double and non-breaking spaces, and with accents, in Greek and in Turkish. The Turkish ı doesn't match its capital, so `YILMAZ` isn't Yılmaz, and the payment is only left unexplained.
- Size, three runs at a time: 200,000 payments for one invoice took 4 s, and 100 customers with 40 documents and 8 payments each took 20 s. The slowest, at 107 s, was one customer with 3,000 invoices and 3,000 payments without references, which is more than a small business is likely to have.

## 2027-01-09, a second review, of commit 43526da
The code is the same as above, so bugs 1 to 3 stand. There are four more, each seen in the built program, and each ends in a wrong match that's posted as certain. Like bugs 2 and 3, they're in how references are read, so the owner may want a say in the cure.

### 4. A date such as "2027/01/08" is read as an invoice number
```
invoices   2027/001,Ashby,2027-01-02,100
           2027/002,Ashby,2027-01-03,100
payments   P1,Ashby,2027-01-08,100,2027/01/08
```
- **Right:** uncertain, 2027/001 or 2027/002, as it is for `2027-01-08`. NOTES.md says that digits in a date aren't a number, and SPEC.md that a tie is marked.
- **Seen:** matched to 2027/001, as certain. `2027.01.08` does the same.
- `2027/002 paid 2027/01/08` should match 2027/002, but is unexplained.
- With numbers like INV-2026, the year is read as one in `Dec 14, 2026`, `14 12 2026`, `2026/12/14` and `2026-12`, and that also made a tie certain. If INV-2026 is another customer's, `INV-2030 Dec 14, 2026` is refused for naming it.

### 5. "INV 1002" is ignored if an open credit note has the same digits
```
invoices   1001,Ashby,2026-12-01,100
           1002,Ashby,2026-12-02,250
           CN-1002,Birch,2026-12-03,-30
payments   P1,Ashby,2026-12-10,100,INV 1002
```
- **Right:** unexplained, because "nothing adds up with what the reference names", as it is without Birch's row. It's an instalment on 1002. The reference says that it means an invoice, and NOTES.md says that the reader tells invoices from credit notes.
- **Seen:** matched to 1001, as certain. `1002` does the same, though it's the invoice's whole number, and so does making the credit note Ashby's own.
- A payment of 250 with `Invoice 1002` should match 1002, but is told that "the reference quotes a number that isn't open".
- With INV-1001 and INV-1002 as the numbers, the same happens for `1002`, `invoices 1002` and `Invoice 1002`.

### 6. "Invoices 41 and 42" names only 41
```
invoices   41,Ashby,2026-12-01,100
           42,Ashby,2026-12-02,250
           43,Ashby,2026-12-02,200
payments   P1,Ashby,2026-12-10,300,Invoices 41 and 42
```
- **Right:** unexplained, since it's 50.00 short of what it names. That's the answer when the numbers are 141, 142 and 143.
- **Seen:** matched to 41 + 43, as certain. The same happens with INV-41, INV-42 and INV-43.
- A payment of 100 with `42`, `#42` or `Ref 42` is matched to 41. A test expects two digits by themselves to be ignored, but neither README.md nor NOTES.md says so, and numbers below 100 are likely in a small business.

### 7. A closed number is read as an open one of another series
```
invoices   INV-1001,Ashby,2026-12-01,40
           DEP-900,Ashby,2026-12-02,95
payments   P1,Ashby,2026-12-10,95,INV-900
```
- **Right:** unexplained, because "the reference quotes a number that isn't open", as it is if the other number is DEP-901. INV is one of the file's own series, and INV-900 is closed, so this may be a double payment. It isn't among the closed numbers that README.md says are missed.
- **Seen:** matched to DEP-900, as certain. Likewise `INV-015` settles INV-2027-015.

### For the owner to decide
Each of these follows from a rule in README.md or NOTES.md, and each was seen to end in a certain match with no warning.

- **A paid invoice that's listed at 0.00 isn't closed.** With INV-900 at 0.00 and INV-1001 at 95, a payment of 95 that quotes `INV-900` is matched to INV-900 + INV-1001. Without the row for 0.00, it's unexplained. A test expects this, but it's the double payment that the rule for closed numbers is meant to catch, in any ledger that lists paid invoices.
- **Another customer's number is forgotten.** Ashby quotes `2001`, which is Birch's INV-2001, and is unexplained. Birch pays that invoice. In a run on the exports, Ashby's payment settles INV-1001.
- **A reference that leaves an invoice out names it.** `all except INV-1003` was matched to a set that has INV-1003, though INV-1001 + INV-1002 added up too.
- **A range names only its ends.** `INV-1001 to INV-1003` was matched to INV-1001 + INV-1003 + INV-1004.
- **A cancelled invoice can be paid.** With INV-1 for 100 and CN-1 for -100, a payment of 100 settles INV-1.
- **A payment in advance goes to older invoices.** 250 is paid the day before an invoice for 250 is dated, and settles two older ones, for 100 and 150.

### What was tried, with no bug found
- The answers for 2,800 drawn customers with 12 to 160 documents, 894 of whose searches were cut short. Every match and "or" line added up and followed the references and dates. Where every payment was built from known documents, no certain match disagreed with those, and none was unexplained. No free match from the old module was overlooked, nor one from `--candidates` in the runs under 3 s.
- For those whose searches finished, shuffling the rows changed no verdict or certain match, and a run on the exports made nothing new certain.
- 30 odd decisions files, with misspelled, missing and repeated headings, short and long rows, and odd amounts. Each was read rightly or refused.
- Options in any order, odd file names, an empty environment, Python files in the current folder, starting by a link, closed streams, and 16 runs at once. A file that an export had been appended to, or written over, was refused.
- Speed, three or four runs at a time: months of daily fees, weekly lumps and double payments, and one customer with 800 invoices at a few prices, took under 2 s. 300 trade customers took 7 s, and one with 10,000 invoices that were paid by reference took 6 s. The slowest drawn customer took 8 s.
