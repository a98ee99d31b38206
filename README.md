# Which Invoices Were Paid
Customers often pay several invoices at once, and rarely say which. `paid` reads a month's open invoices and its payments, and works out which invoices and credit notes each payment settled. Where two explanations are equally good, it sets the payment aside for the bookkeeper to decide.

It replaces an older Python module, which took the first invoices that added up, and so could leave nothing for a later payment. `paid` still uses that module to read references, but it chooses for all the payments together.

## A month from start to end
Build the program with `stet build`, which needs Python 3.11 or later and a C compiler. That writes tmp/main, and the folder tmp/main.foreign, which has to stay beside it. Run the commands below from the top of the project. The program only prints, and never changes a file.

### 1. Read the report
You need two CSV files in UTF-8, each with a heading row, like those in sample/. Write dates as 2026-12-31, and amounts as 1250.40, all in one currency. Other columns are ignored.

- The invoices file has `number`, `customer`, `date` and `amount`. The amount is what's still open, and is negative for a credit note.
- The payments file has `id`, `customer`, `date`, `amount` and `reference`, which may be empty.

```
$ tmp/main sample/invoices.csv sample/payments.csv
Matched
P1  2026-12-14  Ashby Bakery    600.00  INV-1003
P2  2026-12-15  Birch Dental  1,475.05  INV-1004 + INV-1005 - CN-31
P3  2026-12-17  Cole & Sons     600.00  INV-1006 + INV-1008
P5  2026-12-21  Ashby Bakery    360.00  INV-1001

Set aside
P4  2026-12-18  Dunn Garage  500.00  uncertain  INV-1009
                                     or         INV-1010 + INV-1011

Unexplained
P6  2026-12-29  Cole & Sons  99.00  nothing adds up

What the old module chose instead
P1  2026-12-14  Ashby Bakery    600.00  INV-1001 + INV-1002
P2  2026-12-15  Birch Dental  1,475.05  no match
P5  2026-12-21  Ashby Bakery    360.00  no match

Comparison                   payments     money
Received                            6  3,634.05
Explained by the old module         3  1,700.00
Explained by this version           5  3,535.05
  certain                           4  3,035.05
  set aside                         1    500.00
Gain                                2  1,835.05
```

Of all the ways to match the month, the program takes one that explains the most money. Here the old module spent INV-1001 on P1, which left nothing for P5.

- A payment is **matched**, or certain, if every best way gives it the same match. Read [When a certain match can be wrong](#when-a-certain-match-can-be-wrong) before you rely on that.
- It's set aside as **uncertain** if an equally good way gives it another match, or none. One alternative is shown. Settle a customer's uncertain payments together, since they may compete for invoices.
- It's set aside as **unconfirmed** if there were too many combinations to try. The best match that was found is shown, if there is one.
- It's **unexplained** if no best way gives it a match, and the reason is shown.

Add `--candidates` to see what each payment could be, before any choice is made.

### 2. Decide the rest
A file of decisions settles a tie, enters an instalment or a short payment, or rejects a chance match. Each row puts part of a payment against an invoice, or a negative amount against a credit note. An empty amount means the whole invoice or credit note, and a row with neither number nor amount, such as `P6,,`, holds the payment back.

```
$ cat sample/decisions.csv
payment,number,amount,note
P4,INV-1009,,Dunn confirmed it by phone
P6,INV-1007,90.00,half now and half in January
$ tmp/main --decisions sample/decisions.csv sample/invoices.csv sample/payments.csv
Decided
P4  2026-12-18  Dunn Garage  500.00  INV-1009
P6  2026-12-29  Cole & Sons   99.00  INV-1007 (90.00), 9.00 left over

Matched
P1  2026-12-14  Ashby Bakery    600.00  INV-1003
...
```

A decided payment gets just its rows, whatever the dates or its reference say. The other payments are then matched to what's left, so a second instalment can match the rest of an invoice. A decision that can't be right, such as one for another customer's invoice, is refused.

To save typing, you can export the first match of each payment that's set aside. Once you've checked that file, you can give it as the decisions.

```
$ tmp/main --export proposals sample/invoices.csv sample/payments.csv
payment,date,customer,number,amount
P4,2026-12-18,Dunn Garage,INV-1009,500.00
```

### 3. Close the month
The postings are for your accounts. They have the decisions and the certain matches, and nothing that's set aside.

```
$ tmp/main --decisions sample/decisions.csv --export postings sample/invoices.csv sample/payments.csv
payment,date,customer,number,amount
P1,2026-12-14,Ashby Bakery,INV-1003,600.00
...
P4,2026-12-18,Dunn Garage,INV-1009,500.00
P5,2026-12-21,Ashby Bakery,INV-1001,360.00
P6,2026-12-29,Cole & Sons,INV-1007,90.00
```

Two more exports have what the postings leave of each invoice and each payment. They start next month: add the new rows to them, and go back to step 1.

```
$ tmp/main --decisions sample/decisions.csv --export invoices sample/invoices.csv sample/payments.csv > tmp/invoices.csv
$ tmp/main --decisions sample/decisions.csv --export payments sample/invoices.csv sample/payments.csv > tmp/payments.csv
$ cat tmp/invoices.csv
number,customer,date,amount
INV-1002,Ashby Bakery,2026-12-03,240.00
INV-1007,Cole & Sons,2026-12-08,90.00
INV-1010,Dunn Garage,2026-12-12,275.00
INV-1011,Dunn Garage,2026-12-14,225.00
$ cat tmp/payments.csv
id,customer,date,amount,reference
P6,Cole & Sons,2026-12-29,9.00,
$ echo "P7,Cole & Sons,2027-01-08,90.00,INV-1007 second half" >> tmp/payments.csv
$ tmp/main tmp/invoices.csv tmp/payments.csv
Matched
P7  2027-01-08  Cole & Sons  90.00  INV-1007

Unexplained
P6  2026-12-29  Cole & Sons  9.00  nothing adds up
...
```

The exit code is 0 if all went well, 1 if the Python module failed, 2 for a mistake in the command or the files, and 3 if output was lost. It's 101 after a panic, or if Python crashes or returns something other than lists of numbers.

## How it matches
This is an outline, and NOTES.md has the exact rules.

**Names.** Case doesn't matter in a customer's name. The bank keeps only the first 18 characters, so a payment from `HARRINGTON BUILDIN` is taken as Harrington Building Supplies'. If two customers share that cut, the payment is unexplained until you type the full name.

**References.** A match has everything that its reference names, and the customer's other payments can't have those. Case, punctuation and leading zeros don't matter, so "inv 0042" names INV-42, and "Invoices 41 and 42" names both. Dates such as "2027-01-08", "2027/01/08", "2027.01.08", "Dec 14, 2026" and "14 Dec 2026" are passed over, and so are digits that touch £, $ or €.

**Closed numbers.** If a reference quotes a number that isn't in the invoices file, such as "INV-900", the payment may be a second one for an invoice that's already paid. So it can only be matched to exactly the open numbers that it names.

**Amounts.** The rest of a match is dated on or before the payment, and has no part that cancels out, such as an invoice and its full credit note.

## When a certain match can be wrong
The program only knows what's in this month's files, and reading a reference is a guess. In each of these cases, a wrong match can be posted with no warning. A decision overrules it.

**The payer is taken for another customer.**
- If two customers share a cut and one isn't in the invoices file, a payment under that cut is taken as the other's. To prevent that, give the one with nothing open a row with just their name, such as `,Whitmore Brothers,,`. The exported invoices have those rows for any two who are both in the file. They forget a paid-up customer who shares no cut, so list them again if you add one who does share it.
- A name that's one customer's in full stays theirs, even if it's also another's cut.

**An open number is missed.**
- One or two digits name nothing in "42" or at the end of "Invoices 41 42". Nor do digits after most other words, as in "Order no 1002". Digits that two invoices share name neither, and after "less" or in a list of credit notes, so do those that an invoice shares with a credit note.
- "Invoices 10/11/12" and "Invoice 12 Dec 2026" are taken for dates, and so is the second number in "2027/01/07 2027/01/08". Digits straight after a date or an amount are passed over outside a list, as in "£250 1002".
- A range such as "INV-1001 to INV-1003" names only its ends.

**Something else is read as an open number.**
- That can be a date or an amount in another form, such as "2027/1/8", "Sept 14, 2026", "£ 250" or "payment 250". It can also be a date whose year is before 1900 or after 2099, or a count, as in "Invoice 41, 2 boxes".
- The letters aren't always checked, so a closed "INV-900" can be read as an open DEP-900, and "INV-500A" as INV-500.
- "All except INV-1003" names INV-1003.

**A closed number is missed,** so a second payment for a paid invoice settles another one.
- It's missed in "900", "order 900", "invoices 900", "invoice no. 900" and "INV-1001/900". It's also missed if no open number begins with its letters, or if its first digits are in an open number that's named, as in "R2026/15 R2026/14" or "CN-31 INV-31".
- A number that's listed at 0.00 isn't closed, so leave paid invoices out of the file.

**The amounts agree by chance.**
- A payment in advance can settle older invoices, and one without a reference can settle an invoice that a credit note cancelled.
- The exports don't record decisions or reasons. A payment that was held back, left over or unexplained may be matched next month, unless you decide it then.

## Other limits
- A search stops after a fixed number of steps. That has been seen with 30 invoices and credit notes and 4 payments, with 26 and 2 payments, with 20 invoices for round amounts, and with 15 that 50 payments compete for. The payments that compete in that search are then set aside, and a tie among them says that there may be a better match.
- With too many combinations, a payment can be told "nothing adds up" when what adds up is named by another payment.
- A date, an amount, a mistyped number or an open one that can't be made out may be taken for a closed number, as in "invoice 14/12/2026". That can leave the payment unexplained.
- The exports read back unchanged, so a cell that looks like a formula isn't escaped, and a spreadsheet may run it.
- The real old module wasn't supplied, so legacy/invoice_matcher.py stands in for it. To use another, put it there, and adapt the two calls in src/old_module.py. The tests in src/old_module.tests then show where it reads a reference differently. It runs in a sandbox, with no access to your files or the network.

## What's proved, and what's only tested
The proofs cover one run, from after the files and references are read to the result that the report and the exports are printed from. So they take on trust whose payment it is, and what its reference names.

**These rules are checked on every run, by checks that are proved.** The search only proposes matches. If it broke one of the rules, the program would stop and print nothing, and it's only tested that it never does.
- Each match adds up to the cent, and a payment never settles another customer's invoice.
- No invoice or credit note is used twice, or after decisions used it up. The check refuses no match that keeps these rules, unless its payment already has one.
- An "or" line differs from the match above it. Unless it's "no match", it adds up, is the payer's own, and has nothing twice, used up or in a certain match. It may still clash with another payment that's set aside.
- A payment that was found to quote a closed number gets nothing that it doesn't name, in its match or its "or" line.
- A certain payment has a match, and an unexplained one has none.
- The decisions, and before any export the postings and proposals together, never cross customers or take more than a document's or a payment's amount.

**These are proved.**
- Every payment gets one verdict, and it's uncertain if the search gave an alternative. It's only certain if the search finished with no alternative, or if its match is just what its reference names. It's only unexplained if its list of candidates was finished and empty, or a finished search gave it no match and no alternative.
- Payments that were found to compete for an invoice or a credit note are searched together. Finding what each could use is only tested.
- In the table where names are looked up, a listed customer's full name stands for them, and so does a cut that no other listed customer has. No other name stands for anyone. A customer who has another's cut, as a cut or in full, still has it among the names that are chosen for next month. Cutting and comparing names, and filling in each payment's name from the table, are only tested.
- What's left to match is just the undecided payments, and each document less what the decisions take. Nothing is posted but the decisions and documents from certain matches, and nothing more is posted or proposed for a decided payment.
- No cent is made or lost: each customer owes the same in what's carried forward as in the given files. That's proved of their totals, and the amount in each row is only tested.

**The rest is only tested.**
- The search follows references and dates, explains the most money, finds every tie, and knows when it was cut short. It's compared with trying every possibility, on 3,000 small months and on hundreds of customers with 15 to 30 documents. The reasons for unexplained payments are compared on those small months.
- A match by reference alone is only certain if none of the customer's other payments names the same documents. A search that's cut short only puts the payments that compete in doubt.
- Decisions are read and refused as a plain model says, on 9,000 small months.
- The report, `--candidates` and the exports show the result. They're read back for thousands of small months, and all but `--candidates` for one of 6,000 payments whose true matches are known. Candidates don't get the checks above.
- A cut name gets the same answers as the full name. The exports read back unchanged, and no payment changes hands in a run on them, for 500 months with names that clash.
- Reading the files and the references is tested on examples and drawn cases, and the exit codes on examples. The commands on this page are run too.

To check it all, run `stet prove --thorough` and then `stet test --thorough --scripts`.
