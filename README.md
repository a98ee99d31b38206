# Which Invoices Were Paid
`paid` works out which invoices and credit notes each of a month's payments settled. The bookkeeper's old Python module still reads the references. But where that module takes the first combination that adds up, `paid` chooses for all the payments together, so an early choice doesn't strand a later payment.

## Running it
Building needs Python 3.11 or later and a C compiler. Keep tmp/main.foreign beside the program.

    stet build
    tmp/main sample/invoices.csv sample/payments.csv

```
Matched
P1  2026-12-14  Ashby Bakery    600.00  INV-1003
P2  2026-12-15  Birch Dental  1,475.05  INV-1004 + INV-1005 - CN-31
P3  2026-12-17  Cole & Sons     600.00  INV-1006 + INV-1008
P5  2026-12-21  Ashby Bakery    360.00  INV-1001

Set aside
P4  2026-12-18  Dunn Garage  500.00  uncertain  INV-1009
                                     or         INV-1010 + INV-1011

Unexplained
P6  2026-12-29  Cole & Sons  99.00  nothing adds up

What the old module chose instead
P1  2026-12-14  Ashby Bakery    600.00  INV-1001 + INV-1002
P2  2026-12-15  Birch Dental  1,475.05  no match
P5  2026-12-21  Ashby Bakery    360.00  no match

Comparison                   payments     money
Received                            6  3,634.05
Explained by the old module         3  1,700.00
Explained by this version           5  3,535.05
  certain                           4  3,035.05
  set aside                         1    500.00
Gain                                2  1,835.05
```

To see what each payment could be, before any choice is made:

    tmp/main --candidates sample/invoices.csv sample/payments.csv

The files are UTF-8 CSV with a heading row, and other columns are ignored. Dates are written as 2026-12-31, and amounts as 1250.40, all in one currency.

| File | Columns |
|-|-|
| Invoices | `number`, `customer`, `date` and `amount`, which is what's still open. It's negative for a credit note. |
| Payments | `id`, `customer`, `date`, `amount` and `reference`, which may be empty |
| Decisions, which is optional | `payment`, `number` and `amount`, as below |

In the invoices file, a row with just a name, such as `,Whitmore Brothers,,`, lists a customer who has nothing open. It isn't a document, and only counts for looking up names. Any other incomplete row is refused.

The exit code is 0 if the report or export was printed, 1 if the Python module failed, 2 for a mistake in the command or the files, and 3 if output was lost. It's 101 after a panic, which is also how it ends if Python crashes or returns something other than lists of numbers. No file is changed.

## Names that the bank has cut short
The bank keeps only the first 18 characters of a payer's name, so a payment from `HARRINGTON BUILDIN` is taken as Harrington Building Supplies'. It gets the same answers as under the full name, which is what the report, `--candidates` and the exports show, and what the old module is given.

- Case, outer spaces and how an accent is encoded make no difference, and a letter with its accent is one character. Spaces inside the name count, but one at the end of the cut is dropped, as in `WHITMORE BROTHERS`.
- Only that one cut counts, so `HARRINGTON BUILDI` and `HARRINGTON BUILDING` are unknown customers.
- If two customers in the invoices file have the same cut, it's neither's. The payment keeps its name, and is unexplained because "the customer has no invoices", until you type the full name.
- A name that's one customer's in full stays theirs, even if it's also another's cut.

The program only knows the customers in this month's invoices file. **If two share a cut and one isn't in the file, a payment under that name is taken as the other's.** To prevent that, give the one who has nothing open a row with just their name. The exported invoices have those rows for any two who are both in the file.

## Decisions
To settle a tie, enter an instalment or a short payment, or reject a chance match, give a file of decisions:

    tmp/main --decisions decisions.csv invoices.csv payments.csv

```
payment,number,amount,note
P1,INV-1001,200.00,a first instalment
P4,INV-1009,,the whole invoice
P6,,,held back
```

Each row puts that much of a payment against a document, negative for a credit note. An empty amount means the document's whole amount. A row with neither number nor amount posts nothing and holds the payment back. Ids and numbers ignore case.

A payment with any row is decided. It gets just its rows, whatever the dates or its reference say, and its reference keeps nothing from other payments. What its rows don't use is left over, and isn't matched. The report then begins with those payments, and shows a part of a document in brackets:

```
Decided
P1  2026-12-14  Ashby Bakery  600.00  INV-1001 (200.00), 400.00 left over
P4  2026-12-18  Dunn Garage   500.00  INV-1009
P6  2026-12-29  Cole & Sons    99.00  no match, 99.00 left over
```

Decisions are posted first, and aren't matches. The rest of the report, `--candidates` and the old module's matches cover only the other payments and what's left of each document, so a second instalment can match an invoice's remainder. In the comparison, "Received" still counts every payment, and "Decided" counts the decided ones in full. References and customers are still looked up in the whole invoices file. A document that decisions used up is in no match, and a payment that names one is unexplained, because "the reference names what a decision settled".

These are mistakes, which exit with 2 and name the number or the payment:
- an unknown payment or number, or an amount without a number
- another customer's document, or an amount of the opposite sign
- the same payment and number twice
- rows that together take more than a document's amount
- a payment whose rows add up to more than it, or to less than zero

## Closing the month
`--export KIND` prints a CSV in place of the report, with or without decisions. It can't be used with `--candidates`.

    tmp/main --decisions decisions.csv --export invoices invoices.csv payments.csv > next-invoices.csv

| KIND | Columns | Rows |
|-|-|-|
| `postings` | `payment,date,customer,number,amount` | Each document of each decided or certain payment, with the payment's date and the amount used |
| `proposals` | The same | Likewise for the match on the first line of each payment that's set aside, to be checked and added to the decisions |
| `invoices` | `number,customer,date,amount` | Each document with anything left after the postings, at that amount. Then a row with just the name of each customer who has nothing left open and has the same cut as another, in the order first listed |
| `payments` | `id,customer,date,amount,reference` | Each payment with anything left after the postings, at that amount |

Rows are oldest first, by payment and then by document, and in file order within a date. The proposals can be given as decisions just as they are. To add them to another decisions file, line up the columns.

The last two exports start next month, and read back unchanged. So a cell that looks like a formula isn't escaped, and a spreadsheet may run it. They don't record decisions: a payment that was held back, or has something left over, may be matched next month unless it's decided again. In a run on those two files alone, every payment is the same customer's as before, or still nobody's. A customer who has paid up and shares no cut is forgotten, so list them again if you add one who does share it.

## How it chooses
- A match has everything that the payment's reference names. What a customer's reference names is kept from that customer's other payments.
- The rest of a match is dated on or before the payment, and has no part that cancels out, such as an invoice and its full credit note.
- A payment that quotes a closed number, as below, can only be matched to exactly the open numbers that it names.
- Of all the ways to match the month, it takes one that explains the most money.

| A payment is | When |
|-|-|
| matched | Every best way gives it this match. |
| set aside as uncertain | An equally good way gives it another match, or none. One alternative is shown. Settle a customer's uncertain payments together, since they may compete for invoices. |
| set aside as unconfirmed | There were too many combinations to try, for it or for a payment that it competes with. The best match found is shown, if there is one. |
| unexplained | No best way gives it a match. The reason is shown. |

A payment with no candidates is told "what adds up is named by another payment" if it would have one but for what other payments' references keep from it. If there are too many combinations to tell, it's told "nothing adds up" or "nothing adds up with what the reference names" instead, so those two can be untrue for a customer with many invoices.

Payments compete if their candidates could share an invoice or credit note, directly or through other payments. One whose candidates couldn't all be listed competes for everything that it might use. Each group that competes is searched by itself, so a search that's cut short puts no other payment in doubt.

How soon a group's search is cut short depends on the amounts and the payments too. It has been seen with 30 open invoices and credit notes and 4 payments, with 26 and 2 payments, with 20 invoices for round amounts, and with 15 that 50 payments compete for. A payment that's known to have a tie is then shown as uncertain, with a third line which says that the search stopped early. Its two matches are as good as each other, but there may be a better one than either.

## How references are read
Reading a reference is a guess, and **if a number is missed or misread, a wrong match can be posted as certain.** The old module shares this reading.

- Case, punctuation and leading zeros don't matter, so "inv 0042" names INV-42.
- A number's last digits will do after "invoice", "invoices" or "inv", and "no", "nos", "nr", "number" or "numbers" after one of those is passed over. "Order no 1002" names nothing.
- In a list that begins with one of those three words, and is joined by commas, slashes, "&" or "and", each number is read however short, unless it's in a date or an amount. So "Invoices 41 and 42" and "INV-41/42/43" name each, but "Invoices 10/11/12" is a date, and "Invoice 41, 2 boxes" names 2. Elsewhere, one or two digits alone name nothing, as in "42" or the end of "Invoices 41 42".
- Digits that could mean two invoices name neither. If one invoice and any credit notes share them, they name the invoice, but after "less", or in a list of credit notes, they name none.
- Digits that touch £, $ or € are an amount, and name nothing. Nor do the parts of a date: "2027-01-08", "2027/01/08", "2027.01.08", "Dec 14, 2026" or "14 Dec 2026", with or without the comma, and with the English month in three letters or in full. "14/12/2026", "12/2026" and "250.00" are passed over too. So are digits alone that come straight after any of these outside a list, as in "£250 1002".
- "INV-12 Dec 2026" names INV-12, but "Invoice 12 Dec 2026" is a date. A date that spells a whole open number names it, unless it follows the end of another and a space.
- **Other dates and amounts can be read as numbers,** such as "2027/1/8", "Sept 14, 2026", "£ 250" and "payment 250". So can a year before 1900 or after 2099 in "2027/01/08" or "Dec 14, 2026", which lets "INV-1001/02/03" name INV-1001.
- **The letters before the digits aren't always checked,** so a closed "INV-900" can be read as an open DEP-900.
- **A number that's listed at 0.00 isn't closed,** so a second payment that quotes it can settle another invoice too. Leave paid invoices out of the file.

## Closed numbers
The invoices file only has what's open, so a number that's closed has to be guessed at. A reference quotes one if it has both of these:
- The word "invoice", or the letters that begin some number in the invoices file, as a whole run of letters in any case.
- Next, after nothing but spaces or punctuation, a run of digits that isn't a run of digits in any open number that this reference names. Leading zeros don't count.

So "inv 0900" and "Invoice #900" quote one, and "INV-1001 replaces INV-900" can only be matched to INV-1001. If what's named doesn't add up, the payment is unexplained, because "the reference quotes a number that isn't open".

The rule misses some closed numbers, and **such a payment can still be matched, as certain, to another invoice:**
- Digits alone or after another word, as in "900", "order 900", "invoices 900" and "invoice no. 900", or later in a list, as in "INV-1001/900".
- Letters that no open number begins with, such as "CN-9" when no credit note is open.
- A number whose first digits are in an open one that's named, as in "R2026/15 R2026/14" or "CN-31 INV-31".

It also takes some other things for a closed number: a date or an amount, as in "invoice 14/12/2026", a mistyped number, and an open one that the old module can't make out.

## The old module
legacy/invoice_matcher.py is a stand-in, since the real module wasn't supplied, and it stays as the old module. Its reading is described above. To use another, put it there, and adapt the two calls in src/old_module.py. The tests in src/old_module.tests then show where it reads a reference differently. It runs in a sandbox, with no access to your files or the network.

## What's proved, and what's tested
The proofs cover one run. They start after the files and references are read, and stop at the finished result that the report and the exports are printed from. So they take two things on trust:
- **Whose payment it is.** Below, a payment's customer is the one that its name was taken for, among those in this month's invoices file. That may not be who sent it, or whose it was last month.
- **What a reference names.** If a number is missed or misread, a wrong match can still be certain.

**Checked on every run, by checks that are proved.** The search only proposes. If it proposed something that breaks one of these rules, the program would stop with a panic, and print no report. That the search never does so is only tested.
- Each match adds up to the cent, and a payment never settles another customer's invoice.
- No invoice or credit note is in two matches, or twice in one. One that decisions used up is in none.
- The check of those two rules accepts every match that keeps them, unless its payment already has one. The old module's matches get the same check, but those that fail are just not counted.
- An "or" line differs from the match above it. Unless it's "no match", it adds up to the cent, is the payer's own, has nothing twice or used up, and has nothing that a certain match uses. It may still clash with another payment that's set aside.
- A payment that was found to quote a closed number has nothing that it doesn't name, in its match or its "or" line.
- A certain payment has a match, and an unexplained one has none.
- Before any export, the postings and proposals together take no more than a document's or a payment's amount, and don't cross customers. The decisions go through the same check on every run, where breaking it is a mistake in the file.

**Proved,** of the table in which payers' names are looked up. Listing the customers in the invoices file, cutting and comparing names, and giving each payment its name from the table are only tested.
- A listed customer's full name stands for that customer, even if it's also another's cut.
- A cut name stands for its customer if no other listed customer has it, as a cut or in full.
- No other name stands for anyone. So a cut that two listed customers share is neither's, unless it's the full name of one.
- If a listed customer has another's cut, as a cut or in full, they still have it among the names that are chosen for next month's invoices file. Writing those names, and leaving other customers out, are only tested.

**Proved,** of how the search's answers reach the finished result:
- Every payment gets one verdict, and recording one payment never changes another's verdict or match.
- If the search gives an alternative, the payment is uncertain, with that alternative. It only counts as a finished tie if the search said that it had finished.
- Payments that were found to compete for an invoice or credit note are searched in one group. Finding what each could use is only tested, and so is keeping other payments out of the group.
- A match is certain only if the search gave no alternative, and said that it had finished for the payment's whole group.
- The one exception is a match that's just what its reference names, which is certain without a search. That none of the customer's other payments names the same documents is only tested.
- A payment is unexplained only if its list of candidates was finished and empty, or a finished search gave it no match and no alternative.

**Proved,** of decisions and closing the month. Reading the decisions is only tested: which payment, document and amount a row means, and that a row with no number holds its payment back.
- What's left to match is just the payments that aren't decided, and each document at its amount less what the decisions take.
- No cent is made or lost: for each customer, the invoices that are carried forward less the payments that are carried forward equal the given invoices less the given payments. That's proved of each customer's totals. The amount in each row, and writing it as CSV, are only tested.
- Nothing that's set aside is posted. The postings are the decisions' rows, and otherwise only documents from a certain payment's match. Nothing more is posted or proposed for a decided payment. That every certain match is posted in full, and every other match proposed, is only tested.

**Only tested:**

| What | How |
|-|-|
| The search follows references and dates, explains the most money and finds every tie, and an alternative is equally good | Against trying every possibility, on 3,000 small months and on 480 customers with 15 to 30 documents |
| The search knows when it was cut short, so what's certain or unexplained is so | The same way, with few steps allowed, on 3,000 small months and 240 of those larger customers |
| A payment's verdict and match don't depend on the searches of payments that it doesn't compete with | By taking those out of the running, on 3,000 small months |
| After it's cut short, an alternative is as good as the match shown, the old module's matches are used if they do better or tie, and no known match that's free is overlooked | On 3,000 small months |
| `--candidates` prints every candidate and nothing else. If it says that there may be more, those that it prints still add up and follow the references and dates. They don't get the checks above | Its lines are read back, on 3,000 small months |
| The report and the comparison show the finished result | They're read back, on 2,000 small months, and on a month of 6,000 payments whose true matches are known |
| The reason that a payment is unexplained | Against trying every possibility, on 3,000 small months |
| Decisions are only refused for the mistakes above, and a payment and number can't be given twice | Against a plain model, on 9,000 small months with drawn decisions. Unknown ids and numbers, and the messages, by examples |
| The four exports have the decisions, the matches and what's left | They're read back, for those of the 9,000 whose decisions are allowed, and for the month of 6,000 payments |
| Exported invoices and payments read back unchanged, whatever their text | Drawn rows, and every cell made of up to three of 15 awkward pieces |
| In a run on the exports, every payment is whose it was, or still nobody's | The command is run on its own exports twice over, for 500 drawn months with names that clash. Which rows list a name, and their order, by examples |
| The section "Decided" and its row in the comparison, and the order of the postings | Examples |
| Which name each payment gets | Examples, and against a plain model, on 3,000 drawn sets of names that often clash |
| A cut name gets the same answers as the full name | The report, `--candidates` and the four exports are compared, on a month of 6,000 payments with decisions |
| Which references quote a closed number | Examples |
| A date or an amount after an open number and a space changes nothing | Drawn numbers in 28 styles, each with a drawn date and amount in every form |
| Headings, the values that a row can hold, and the rest of the stand-in's reading of references | Examples, and drawn cases |
| The rest of reading the files, and the exit codes | Examples |
