# Notes

## Rules that must always hold
The bookkeeper's decisions are posted first, and aren't matches. So the rules about matches cover the payments that aren't decided, and what the decisions leave of each document.

1. Each match adds up to the cent.
2. No invoice or credit note is used twice, and no payment is matched twice. A document that decisions used up is in no match, "or" line or candidate.
3. A payment never settles another customer's invoice.
4. A match is never certain if an equally good way of matching the month treats that payment differently, or if the search stopped before it could tell. When an equally good alternative is found, the match is marked as uncertain.
5. No payment is stranded by an earlier choice: unless the search is cut short, the matches explain as much money as any could that follow the references and dates.
6. A tie from a search that stopped early says so. A payment is only unconfirmed, or said to have stopped early, because of its own search or that of payments that it competes with.
7. A bookkeeper may post an alternative, so it differs from the match shown. Unless it's "no match", it adds up, is the payer's own, has nothing twice and takes nothing from a certain match.
8. A payment that quotes a closed number is never given anything that it doesn't name, in a match, an "or" line or `--candidates`, even when a search is cut short.
9. A decided payment gets just its rows. What they leave over isn't matched, and its reference keeps nothing from other payments.
10. No cent is made or lost: for each customer, the exported invoices less the exported payments equal the given invoices less the given payments.
11. Nothing that's set aside is posted. Postings and proposals together never take more than a document's or a payment's amount, or cross customers.
12. The exported invoices and payments read back unchanged. In a run on those alone, every payment is the same customer's as before, or still nobody's.
13. A payment that's recognized by its cut name gets just the answers that it would get under the full name, and cut names change no other payment's name.
14. A reference that ends in an open number names just the same when a space and a date or an amount, in the forms that README.md gives, follow it. That holds even where numbers look like dates, so with both open, "2027/01/07 2027/01/08" names only the first.

## Other rules

### The files
- The files are the month: no row is left out for its date, and only a row of empty cells is skipped. An incomplete row is refused, unless it's an invoices row with just a name, which isn't a document and only counts for looking up names.
- A payment of zero or less is refused, and so are files whose amounts together don't fit in 64 bits of cents.
- Giving `--decisions` or `--export` twice, or `--export` with `--candidates`, exits with 2.

### Names
- Customers' names that differ only in case, outer spaces or how an accent is encoded are one customer, who is shown and exported as first spelled, even by a row with just a name. Invoice numbers or payment ids that differ only so are refused as repeats.
- A name is cut after its outer spaces are dropped, and before case is ignored. Spaces inside it count, but one at the end of the cut is dropped, and no shorter or longer start of the name will do. A character is what a person sees as one, so a letter with its accent is one, ß is one and SS is two. Each spelling in the invoices file has its own cut.
- A payment that's recognized by its cut is shown, exported and given to the old module under the full name. A cut that two customers share is neither's whatever the reference or the amount, since a guess could break rule 3. That payment keeps its name, and its reason is "the customer has no invoices".
- For rule 12, the exported invoices end in a row with just the name of each customer who has nothing open and shares a cut, in the order first listed. Where a letter like ß makes cuts differ, there's also one for a second spelling whose own cut is shared, even if the customer has something open, and for a paid-up customer whose full name is another's cut.

### References
- A reference is believed fully. A payment whose reference can't be honored is left unexplained, even if other invoices add up to it. What it names is still kept from the customer's other payments, even if it also names what a decision settled.
- A payment whose reference names another customer's invoice is left unexplained. That reason, and the one for an unknown customer, come before the one for what a decision settled, and then the one for a closed number.
- References and customers are looked up in the whole invoices file, even where decisions used a document up.
- A reference quotes a closed number if it has the word "invoice", or the letters that begin some number in the invoices file, as a whole run of letters in any case, and then digits that aren't a run of digits in any open number that it names. Anything but a letter or a digit may come between, and leading zeros don't count. So an open number that the reader can't make out counts as closed.

### The stand-in's reading of references
The old module's own matches use this reading too.
- A number's last digits will do after "invoice", "invoices", "inv" or "invs". After the first three, "no", "nos", "nr", "number" and "numbers" are passed over. Three or more digits will also do at the start, after other digits, or after "and", "for", "less", "payment" or "ref".
- "Invoice", "invoices" and "inv" begin a list, which is joined by commas, slashes, "&" or "and", and in which each number is read however short. It goes on past a closed number's digits, a date, an amount or another open number in full, and ends at any other word or mark but #. "Invoice 71, 2nd part" and "Invoice 71, 1,250" name only 71.
- Digits alone aren't a number at the end of another year's number, or if they'd be a credit note in a list of invoices, or the reverse. For that, a credit note is known by CN, CR, CRN, CM or CREDIT.
- Digits that one invoice shares with any credit notes name the invoice, but after "less", or in a list of credit notes, they name none. Here a negative amount makes a credit note too, even if a decision used it up.
- A date's month may be in English, in three letters or in full, and its comma is optional. "14/12/2026", "12/2026" and "250.00" are passed over too. In a list, digits between slashes are a date only if they could be one, or look like "15/2026", so "INV-41/42/43" names each.
- "2027/01/08" and "Dec 14, 2026" are only dates with a likely day and month, and a year from 1900 to 2099, so "INV-1001/02/03" names INV-1001. "INV-12 Dec 2026" names INV-12. A date that spells a whole open number names it, except where rule 14 says otherwise.

### The search
- "Equally good" means explaining as much money. Fewer or older invoices don't make an explanation better, so a tie is set aside and not guessed at.
- Nothing is matched to part of what's left of an invoice.
- A payment with no candidates is told "what adds up is named by another payment" if it would have one but for what other payments' references keep from it. If there are too many combinations to tell, it's told "nothing adds up", or "nothing adds up with what the reference names".
- Payments compete if their candidates could share an invoice or credit note, directly or through other payments. Each group that competes is searched with steps of its own, and the same files always give the same report. If a search stops early but has found a tie with its best so far, that payment is uncertain and not unconfirmed.
- When there are too many combinations to list, runs of consecutive invoices and credit notes are tried too. Such a run may have a part that cancels out, and its match is always set aside.
- A payment whose candidates couldn't all be listed competes for all that it might use. That's what it names, and any invoice or credit note that its date and the references allow, unless the amount rules that out: an invoice that's too large even after every such credit note, or the reverse.
- A search that's cut short also tries those of the old module's matches that follow the references and dates, so it explains at least as much. If it explains just as much, a payment that they treat differently is uncertain.
- However early a search stops, a payment isn't left without a match, or without an "or" line, while the old module or `--candidates` has one for it that no other payment's match needs.
- The gain can be negative, since the old module may match a payment against a reference or a date. An old match that breaks rule 1, 2 or 3 isn't counted.

### Decisions and exports
- A decision's amount may be 0.00, which takes nothing and is still shown and exported. A document for 0.00 is only used up if a decision names it, and is never among the exported invoices.
- A row that holds a payment back may be repeated, or stand beside other rows for that payment, which are still posted.
- Decisions are refused for an unknown payment or number, an amount without a number, another customer's document, an amount of the opposite sign, the same payment and number twice, rows that take more than a document's amount, or a payment whose rows add up to more than it or to less than zero. The message names the payment or the number, and only one mistake is reported. Ids and numbers ignore case.
- Apart from "Decided" and "Received", which count each payment in full, the report and `--candidates` leave out decided payments. A payment that names a document that decisions used up is unexplained.
- A payment that's set aside with "no match" on its first line has no proposal, since its "or" line may need another payment's documents.
- An export's rows are oldest first, by payment and then by document, and in file order within a date. Postings and proposals have the payment's date.
- Apart from customers' names, an export's text is as it was read, even a control character. Its lines end in LF.
