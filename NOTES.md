# Notes

## Rules that must always hold
The bookkeeper's decisions are posted first, and aren't matches. So the rules about matches cover the payments that aren't decided, and what the decisions leave of each document.

1. Each match adds up to the cent.
2. No invoice or credit note is used twice, and no payment is matched twice. A document that decisions used up is in no match, "or" line or candidate.
3. A payment never settles another customer's invoice.
4. A match is never certain if an equally good way of matching the month treats that payment differently, or if the search stopped before it could tell. When an equally good alternative is found, the match is marked as uncertain.
5. No payment is stranded by an earlier choice: unless the search is cut short, the matches explain as much money as any could that follow the references and dates.
6. A tie from a search that stopped early says so. A payment is only unconfirmed, or said to have stopped early, because of its own search or that of payments that it competes with.
7. A bookkeeper may post an alternative, so it differs from the match shown. Unless it's "no match", it adds up, is the payer's own, has nothing twice and takes nothing from a certain match.
8. A payment that quotes a closed number is never given anything that it doesn't name, in a match, an "or" line or `--candidates`, even when a search is cut short.
9. A decided payment gets just its rows. What they leave over isn't matched, and its reference keeps nothing from other payments.
10. No cent is made or lost: for each customer, the exported invoices less the exported payments equal the given invoices less the given payments.
11. Nothing that's set aside is posted. Postings and proposals together never take more than a document's or a payment's amount, or cross customers.
12. The exported invoices and payments read back unchanged. In a run on those alone, every payment is the same customer's as before, or still nobody's.
13. A payment that's recognized by its cut name gets just the answers that it would get under the full name, and cut names change no other payment's name.
14. A reference that ends in an open number names just the same when a space and a date or an amount, in the forms that README.md gives, follow it. That holds even where numbers look like dates, so with both open, "2027/01/07 2027/01/08" names only the first.

## Other rules

### The files
- The files are the month: no row is left out for its date, and only a row of empty cells is skipped.
- A payment of zero or less is refused, and so are files whose amounts together don't fit in 64 bits of cents.
- Giving `--decisions` or `--export` twice exits with 2.

### Names
- Customers' names that differ only in case, outer spaces or how an accent is encoded are one customer, who is shown and exported as first spelled, even by a row with just a name. Invoice numbers or payment ids that differ only so are refused as repeats.
- A name is cut after its outer spaces are dropped, and before case is ignored. A character is what a person sees as one, so ß is one and SS is two, and each spelling in the invoices file has its own cut. A cut that two customers share is neither's whatever the reference or the amount, since a guess could break rule 3.
- Where a letter like ß makes cuts differ, rule 12 needs more rows with just a name in the exported invoices. There's one for a second spelling whose own cut is shared, even if the customer has something open, and one for a paid-up customer whose full name is another's cut.

### References
- A reference is believed fully. A payment whose reference can't be honored is left unexplained, even if other invoices add up to it. What it names is still kept from the customer's other payments, even if it also names what a decision settled.
- A payment whose reference names another customer's invoice is left unexplained. That reason, and the one for an unknown customer, come before the one for what a decision settled, and then the one for a closed number.
- The stand-in reader guesses whether digits alone are a number. They aren't at the end of another year's number, or if they'd be a credit note in a list of invoices, or the reverse. For that it knows a credit note by CN, CR, CRN, CM or CREDIT. Where an invoice has the same digits, a negative amount makes a credit note too, even if a decision used it up. It reads "INV-500A" as INV-500.
- A list of invoices goes on past a closed number's digits, a date, an amount or another open number in full, and ends at any other word or mark but #. "Invoice 71, 2nd part" and "Invoice 71, 1,250" name only 71. In a list, digits between slashes are a date only if they could be one, or look like "15/2026".
- In the rule for a closed number, anything but a letter or a digit counts as a space or punctuation, and a number that doesn't begin with a letter gives no letters.

### The search
- "Equally good" means explaining as much money. Fewer or older invoices don't make an explanation better, so a tie is set aside and not guessed at.
- Nothing is matched to part of what's left of an invoice.
- A search stops after a fixed number of steps, so the same files always give the same report.
- When there are too many combinations to list, runs of consecutive invoices and credit notes are tried too. Such a run may have a part that cancels out, and its match is always set aside.
- A payment whose candidates couldn't all be listed might use what it names, and any invoice or credit note that its date and the references allow, unless the amount rules that out: an invoice that's too large even after every such credit note, or the reverse.
- A search that's cut short also tries those of the old module's matches that follow the references and dates, so it explains at least as much. If it explains just as much, a payment that they treat differently is uncertain.
- However early a search stops, a payment isn't left without a match, or without an "or" line, while the old module or `--candidates` has one for it that no other payment's match needs.
- The gain can be negative, since the old module may match a payment against a reference or a date.

### Decisions and exports
- A decision's amount may be 0.00, which takes nothing and is still shown and exported. A document for 0.00 is only used up if a decision names it, and is never among the exported invoices.
- A row that holds a payment back may be repeated, or stand beside other rows for that payment, which are still posted.
- If the decisions have several mistakes, only one is reported.
- A payment that's set aside with "no match" on its first line has no proposal, since its "or" line may need another payment's documents.
- Apart from customers' names, an export's text is as it was read, even a control character. Its lines end in LF.
