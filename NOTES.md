# Notes

## Open questions
- Should rule 20 give way where invoice numbers look like dates? With 2027/01/07 and 2027/01/08 both open, "2027/01/07 2027/01/08" names only the first, since the second can't be told from a date. With a comma or "and" between them, it names both.

## Rules that must always hold
The bookkeeper's decisions are posted first, and aren't matches. Rules 1 to 10 are about the payments that aren't decided, and what the decisions leave of each document.

1. Each match adds up to the cent.
2. No invoice or credit note is used twice, and no payment is matched twice.
3. A payment never settles another customer's invoice.
4. When an equally good alternative is found, the match is marked as uncertain.
5. No payment is stranded by an earlier choice: unless the search is cut short, the matches explain as much money as any could that follow the references and dates.
6. A match is never called certain if the search stopped before it could tell, and a tie from such a search says that it stopped.
7. A bookkeeper may post an alternative, so it differs from the match shown. Unless it's "no match", it adds up, is the payer's own, has nothing twice and takes nothing from a certain match.
8. A payment that quotes a closed number is never given anything that it doesn't name, in a match, an "or" line or `--candidates`, even when a search is cut short.
9. A match is never certain if an equally good way of matching the month treats that payment differently.
10. A payment is only unconfirmed, or said to have stopped early, because of its own search or that of payments that it competes with.
11. A decided payment gets just its rows. What they leave over isn't matched, and its reference keeps nothing from other payments.
12. A document that decisions used up is in no match, "or" line or candidate.
13. No cent is made or lost: for each customer, the exported invoices less the exported payments equal the given invoices less the given payments.
14. Postings and proposals together never take more than a document's or a payment's amount, or cross customers.
15. Nothing that's set aside is posted.
16. The exported invoices and payments read back unchanged.
17. A payment that's recognized by its cut name gets just the answers that it would get under the full name.
18. Every other payment keeps the name that it would have if no names were cut.
19. In a run on the exported invoices and payments alone, every payment is the same customer's as before, or still nobody's.
20. A reference that ends in an open number names just the same when a space and a date or an amount, in the forms that README.md gives, follow it.

## Other rules
- The stand-in, legacy/invoice_matcher.py, is the old module, and the comparison is with its answers.
- "Equally good" means explaining as much money. Fewer or older invoices don't make an explanation better, so a tie is set aside and not guessed at.
- A reference is believed fully. A payment whose reference can't be honored is left unexplained, even if other invoices add up to it, and what it names is still kept from the customer's other payments.
- When there are too many combinations to list, runs of consecutive invoices and credit notes are tried too. Such a run may have a part that cancels out, and its match is always set aside.
- A payment whose candidates couldn't all be listed might use what it names, and any invoice or credit note that its date and the references allow, unless the amount rules that out: an invoice that's too large even after every such credit note, or the reverse.
- A search stops after a fixed number of steps, and each group of payments that compete has its own, so the same files always give the same report. If it stops early but has found a tie with its best so far, that payment is uncertain and not unconfirmed.
- A search that's cut short also tries those of the old module's matches that follow the references and dates, so it explains at least as much. If it explains just as much, a payment that they treat differently is uncertain.
- However early a search stops, a payment isn't left without a match, or without an "or" line, while the old module or `--candidates` has one for it that no other payment's match needs.
- The gain can be negative, since the old module may match a payment against a reference or a date. An old match that breaks rule 1, 2 or 3 isn't counted.
- A payment whose reference names another customer's invoice is left unexplained. That reason, and the one for an unknown customer, come before the one for what a decision settled, and then the one for a closed number. All of them go by the whole invoices file.
- In the rule for a closed number, anything but a letter or a digit counts as a space or punctuation, and a number that doesn't begin with a letter gives no letters. A number that the rule misses is ignored, so the payment is matched as if it hadn't been given.
- The stand-in reader guesses whether digits alone are a number. They aren't in a date or an amount, at the end of another year's number, or if they'd be a credit note in a list of invoices, or the reverse. For that it knows a credit note by CN, CR, CRN, CM or CREDIT. Where an invoice has the same digits, a negative amount makes a credit note too, even if a decision used it up. It still reads "payment 500" and "INV-500A" as INV-500.
- A list of invoices goes on past a closed number's digits, a date, an amount or another open number in full, and ends at any other word or mark but #. "Invoice 71, 2nd part" and "Invoice 71, 1,250" name only 71. In a list, digits between slashes are a date only if they could be one, or look like "15/2026".
- Customers' names that differ only in case, outer spaces or how an accent is encoded are one customer, shown as first spelled. Invoice numbers or payment ids that differ only so are refused as repeats.
- A payment is a customer's if its name is the first 18 characters of theirs. A cut that two customers in the invoices file share is neither's, whatever the reference or the amount, since a guess could break rule 3. A customer's full name comes before another's cut.
- A name is cut after its outer spaces are dropped, and before case is ignored, so ß is one character. A character is what a person sees as one. If the invoices file spells a customer with both ß and SS, each spelling has its cut.
- For rule 19, the exported invoices also have a row for a second spelling whose own cut is shared, even if the customer has something open, and for a paid-up customer whose full name is another's cut but whose own cut differs. That takes a letter like ß.
- A payment of zero or less is refused, and so are files whose amounts together don't fit in 64 bits of cents.
- The files are the month: no row is left out for its date, and only a row of empty cells is skipped. Nothing is matched to part of what's left of an invoice.
- A decision's amount may be 0.00, which takes nothing and is still shown and exported. A document for 0.00 is only used up if a decision names it, and is never among the exported invoices.
- A row that holds a payment back may be repeated, or stand beside other rows for that payment, which are still posted.
- A payment that names what a decision settled still keeps the rest of what it names from other payments.
- Giving `--decisions` or `--export` twice exits with 2.
- If the decisions have several mistakes, only one is reported.
- A payment that's set aside with "no match" on its first line has no proposal, since its "or" line may need another payment's documents.
- An export has each customer's name as first spelled, even by a row with just a name, apart from the second spellings that rule 19 needs. Its other text is as it was read, even a control character or what a spreadsheet would take for a formula. Its lines end in LF.
