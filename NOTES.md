# Notes

## Open questions
- **Where is the bookkeeper's module?** It didn't come with the spec, so legacy/invoice_matcher.py is a stand-in, written from the spec's description. The comparison is with that, until the real one is put in its place.
- **What is "equally good"?** Here, it's explaining as much of the month's money. Fewer or older invoices don't make an explanation better, so a tie is set aside and not guessed at.
- **How far is a reference believed?** Here, fully. A payment whose reference can't be honored is left unexplained, even if other invoices add up to it.

## Rules that must always hold
1. Each match adds up to the cent.
2. No invoice or credit note is used twice, and no payment is matched twice.
3. A payment never settles another customer's invoice.
4. When an equally good alternative is found, the match is marked as uncertain.
5. No payment is stranded by an earlier choice: the matches explain as much money as any could.
6. A match is never called certain if the search stopped before it could tell.

## Other rules
- When there are too many combinations to list, runs of consecutive invoices and credit notes are tried too. Such a run may have a part that cancels out, and its match is always set aside.
