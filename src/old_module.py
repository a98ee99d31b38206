"""The Python side of old_module.stet. To use another module than the stand-in, adapt the calls here."""
import invoice_matcher


def read_references(references, numbers, credit_notes):
    reader = invoice_matcher.ReferenceReader(numbers, credit_notes)
    return [reader.read(reference) for reference in references]


def match_payments(documents, payments):
    return invoice_matcher.match_payments(documents, payments)
