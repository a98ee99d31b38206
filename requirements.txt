# files: legacy/invoice_matcher.py
