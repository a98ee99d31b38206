#!/usr/bin/env python3
"""Runs the built program on very long references, which mustn't take much longer than their size calls for."""
import os
import subprocess

# Each is a long run of the characters that numbers, dates and amounts are made of.
pieces = [digits + mark for digits in ["1", "111", "A1"] for mark in ["", ",", ".", "-", "/", " ", "€"]]
pieces += ["14 Dec ", "Dec 14, 2026 ", "inv no 1, "]
references = [piece * (80_000 // len(piece)) for piece in pieces]
references += ["invoices " + "1, " * 27_000, "invoices 1" + " " * 80_000 + "-"]

with open("invoices.csv", "w") as file:
    print("number,customer,date,amount", file=file)
    for i in range(len(references)):
        print(f"INV-{500 + i},C{i},2026-12-01,85", file=file)

with open("payments.csv", "w", encoding="utf-8") as file:
    print("id,customer,date,amount,reference", file=file)
    for i, reference in enumerate(references):
        print(f'P{i},C{i},2026-11-30,85,"{reference} INV-{500 + i}"', file=file)

# Each payment is older than its invoice, so it's only matched if its reference was read to the end.
output = subprocess.check_output([os.environ["PROGRAM"], "invoices.csv", "payments.csv"], text=True, timeout=45)
assert output.startswith("Matched\n") and "Unexplained" not in output
