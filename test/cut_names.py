#!/usr/bin/env python3
"""Checks that the built program prints the same for a large month, whether or not the bank cuts the names."""
import os
import random
import subprocess

rng = random.Random(1)
invoices, payments, decisions = [], [], []
for n in range(2000):
    # Some of these are too short to be cut, and some are cut at a space.
    customer = f"Café {n} {rng.choice(['Ltd', 'Bakery and Sons', 'Catering Supplies', 'Building Supplies'])}"
    amounts = {f"INV-{n}{i}": rng.choice([45, 75, 120, rng.randint(20, 2000)]) for i in range(8)}
    invoices += [f"{number},{customer},2026-12-0{rng.randint(1, 9)},{amount}" for number, amount in amounts.items()]
    for i in range(3):
        batch = rng.sample(list(amounts), rng.randint(1, 3))
        amount = sum(amounts[number] for number in batch)
        reference = rng.choice(["", "", batch[0], "INV-999999"])
        payments.append((f"P{n}-{i}", customer, f"2026-12-1{rng.randint(0, 2)},{amount},{reference}"))
        if i == 0 and rng.random() < 0.3:
            decisions.append(f"P{n}-{i},{batch[0]},{rng.choice(['', '10'])}")


def write(name, heading, rows):
    with open(name, "w", encoding="utf-8") as file:
        print(heading, *rows, sep="\n", file=file)


def from_bank(customer):
    return customer[:18].upper().strip() if rng.random() < 0.7 else customer


write("invoices.csv", "number,customer,date,amount", invoices)
write("decisions.csv", "payment,number,amount", decisions)
for name, spell in [("full.csv", str), ("cut.csv", from_bank)]:
    rows = [f"{payment},{spell(customer)},{rest}" for payment, customer, rest in payments]
    write(name, "id,customer,date,amount,reference", rows)

exports = [["--export", kind] for kind in ["postings", "proposals", "invoices", "payments"]]
for options in [[], ["--candidates"], *exports]:
    command = [os.environ["PROGRAM"], "--decisions", "decisions.csv", *options, "invoices.csv"]
    full, cut = (subprocess.check_output([*command, name]) for name in ["full.csv", "cut.csv"])
    assert cut == full and full.count(b"\n") > 1000, options
