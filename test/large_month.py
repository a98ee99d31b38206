#!/usr/bin/env python3
"""Runs the built program on a large month whose true matches are known, and checks its report and exports."""
import csv
import os
import random
import re
import subprocess
from collections import Counter
from decimal import Decimal

NUMBER = r"(?:INV|CN)-\d+"

rng = random.Random(1)
documents = {}  # number: (customer, day, amount)
payments = {}  # id: (customer, day, amount, reference)
truth = {}  # id: numbers


def add_customer(customer, document_count, payment_count, price):
    """The customer pays roughly oldest first, leaves a tenth unpaid, and gives a reference one time in four."""
    numbers = []
    for i in range(document_count):
        is_credit = rng.random() < 0.08
        number = f"{'CN' if is_credit else 'INV'}-{1000 + len(documents)}"
        cents = -(price() // 7) if is_credit else price()
        documents[number] = (customer, 1 + i * 27 // document_count, Decimal(cents) / 100)
        numbers.append(number)
    numbers.sort(key=lambda number: documents[number][1] + rng.random() * 10)
    paid = numbers[: document_count * 9 // 10]
    for i in range(payment_count):
        batch = paid[i * len(paid) // payment_count : (i + 1) * len(paid) // payment_count]
        amount = sum(documents[number][2] for number in batch)
        if amount > 0:
            payment = f"P{len(payments)}"
            day = max(documents[number][1] for number in batch) + rng.randint(0, 4)
            payments[payment] = (customer, day, amount, " ".join(batch) if rng.random() < 0.25 else "")
            truth[payment] = set(batch)


def write(name, heading, rows):
    with open(name, "w") as file:
        print(heading, file=file)
        for key, (customer, day, *rest) in rows.items():
            print(key, customer, f"2026-12-{day:02}", *rest, sep=",", file=file)


for n in range(2000):
    add_customer(f"Small{n}", 12, 3, lambda: rng.randint(2000, 200_000))
for n in range(50):
    add_customer(f"Regular{n}", 30, 6, lambda: rng.choice([4500, 7500, 9000]))
for n in range(5):  # These have too many combinations to list.
    add_customer(f"Large{n}", 70, 8, lambda: rng.randint(2000, 200_000))

write("invoices.csv", "number,customer,date,amount", documents)
write("payments.csv", "id,customer,date,amount,reference", payments)
output = subprocess.check_output([os.environ["PROGRAM"], "invoices.csv", "payments.csv"], text=True)
sections = {block.split("\n")[0]: block.split("\n")[1:] for block in output.split("\n\n")}


def rows_of(title):
    return [(line.split()[0], re.findall(NUMBER, line)) for line in sections.get(title, []) if line[0] == "P"]


def figure(title):
    return Decimal(re.search(rf"^{title} +\S+ +(\S+)$", output, re.MULTILINE).group(1).replace(",", ""))


certain, set_aside, unexplained = rows_of("Matched"), rows_of("Set aside"), rows_of("Unexplained")
assert sorted(payment for payment, _ in certain + set_aside + unexplained) == sorted(payments)

matches = [(payment, numbers) for payment, numbers in certain + set_aside if numbers]
used = [number for _, numbers in matches for number in numbers]
assert len(used) == len(set(used))

# A bookkeeper may post an "or" line, so it has to keep the same rules and leave the certain matches alone.
pairs = re.findall(r"^(P\d+) .* uncertain .*\n +or +(.*)$", output, re.MULTILINE)
alternatives = [(payment, re.findall(NUMBER, line)) for payment, line in pairs]
assert len(alternatives) == output.count(" uncertain ")
shown, posted = dict(set_aside), {number for _, numbers in certain for number in numbers}
for payment, numbers in alternatives:
    assert set(numbers) != set(shown[payment]), payment
    assert len(numbers) == len(set(numbers)) and posted.isdisjoint(numbers), payment

for payment, numbers in matches + [(payment, numbers) for payment, numbers in alternatives if numbers]:
    customer, _, amount, _ = payments[payment]
    assert sum(documents[number][2] for number in numbers) == amount, payment
    assert all(documents[number][0] == customer for number in numbers), payment

# The truth explains every payment, so nothing can rightly be certain that differs from it.
assert not unexplained
for payment, numbers in certain:
    assert set(numbers) == truth[payment], payment
assert len(certain) > 0.9 * len(payments)
assert " uncertain " in output and " unconfirmed " in output

explained = figure("Explained by this version")
assert explained == sum(payments[payment][2] for payment, _ in matches)
assert figure("  certain") == sum(payments[payment][2] for payment, _ in certain)
assert figure("Gain") == explained - figure("Explained by the old module") > 0


def export(kind, *options):
    command = [os.environ["PROGRAM"], *options, "--export", kind, "invoices.csv", "payments.csv"]
    return list(csv.DictReader(subprocess.check_output(command, text=True).splitlines()))


def totals(rows, column):
    sums = Counter()
    for row in rows:
        sums[row[column]] += Decimal(row["amount"])
    return sums


def pairs_in(rows):
    return sorted((row["payment"], row["number"]) for row in rows)


# The month is closed with every proposal taken, and half of each document posted for one certain payment in three.
proposals = export("proposals")
assert pairs_in(proposals) == sorted((payment, number) for payment, numbers in set_aside for number in numbers)
decided = [(row["payment"], row["number"], Decimal(row["amount"])) for row in proposals]
for payment, numbers in certain[::3]:
    decided += [(payment, number, round(documents[number][2] / 2, 2)) for number in numbers]
with open("decisions.csv", "w") as file:
    csv.writer(file).writerows([("payment", "number", "amount"), *decided])

postings, proposals, documents_left, payments_left = (
    export(kind, "--decisions", "decisions.csv") for kind in ["postings", "proposals", "invoices", "payments"]
)
by_hand = {payment for payment, _, _ in decided}
rows = [(row["payment"], row["number"], Decimal(row["amount"])) for row in postings if row["payment"] in by_hand]
assert sorted(rows) == sorted(decided)
assert all(row["number"] in truth[row["payment"]] for row in postings if row["payment"] not in by_hand)
assert len({row["payment"] for row in postings}) > 0.9 * len(payments)
assert all(payments[row["payment"]][0] == documents[row["number"]][0] for row in postings + proposals)

for given, column, left in [
    (documents, "number", totals(documents_left, "number")),
    (payments, "payment", totals(payments_left, "id")),
]:
    posted, with_proposals = totals(postings, column), totals(postings + proposals, column)
    for key, (_, _, amount, *_) in given.items():
        assert posted[key] + left[key] == amount, key
        assert 0 <= with_proposals[key] / amount <= 1, key
