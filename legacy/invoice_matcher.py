"""A stand-in for the bookkeeper's old module, which didn't come with the specification."""
import re
from collections import defaultdict
from dataclasses import dataclass

TOKEN = re.compile(r"[^\W\d_]+|\d+")
# Without a limit on an amount's length, a long run of digits and commas would be scanned again from each digit.
DATE_OR_AMOUNT = re.compile(r"\b(\d{4}-\d\d-\d\d|\d\d?[./-]\d\d?[./-]\d{2,4}|\d\d?/\d{4}|[\d,]{0,30}\d\.\d\d)\b")
THOUSANDS = re.compile(r"\b\d\d?(,\d{3})+\b")
DIGITS_OF_AMOUNT = r"(?<!\d)(\d{1,3}([,.]\d{3}){1,10}|\d+)([.,]\d\d?)?(?!\d)"
CURRENCY_AMOUNT = re.compile(rf"(?<=[£$€]){DIGITS_OF_AMOUNT}|{DIGITS_OF_AMOUNT}(?=[£$€])")

# These only take a likely year, month and day, since "INV-1001/02/03" and "41 Dec 2026" begin with numbers.
YEAR, MONTH, DAY = r"(19|20)\d\d", r"(0?[1-9]|1[0-2])", r"(0?[1-9]|[12]\d|3[01])"
MONTH_NAMES = "january february march april may june july august september october november december".split()
MONTH_NAME = f"({'|'.join(MONTH_NAMES + [name[:3] for name in MONTH_NAMES])})"
AND_YEAR = rf"(,\s*|\s+){YEAR}\b"
YEAR_FIRST_DATE = re.compile(rf"\b(\d{{4}}-\d\d-\d\d|{YEAR}[./](?=\d\d[./]\d\d){MONTH}[./]{DAY})\b")
# A day isn't joined to what comes before it, as the 12 is in "INV-12 Dec 2026".
WORDED_DATE = re.compile(rf"\b({MONTH_NAME}\s+{DAY}|(?<![-–./#]){DAY}\s+{MONTH_NAME}){AND_YEAR}", re.IGNORECASE)
# Slashes also join a list, so there "41/42/43" isn't a date, and "41/9 Dec 2026" ends in one.
LISTED_DATE_OR_AMOUNT = re.compile(
    rf"\b(({DAY}[./-]{MONTH}|{MONTH}[./-]{DAY})[./-]({YEAR}|\d\d(?!/{YEAR}\b))|\d\d?[.-]\d\d?[.-]\d{{2,4}}|\d\d?/{YEAR}"
    rf"|(?<=\d/){DAY}\s+{MONTH_NAME}{AND_YEAR}|[\d,]{{0,30}}\d\.\d\d)\b",
    re.IGNORECASE,
)
HINT_OF_DATE = re.compile(rf"[£$€]|\d[./-]\d|{YEAR}")  # Every date and amount above has one.
LIST_GAP = re.compile(r"[£$€]?[\s,/&#]*[£$€]?")
ORDINAL_ENDING = re.compile(r"(st|nd|rd|th)\b", re.IGNORECASE)

OPENING_WORDS = {"INV", "INVOICE", "INVOICES"}
INVOICE_WORDS = OPENING_WORDS | {"INVS"}
NUMBER_WORDS = {"NO", "NOS", "NR", "NUMBER", "NUMBERS"}
CREDIT_WORDS = {"CM", "CN", "CR", "CRN", "CREDIT"}
LINKING_WORDS = {"AND", "FOR", "LESS", "PAYMENT", "REF"}
MAX_TRIES = 100_000


def key_of(token):
    return token.lstrip("0") or "0" if token.isdigit() else token.upper()


def keys_of(text):
    return tuple(key_of(token) for token in TOKEN.findall(text))


def positions_in(pattern, text):
    """Returns the positions of the characters that the pattern's matches cover."""
    return {at for match in pattern.finditer(text) for at in range(*match.span())}


@dataclass(slots=True)
class Token:
    """A run of letters or digits in a reference."""

    key: str = ""
    length: int = 0
    gap: str = ""  # The spaces and punctuation before it.
    word: str = ""  # The last word before it, other than "and" or a date's month.
    is_joined: bool = False  # A hyphen or a slash follows it.
    is_ordinal: bool = False  # As in "2nd".
    is_in_thousands: bool = False  # As in "1,250", which may also be two numbers.
    is_in_date: bool = False  # Here and below, an amount with cents or a currency sign counts as a date.
    is_in_listed_date: bool = False  # It would be in a date even in a list of invoices.
    continues_date: bool = False
    is_date_unfinished: bool = False
    is_only_date: bool = False  # Even if it spells a known number.


def dates_in(reference):
    """Returns the positions of amounts with a sign, of full dates, of all dates, and of those that count in a list."""
    if not HINT_OF_DATE.search(reference):
        return (), (), (), ()
    amounts = positions_in(CURRENCY_AMOUNT, reference)
    full_dates = positions_in(YEAR_FIRST_DATE, reference)
    dates = positions_in(DATE_OR_AMOUNT, reference) | amounts | full_dates
    for match in WORDED_DATE.finditer(reference):
        if dates.isdisjoint(range(*match.span())):  # In "DEC 14 2026-12-20", the year is another date's.
            full_dates.update(range(*match.span()))
    listed_dates = positions_in(LISTED_DATE_OR_AMOUNT, reference) | amounts | full_dates
    return amounts, full_dates, dates | full_dates, listed_dates


def tokens_in(reference, endings):
    """`endings` has the key that each known number ends in."""
    amounts, full_dates, dates, listed_dates = dates_in(reference)
    thousands = positions_in(THOUSANDS, reference)
    word, key, end = "", "", 0
    for match in TOKEN.finditer(reference):
        gap = reference[end : match.start()]
        start, end = match.span()
        is_date_after_number = key in endings and gap.isspace() and start in full_dates and start - 1 not in dates
        key = key_of(match.group())
        yield Token(
            key=key,
            length=end - start,
            gap=gap,
            word=word,
            is_joined=reference.startswith(("-", "/"), end),
            is_ordinal=bool(ORDINAL_ENDING.match(reference, end)),
            is_in_thousands=start in thousands,
            is_in_date=start in dates,
            is_in_listed_date=start in listed_dates,
            continues_date=start in dates and start - 1 in dates,
            is_date_unfinished=start in dates and end in dates,
            is_only_date=start in amounts or is_date_after_number,
        )
        if not key.isdigit() and key != "AND" and start not in dates:
            word = key


def continues_list(previous, token):
    """Says whether a list of invoices that has got as far as `previous` goes on to `token`."""
    if previous.key in OPENING_WORDS:
        return token.key != "AND"
    if token.continues_date and token.is_in_listed_date:
        return True
    has_joiner = "AND" in (previous.key, token.key) or any(mark in token.gap for mark in ",/&")
    return has_joiner and bool(LIST_GAP.fullmatch(token.gap))


def could_be_short_for(number, word, follows_unknown):
    """Says whether a number's last digits stand for it, when they come after `word` and perhaps unknown digits.

    They may belong to a number that's no longer open: "INV-31" isn't CN-31, and "2025/015" isn't 2026/015.
    """
    start = keys_of(number)[:-1]
    if follows_unknown and start and start[-1].isdigit():
        return False
    return word == "LESS" or (word in CREDIT_WORDS) == any(key in CREDIT_WORDS for key in start)


class ReferenceReader:
    """Finds known invoice numbers in what a customer wrote on a payment.

    Case, punctuation and leading zeros don't matter, so "inv 0042" names INV-42. The digits alone will do, as in
    "invoices 1041/1042", unless they look like something else. What could mean two invoices names neither.
    `credit_notes` has those of the numbers whose amounts are negative.
    """

    def __init__(self, numbers, credit_notes):
        credit_notes = set(credit_notes)
        self.by_tokens = defaultdict(list)
        self.by_last_digits = defaultdict(list)
        self.invoices_by_last_digits = defaultdict(list)
        self.endings = set()
        for number in numbers:
            tokens = keys_of(number)
            self.endings.update(tokens[-1:])
            if len(tokens) > 1:
                self.by_tokens[tokens].append(number)
            if tokens and tokens[-1].isdigit():
                self.by_last_digits[tokens[-1]].append(number)
                if number not in credit_notes and CREDIT_WORDS.isdisjoint(tokens):
                    self.invoices_by_last_digits[tokens[-1]].append(number)
        self.most_tokens = max(map(len, self.by_tokens), default=0)

    def read(self, reference):
        tokens = list(tokens_in(reference, self.endings))
        named = []
        numbers = []
        is_listed = False  # In a list that begins with "invoice".
        follows_unknown = False
        at = 0
        while at < len(tokens):
            token, previous = tokens[at], tokens[at - 1] if at else Token()
            is_listed = token.key in OPENING_WORDS or (is_listed and continues_list(previous, token))

            # In "invoices 40, 41" the 41 stands by itself, but in "invoices 2025/40, 41" it's still 2025's.
            is_tied = previous.is_joined or token.is_in_thousands or (follows_unknown and not previous.is_in_date)
            follows_unknown = previous.key.isdigit() and not numbers and (is_tied or not is_listed)

            # The end of an unknown number doesn't begin another, so "25-26 26-150" doesn't name 26-26.
            ends_unknown = follows_unknown and previous.is_joined and token.key.isdigit() and not token.is_joined
            ahead = tokens[at : at + self.most_tokens]
            size, numbers = (1, []) if ends_unknown else self.whole_number(ahead, is_listed)
            if not numbers and token.key in NUMBER_WORDS and previous.key in OPENING_WORDS:
                tokens[at] = previous  # So "inv no 7" is read on as "inv 7".
                continue
            if not numbers:
                numbers = self.digits_alone(token, previous, follows_unknown, is_listed)
            if len(numbers) == 1 and numbers[0] not in named:
                named.append(numbers[0])

            # A list ends at any other word, and may begin inside a number, as in "ASH-INV-41, 42".
            is_item = bool(numbers) or token.key.isdigit() or token.key == "AND" or token.is_in_date
            is_listed = (is_listed and is_item) or any(part.key in OPENING_WORDS for part in tokens[at : at + size])
            at += size
        return named

    def whole_number(self, tokens, is_listed):
        """Returns how many tokens to move on by, and the longest known numbers that the tokens begin with.

        A number may have a date or an amount in it, as FV 15/2026 does, but not part of one: "2026-12-14" doesn't
        name 2026/012.
        """
        for size in range(len(tokens), 1, -1):
            numbers = self.by_tokens.get(tuple(token.key for token in tokens[:size]))
            if not numbers or tokens[0].continues_date or any(token.is_only_date for token in tokens[:size]):
                continue
            last = tokens[size - 1]
            if not last.is_date_unfinished or (is_listed and not last.is_in_listed_date):
                return size, numbers
        return 1, []

    def digits_alone(self, token, previous, follows_unknown, is_listed):
        """After any other word, as in "order 1041" or "January 2027", digits aren't an invoice's."""
        could_be_date = token.is_in_listed_date if is_listed else token.is_in_date or previous.is_in_date
        if could_be_date or (follows_unknown and token.is_in_thousands):
            return []
        # "Invoice 71, 1,250" ends in an amount, but "invoices 98,99,100" doesn't.
        may_be_short = is_listed and not token.is_ordinal and (token.gap == "," or not token.is_in_thousands)
        could_be_invoice = not previous.key or previous.key.isdigit() or previous.key in LINKING_WORDS
        if not (may_be_short or previous.key in INVOICE_WORDS or (could_be_invoice and token.length >= 3)):
            return []
        numbers = self.by_last_digits.get(token.key, [])
        if token.word != "LESS" and token.word not in CREDIT_WORDS:
            numbers = self.invoices_by_last_digits.get(token.key, numbers)
        if len(numbers) == 1 and not could_be_short_for(numbers[0], token.word, follows_unknown):
            return []
        return numbers


def match_payments(invoices, payments):
    """Returns the invoice numbers that each payment settles. Both lists are oldest first.

    Each payment in turn takes what its reference names, and then the oldest invoices that make up the rest. A choice
    is never revisited, and a credit note is only used if it's named.
    """
    reader = ReferenceReader([i.number for i in invoices], [i.number for i in invoices if i.amount < 0])
    unpaid = defaultdict(dict)
    for invoice in invoices:
        unpaid[invoice.customer][invoice.number] = invoice

    matches = []
    for payment in payments:
        own = unpaid[payment.customer]
        named = [number for number in reader.read(payment.reference) if number in own]
        rest = payment.amount - sum(own[number].amount for number in named)
        others = [i for i in own.values() if i.amount > 0 and i.date <= payment.date and i.number not in named]
        combination = first_combination(others, rest)
        numbers = [] if combination is None else named + [invoice.number for invoice in combination]
        for number in numbers:
            del own[number]
        matches.append(numbers)
    return matches


def first_combination(invoices, amount):
    """Returns the first combination that adds up, preferring older invoices, or None if it finds none."""
    chosen = []
    at = 0
    available = sum(invoice.amount for invoice in invoices)
    for _ in range(MAX_TRIES):
        if amount == 0:
            return [invoices[index] for index, _ in chosen]
        if 0 < amount <= available:
            available -= invoices[at].amount
            if invoices[at].amount <= amount:
                chosen.append((at, available))
                amount -= invoices[at].amount
        elif chosen:
            at, available = chosen.pop()
            amount += invoices[at].amount
        else:
            break
        at += 1
    return None
