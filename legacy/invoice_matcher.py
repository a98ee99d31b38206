"""A stand-in for the bookkeeper's old module, which didn't come with the specification.

`ReferenceReader` finds the numbers that a reference names, and `match_payments` makes the old module's matches.

A reference is split into tokens, and those are read from left to right as items. Each rule in README.md and NOTES.md
has its own place:

    Case, punctuation and leading zeros don't matter    key_of, ReferenceReader.whole_number
    What counts as a date or an amount                  the patterns below, Remarks
    A date may spell a number                           Remarks.allow_number
    "no." after "invoice" is passed over                ReferenceReader.next_item
    Where a list of invoices begins and ends            is_in_list, Item.leaves_list_open
    When digits alone may be a number                   could_be_number
    The end of a closed number names nothing            follows_unknown_digits, could_be_short_for
    Digits that an invoice and a credit note share      ReferenceReader.numbers_ending_in
    What could mean two invoices names neither          ReferenceReader.read
"""
import re
from collections import defaultdict
from dataclasses import dataclass
from functools import cached_property

# A remark is a date or an amount in a reference. Its digits say when or how much was paid, and not which invoice.
YEAR, MONTH, DAY = r"(?:19|20)\d\d", r"(?:0?[1-9]|1[0-2])", r"(?:0?[1-9]|[12]\d|3[01])"
MONTH_NAMES = "january february march april may june july august september october november december".split()
MONTH_NAME = f"(?i:{'|'.join(MONTH_NAMES + [name[:3] for name in MONTH_NAMES])})"
DAY_AND_MONTH = rf"{DAY}\s+{MONTH_NAME}"
AND_YEAR = rf"(?:,\s*|\s+){YEAR}"
ISO_DATE = r"\d{4}-\d\d-\d\d"
# Without a limit on an amount's length, a long run of digits and commas would be scanned again from each digit.
AMOUNT_WITH_CENTS = r"[\d,]{1,31}+(?<=\d)\.\d\d"
SIGN = "[£$€]"
AMOUNT_DIGITS = r"(?<!\d)(?:\d{1,3}(?:[,.]\d{3}){1,10}|\d+)(?:[.,]\d\d?)?(?!\d)"


def any_of(*forms):
    """Returns a pattern for the first of these forms that fits, from the start of a word to the end of one."""
    return re.compile(rf"\b(?:{'|'.join(forms)})\b")


CURRENCY_AMOUNT = re.compile(rf"(?<={SIGN}){AMOUNT_DIGITS}|{AMOUNT_DIGITS}(?={SIGN})")
# These two need a likely year, month and day, since "INV-1001/02/03" and "41 Dec 2026" begin with numbers.
YEAR_FIRST_DATE = any_of(ISO_DATE, rf"{YEAR}[./](?=\d\d[./]\d\d){MONTH}[./]{DAY}")
# A day isn't joined to what comes before it, as the 12 is in "INV-12 Dec 2026".
WORDED_DATE = any_of(rf"(?:{MONTH_NAME}\s+{DAY}|(?<![-–./#]){DAY_AND_MONTH}){AND_YEAR}")
REMARK_OUTSIDE_LIST = any_of(ISO_DATE, r"\d\d?[./-]\d\d?[./-]\d{2,4}", r"\d\d?/\d{4}", AMOUNT_WITH_CENTS)
# Slashes also join a list of invoices, so there "41/42/43" isn't a date, and "41/9 Dec 2026" ends in one.
REMARK_INSIDE_LIST = any_of(
    rf"(?:{DAY}[./-]{MONTH}|{MONTH}[./-]{DAY})[./-](?:{YEAR}|\d\d(?!/{YEAR}\b))",
    r"\d\d?[.-]\d\d?[.-]\d{2,4}",
    rf"\d\d?/{YEAR}",
    rf"(?<=\d/){DAY_AND_MONTH}{AND_YEAR}",
    AMOUNT_WITH_CENTS,
)
# CURRENCY_AMOUNT and WORDED_DATE are slow, so they're only tried where the piece that each is built on is found.
find_sign, find_year = re.compile(SIGN).search, re.compile(YEAR).search

TOKEN = re.compile(r"[^\W\d_]+|\d+")
THOUSANDS = re.compile(r"\b\d\d?(,\d{3})+\b")
LIST_MARKS = set(",/&")
LIST_GAP = re.compile(rf"{SIGN}?[\s,/&#]*{SIGN}?")
ORDINAL_ENDING = re.compile(r"(st|nd|rd|th)\b", re.IGNORECASE)

# These begin a list of invoices, and "no." is passed over after them.
OPENING_WORDS = {"INV", "INVOICE", "INVOICES"}
# Digits straight after these are a number, however short. The owner's rules for lists and for "no." name only the
# three words above, so "invs 42" names 42, but "invs 41, 42" and "invs no 42" don't.
WORDS_BEFORE_A_NUMBER = OPENING_WORDS | {"INVS"}
NUMBER_WORDS = {"NO", "NOS", "NR", "NUMBER", "NUMBERS"}
CREDIT_WORDS = {"CM", "CN", "CR", "CRN", "CREDIT"}
LINKING_WORDS = {"AND", "FOR", "LESS", "PAYMENT", "REF"}
MAX_TRIES = 100_000


def key_of(token):
    return token.lstrip("0") or "0" if token.isdigit() else token.upper()


def keys_of(text):
    return tuple(map(key_of, TOKEN.findall(text)))


def positions_in(pattern, text):
    """Returns the positions of the characters that the pattern's matches cover."""
    positions = set()
    for match in pattern.finditer(text):
        positions.update(range(*match.span()))
    return positions


@dataclass(slots=True)
class Token:
    """A run of letters or digits in a reference."""

    reference: str = ""
    start: int = -1
    end: int = -1
    key: str = ""
    key_before: str = ""
    gap: str = ""  # The spaces and punctuation before it.
    word: str = ""  # The last word before it, other than "and" or a date's month.

    def is_joined(self):
        """Says whether a hyphen or a slash follows it."""
        return self.reference.startswith(("-", "/"), self.end)

    def is_ordinal(self):
        return bool(ORDINAL_ENDING.match(self.reference, self.end))


class Remarks:
    """The dates and amounts in a reference. Each set has the positions of the characters that they cover."""

    def __init__(self, reference):
        self.reference = reference
        self.currency_amounts = positions_in(CURRENCY_AMOUNT, reference) if find_sign(reference) else set()
        self.full_dates = positions_in(YEAR_FIRST_DATE, reference)
        in_digits = positions_in(REMARK_OUTSIDE_LIST, reference) | self.currency_amounts | self.full_dates
        if find_year(reference):
            for match in WORDED_DATE.finditer(reference):
                if in_digits.isdisjoint(range(*match.span())):  # In "DEC 14 2026-12-20", the year is another date's.
                    self.full_dates.update(range(*match.span()))
        self.outside_list = in_digits | self.full_dates
        # "1,250" may also be two numbers, so it's kept apart from the others.
        self.thousands = positions_in(THOUSANDS, reference) if "," in reference else set()

    @cached_property
    def inside_list(self):
        return positions_in(REMARK_INSIDE_LIST, self.reference) | self.currency_amounts | self.full_dates

    def cover(self, token, is_listed=False):
        """Says whether a token is part of a remark. In a list of invoices, fewer forms count."""
        return token.start in (self.inside_list if is_listed else self.outside_list)

    def run_across(self, position):
        """Says whether a remark that began before this position goes on past it."""
        return position in self.outside_list and position - 1 in self.outside_list

    def allow_number(self, tokens, is_listed, endings):
        """Says whether these tokens may be read as the known number that they spell.

        A number may have a date in it, as FV 15/2026 does, but not part of one: "2026-12-14" doesn't name 2026/012.
        """
        if not self.outside_list:  # Most references have no remark.
            return True
        if self.run_across(tokens[0].start) or (self.run_across(tokens[-1].end) and self.cover(tokens[-1], is_listed)):
            return False
        for token in tokens:
            # A date after a number and a space has to change nothing, even in "2027/01/07 2027/01/08".
            begins_date = token.start in self.full_dates and token.start - 1 not in self.outside_list
            if begins_date and token.key_before in endings and token.gap.isspace():
                return False
            if token.start in self.currency_amounts:
                return False
        return True


def tokens_in(reference, keys, remarks):
    """`keys` has the key of each token."""
    tokens, key_before, word, end = [], "", "", 0
    for key, match in zip(keys, TOKEN.finditer(reference)):
        start = match.start()
        gap, end = reference[end:start], match.end()
        tokens.append(Token(reference, start, end, key, key_before, gap, word))
        key_before = key
        if not key.isdigit() and key != "AND" and start not in remarks.outside_list:
            word = key
    return tokens


@dataclass(slots=True)
class Item:
    """What's read in one step: a known number in full, or else one token. It's all that the next step looks back on."""

    tokens: list
    numbers: list  # The known numbers that it could mean.
    is_listed: bool = False  # It's in a list of invoices.
    follows_unknown: bool = False  # It may be the rest of a number that isn't known.

    def leaves_list_open(self, remarks):
        """A list ends at any other word, and may begin inside a number, as in "ASH-INV-41, 42"."""
        first = self.tokens[0]
        if self.is_listed and (self.numbers or first.key.isdigit() or first.key == "AND" or remarks.cover(first)):
            return True
        return not OPENING_WORDS.isdisjoint([token.key for token in self.tokens])


START = Item([Token()], [])  # This comes before a reference's first token.


def is_in_list(token, before, remarks):
    """Says whether a token begins a list of invoices, or goes on with one that has got as far as the item before."""
    previous = before.tokens[-1]
    if token.key in OPENING_WORDS or previous.key in OPENING_WORDS:
        return token.key != "AND"
    has_joiner = previous.key == "AND" or token.key == "AND" or not LIST_MARKS.isdisjoint(token.gap)
    if has_joiner and LIST_GAP.fullmatch(token.gap):
        return before.leaves_list_open(remarks)
    is_rest_of_remark = remarks.run_across(token.start) and remarks.cover(token, is_listed=True)
    return is_rest_of_remark and before.leaves_list_open(remarks)


def follows_unknown_digits(token, before, is_listed, remarks):
    """In "invoices 40, 41" the 41 stands by itself, but in "invoices 2025/40, 41" it's still 2025's."""
    previous = before.tokens[-1]
    if before.numbers or not previous.key.isdigit():
        return False
    if not is_listed or previous.is_joined() or token.start in remarks.thousands:
        return True
    return before.follows_unknown and not remarks.cover(previous)


def could_be_number(token, previous, is_listed, follows_unknown, remarks):
    """Says whether digits alone may be a number. After most words, as in "order 1041" or "May 2027", they aren't."""
    if remarks.cover(token, is_listed) or (not is_listed and remarks.cover(previous)):
        return False
    is_in_thousands = token.start in remarks.thousands
    if follows_unknown and is_in_thousands:
        return False
    if previous.key in WORDS_BEFORE_A_NUMBER:
        return True
    if token.end - token.start >= 3 and (not previous.key or previous.key.isdigit() or previous.key in LINKING_WORDS):
        return True
    # "Invoice 71, 1,250" ends in an amount, but "invoices 98,99,100" doesn't.
    return is_listed and not token.is_ordinal() and (token.gap == "," or not is_in_thousands)


def could_be_short_for(number, word, follows_unknown):
    """Says whether a number's last digits stand for it, when they come after `word` and perhaps unknown digits.

    They may belong to a number that's no longer open: "INV-31" isn't CN-31, and "2025/015" isn't 2026/015.
    """
    keys = keys_of(number)
    if follows_unknown and len(keys) > 1 and keys[-2].isdigit():
        return False
    is_credit_note = not CREDIT_WORDS.isdisjoint(keys)
    return word == "LESS" or (word in CREDIT_WORDS) == is_credit_note


class ReferenceReader:
    """Finds known invoice numbers in what a customer wrote on a payment.

    Case, punctuation and leading zeros don't matter, so "inv 0042" names INV-42. The digits alone will do, as in
    "invoices 1041/1042", unless they look like something else. What could mean two invoices names neither.
    `credit_notes` has those of the numbers whose amounts are negative.
    """

    def __init__(self, numbers, credit_notes):
        credit_notes = set(credit_notes)
        self.by_keys = defaultdict(list)
        self.by_last_digits = defaultdict(list)
        self.invoices_by_last_digits = defaultdict(list)
        self.endings = set()  # The key that each number ends in.
        for number in numbers:
            keys = keys_of(number)
            self.endings.update(keys[-1:])
            if len(keys) > 1:
                self.by_keys[keys].append(number)
            if keys and keys[-1].isdigit():
                self.by_last_digits[keys[-1]].append(number)
                if number not in credit_notes and CREDIT_WORDS.isdisjoint(keys):
                    self.invoices_by_last_digits[keys[-1]].append(number)
        self.most_tokens = max(map(len, self.by_keys), default=1)

    def read(self, reference):
        keys = keys_of(reference)
        if self.endings.isdisjoint(keys):  # However a number is shortened, its end is there.
            return []
        remarks = Remarks(reference)
        tokens = tokens_in(reference, keys, remarks)
        named, item, at = [], START, 0
        while at < len(tokens):
            item = self.next_item(tokens[at : at + self.most_tokens], item, remarks)
            at += len(item.tokens)
            if len(item.numbers) == 1 and item.numbers[0] not in named:
                named.append(item.numbers[0])
        return named

    def next_item(self, ahead, before, remarks):
        """Returns the item that the tokens `ahead` begin with."""
        token, previous = ahead[0], before.tokens[-1]
        is_listed = is_in_list(token, before, remarks)
        follows_unknown = follows_unknown_digits(token, before, is_listed, remarks)

        # The end of an unknown number doesn't begin another, so "25-26 26-150" doesn't name 26-26.
        ends_unknown = follows_unknown and previous.is_joined() and token.key.isdigit() and not token.is_joined()
        if not ends_unknown and (found := self.whole_number(ahead, is_listed, remarks)):
            return Item(*found, is_listed, follows_unknown)
        if token.key in NUMBER_WORDS and previous.key in OPENING_WORDS:
            return self.next_item([previous, *ahead[1:]], before, remarks)  # "inv no 7" is read as "inv 7".
        if token.key in self.by_last_digits and could_be_number(token, previous, is_listed, follows_unknown, remarks):
            return Item([token], self.numbers_ending_in(token, follows_unknown), is_listed, follows_unknown)
        return Item([token], [], is_listed, follows_unknown)

    def whole_number(self, ahead, is_listed, remarks):
        """Returns the longest start of `ahead` that spells known numbers, and those numbers, or None."""
        for size in range(len(ahead), 1, -1):
            if ahead[size - 1].key in self.endings:
                tokens = ahead[:size]
                numbers = self.by_keys.get(tuple([token.key for token in tokens]))
                if numbers and remarks.allow_number(tokens, is_listed, self.endings):
                    return tokens, numbers
        return None

    def numbers_ending_in(self, token, follows_unknown):
        """Digits that an invoice shares with credit notes mean the invoice, unless a word such as "less" came first."""
        numbers = self.by_last_digits[token.key]
        if token.word != "LESS" and token.word not in CREDIT_WORDS:
            numbers = self.invoices_by_last_digits.get(token.key, numbers)
        if len(numbers) == 1 and not could_be_short_for(numbers[0], token.word, follows_unknown):
            return []
        return numbers


def match_payments(invoices, payments):
    """Returns the invoice numbers that each payment settles. Both lists are oldest first.

    Each payment in turn takes what its reference names, and then the oldest invoices that make up the rest. A choice
    is never revisited, and a credit note is only used if it's named.
    """
    reader = ReferenceReader([i.number for i in invoices], [i.number for i in invoices if i.amount < 0])
    unpaid = defaultdict(dict)
    for invoice in invoices:
        unpaid[invoice.customer][invoice.number] = invoice

    matches = []
    for payment in payments:
        own = unpaid[payment.customer]
        named = [number for number in reader.read(payment.reference) if number in own]
        rest = payment.amount - sum(own[number].amount for number in named)
        others = [i for i in own.values() if i.amount > 0 and i.date <= payment.date and i.number not in named]
        combination = first_combination(others, rest)
        numbers = [] if combination is None else named + [invoice.number for invoice in combination]
        for number in numbers:
            del own[number]
        matches.append(numbers)
    return matches


def first_combination(invoices, amount):
    """Returns the first combination that adds up, preferring older invoices, or None if it finds none."""
    chosen = []
    at = 0
    available = sum(invoice.amount for invoice in invoices)
    for _ in range(MAX_TRIES):
        if amount == 0:
            return [invoices[index] for index, _ in chosen]
        if 0 < amount <= available:
            available -= invoices[at].amount
            if invoices[at].amount <= amount:
                chosen.append((at, available))
                amount -= invoices[at].amount
        elif chosen:
            at, available = chosen.pop()
            amount += invoices[at].amount
        else:
            break
        at += 1
    return None
