"""The office's original income screener.

Everyone who stays in the home is in the household, a month is four weeks, a blank is zero, and
nothing is deducted. Those are the faults that the new command is compared against, so don't mend
them here. Amounts are in cents.
"""
import csv
import io
import json
import re
from collections import namedtuple
from decimal import Decimal
from fractions import Fraction

WEEKS_IN_MONTH = 4
WEEKS_IN_PERIOD = {"week": 1, "two_weeks": 2, "half_month": 2, "month": 4, "year": 48}

Result = namedtuple("Result", "is_eligible household_size income limit")


class LimitsError(ValueError):
    pass


class Limits:
    """Monthly limits, from a CSV with a row for sizes 1, 2, 3... and then one for "additional"."""

    def __init__(self, text):
        rows = read_rows(text)
        if not rows or rows[0][1] != ["household_size", "monthly_limit"]:
            raise LimitsError("the first line must be household_size,monthly_limit")
        if len(rows) < 3 or rows[-1][1][0] != "additional":
            raise LimitsError("there must be a row for each size from 1, and a last row for additional")

        self.by_size = [read_limit(row, str(size)) for size, row in enumerate(rows[1:-1], start=1)]
        self.additional = read_limit(rows[-1], "additional")

    def lookup(self, household_size):
        extra_people = household_size - len(self.by_size)
        if extra_people > 0:
            return self.by_size[-1] + extra_people * self.additional
        return self.by_size[household_size - 1]


def read_rows(text):
    """Returns the line number and the cells of each row that isn't blank."""
    reader = csv.reader(io.StringIO(text.removeprefix("\ufeff"), newline=""))
    try:
        rows = [(reader.line_num, [cell.strip() for cell in row]) for row in reader]
    except csv.Error as error:
        raise LimitsError(f"line {reader.line_num}: {error}") from None
    return [(line, cells) for line, cells in rows if any(cells)]


def read_limit(row, expected_size):
    line, cells = row
    if cells[0] != expected_size:
        raise LimitsError(f"line {line}: expected the row for household size {expected_size}")
    if len(cells) != 2 or not re.fullmatch(r"[0-9]+(\.[0-9]{1,2})?", cells[1]):
        raise LimitsError(f"line {line}: the limit must be dollars and cents, such as 1650.00")
    return int(Fraction(Decimal(cells[1])) * 100)


def read_applicants(text):
    return json.loads(text.removeprefix("\ufeff"), parse_float=Decimal)


def best_guess(value):
    """Returns a number, the middle of a range, its only end, or zero for a blank."""
    ends = [value.get("low"), value.get("high")] if isinstance(value, dict) else [value]
    known = [Fraction(end) for end in ends if end is not None]
    return sum(known) / len(known) if known else Fraction(0)


def weekly_dollars(entry):
    if entry.get("payments") is not None:
        return sum(best_guess(payment) for payment in entry["payments"]) / entry["weeks"]
    return best_guess(entry.get("amount")) / WEEKS_IN_PERIOD[entry["per"]]


def household(applicant):
    return [applicant] + [person for person in applicant["people"] if person.get("nights") != 0]


def screen(applicant, limits):
    members = household(applicant)
    weekly = sum(weekly_dollars(entry) for member in members for entry in member.get("income") or [])
    income = int(weekly * WEEKS_IN_MONTH * 100)
    limit = limits.lookup(len(members))
    return Result(income <= limit, len(members), income, limit)
