"""Answers python.stet's OldScreener, by passing each call on to legacy/screener.py."""
import screener
from stet import BadTable, OldResult

LARGEST_INT = 2**63 - 1


def read_limits(limits_csv):
    try:
        return screener.Limits(limits_csv)
    except screener.LimitsError as error:
        raise BadTable(str(error)) from None


def checked(limit):
    if limit > LARGEST_INT:
        raise BadTable("a limit is too large")
    return limit


def monthly_limits(limits_csv, largest):
    limits = read_limits(limits_csv)
    return [checked(limits.lookup(size)) for size in range(1, largest + 1)]


def screen_one(applicant, limits):
    old = screener.screen(applicant, limits)
    counts_opposing_party = any(member.get("opposing_party") for member in screener.household(applicant))
    return OldResult(old.is_eligible, old.household_size, counts_opposing_party, old.income, checked(old.limit))


def screen_all(limits_csv, applicants_json):
    limits = read_limits(limits_csv)
    return [screen_one(applicant, limits) for applicant in screener.read_applicants(applicants_json)]
