"""The Python side of old_screener.stet, which passes each call on to legacy/screener.py."""
import screener
from stet import BadLimits, OldResult

LARGEST_INT = 2**63 - 1


def read_limits(limits_csv):
    try:
        return screener.Limits(limits_csv)
    except screener.LimitsError as error:
        raise BadLimits(str(error)) from None


def checked(limit):
    if limit > LARGEST_INT:
        raise BadLimits("a limit is too large")
    return limit


def monthly_limits(limits_csv, largest):
    limits = read_limits(limits_csv)
    return [checked(limits.lookup(size)) for size in range(1, largest + 1)]


def screen_all(limits_csv, applicants_json):
    limits = read_limits(limits_csv)
    results = [screener.screen(applicant, limits) for applicant in screener.read_applicants(applicants_json)]
    return [OldResult(old.is_eligible, old.household_size, old.income, checked(old.limit)) for old in results]
