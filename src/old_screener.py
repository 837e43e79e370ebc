"""The Python side of old_screener.stet, which passes each call on to legacy/screener.py."""
import screener
from stet import BadLimits, OldResult

LARGEST_INT = 2**63 - 1


def read_limits(limits_csv):
    try:
        return screener.Limits(limits_csv)
    except screener.LimitsError as error:
        raise BadLimits(str(error)) from None


def checked(limit):
    if limit > LARGEST_INT:
        raise BadLimits("a limit is too large")
    return limit


def monthly_limits(limits_csv, largest):
    limits = read_limits(limits_csv)
    return [checked(limits.lookup(size)) for size in range(1, largest + 1)]


def first_fall(limits_csv):
    rows = read_limits(limits_csv).by_size
    for size, (before, amount) in enumerate(zip(rows, rows[1:]), start=2):
        if amount < before:
            return size
    return None


def read_cap(row, kind):
    line, _ = row
    try:
        cap = screener.read_limit(row, kind)
    except screener.LimitsError:
        raise BadLimits(f"line {line}: the cap must be dollars and cents, such as 400.00") from None
    if cap > LARGEST_INT:
        raise BadLimits(f"line {line}: the cap is too large")
    return cap


def monthly_caps(caps_csv, kinds):
    try:
        rows = screener.read_rows(caps_csv)
    except screener.LimitsError as error:
        raise BadLimits(str(error)) from None
    if not rows or rows[0][1] != ["kind", "monthly_cap"]:
        raise BadLimits("the first line must be kind,monthly_cap")

    caps = {}
    for row in rows[1:]:
        line, (kind, *_) = row
        if kind not in kinds:
            raise BadLimits(f"line {line}: the kind must be {', '.join(kinds[:-1])} or {kinds[-1]}")
        if kind in caps:
            raise BadLimits(f"line {line}: {kind} already has a cap")
        caps[kind] = read_cap(row, kind)
    return [caps.get(kind) for kind in kinds]


def screen_one(applicant, limits):
    old = screener.screen(applicant, limits)
    counts_opposing_party = any(member.get("opposing_party") for member in screener.household(applicant))
    return OldResult(old.is_eligible, old.household_size, counts_opposing_party, old.income, checked(old.limit))


def screen_all(limits_csv, applicants_json):
    limits = read_limits(limits_csv)
    return [screen_one(applicant, limits) for applicant in screener.read_applicants(applicants_json)]
