"""Answers python.stet's TableRules. The rules are ours, and only the CSV's readers are borrowed."""
import screener
from old_screener import LARGEST_INT, read_limits
from stet import BadTable


def first_fall(limits_csv):
    rows = read_limits(limits_csv).by_size
    for size, (previous, amount) in enumerate(zip(rows, rows[1:]), start=2):
        if amount < previous:
            return size
    return None


def read_cap(row, kind):
    line, _ = row
    try:
        cap = screener.read_limit(row, kind)
    except screener.LimitsError:
        raise BadTable(f"line {line}: the cap must be dollars and cents, such as 400.00") from None
    if cap > LARGEST_INT:
        raise BadTable(f"line {line}: the cap is too large")
    return cap


def monthly_caps(caps_csv, kinds):
    try:
        rows = screener.read_rows(caps_csv)
    except screener.LimitsError as error:
        raise BadTable(str(error)) from None
    if not rows or rows[0][1] != ["kind", "monthly_cap"]:
        raise BadTable("the first line must be kind,monthly_cap")

    caps = {}
    for row in rows[1:]:
        line, (kind, *_) = row
        if kind not in kinds:
            raise BadTable(f"line {line}: the kind must be {', '.join(kinds[:-1])} or {kinds[-1]}")
        if kind in caps:
            raise BadTable(f"line {line}: {kind} already has a cap")
        caps[kind] = read_cap(row, kind)
    return [caps.get(kind) for kind in kinds]
