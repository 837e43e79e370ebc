#!/usr/bin/env python3
"""Runs the built program, $PROGRAM, on a large caseload and on a household with many unknowns."""
import json
import os
import shutil
import subprocess
from pathlib import Path

samples = Path(__file__).parent.parent / "samples"
for name in ["limits.csv", "ceiling.csv", "caps.csv"]:
    shutil.copy(samples / name, ".")
limited = ["--ceiling", "ceiling.csv", "--caps", "caps.csv"]


def screen(applicants, *options):
    Path("applicants.json").write_text(json.dumps(applicants))
    command = [os.environ["PROGRAM"], "limits.csv", "applicants.json", *options]
    return subprocess.run(command, check=True, capture_output=True, text=True, timeout=120).stdout


invented = json.loads((samples / "applicants.json").read_text())
caseload = [dict(case, id=f"{case['id']}-{copy}") for copy in range(5000) for case in invented]
assert "40000 of 50000: 15000 to eligible, 5000 to ineligible, 20000 to undecided" in screen(caseload)
assert screen(caseload, *limited).count("eligible if at most $380.76 a week") == 5000
assert "Largest difference: A9-0 Ines Lark, -$2,800.00.\n" in screen(caseload, "--compare")

# There are 2^200 ways for this household to turn out, so they can't be tried one by one.
children = [{"name": f"Child {n}", "relationship": "child", "income": []} for n in range(200)]
wages = [{"source": "wages", "amount": 2000, "per": "month"}]
report = screen([{"id": "1", "name": "Ann", "income": wages, "people": children, "deductions": []}])
assert report.count("eligible if at least 182 a year") == 200

# Under the sample's caps, no one of these costs is enough, and work expenses are disallowed.
wages = [{"source": "wages", "amount": 2200, "per": "month"}]
kinds = ["dependent_care", "medical", "work_expenses"]
costs = [{"kind": kind, "per": "week"} for kind in kinds] * 200
report = screen([{"id": "1", "name": "Ann", "income": wages, "people": [], "deductions": costs}], *limited)
assert report.count("Not enough alone") == 400 and "work expenses" not in report
