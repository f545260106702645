#!/usr/bin/env python3
"""Takes 50,000 fixed-width records through the built site, and checks every row of the CSV.

Two arguments give another count of records, and pad the copybook to that many fields.
"""
import csv
import io
import random
import sys
import time

sys.dont_write_bytecode = True
from support.chromium import open_site, wait_until

FIELDS = [
    ("BL-ACCT", "9(4)", "account"), ("BL-PLAN", "X", "plan"), ("FILLER", "XX", None),
    ("BL-USAGE", "9(4)", "usage"), ("BL-RATE", "V9(4)", "rate"), ("BL-CHARGE", "9(4)V99", "charge"),
    ("BL-ADJ", "S9(3)V99", "adj"), ("BL-ENDS", "9(8)", "ends"),
]
RECORDS, COLUMNS = map(int, sys.argv[1:] or [50_000, 7])
METERS = [f"meter{i}" for i in range(COLUMNS - 7)]
FIELDS += [(f"BL-{name}", "S999V99", name) for name in METERS]


def punched(cents):
    return f"{abs(cents) // 10:04}" + ("}JKLMNOPQR" if cents < 0 else "{ABCDEFGHI")[abs(cents) % 10]


def decimal(cents):
    return f"{'-' if cents < 0 else ''}{abs(cents) // 100}.{abs(cents) % 100:02}"


# Four digits are too few to tell the accounts apart, so the records are paired in order.
rng = random.Random(1959)
old_lines, expected = ["HDR20270108"], []
new_lines = [",".join(name for _, _, name in FIELDS if name)]
for record in range(1, RECORDS + 1):
    account, plan = record % 10_000, rng.choice("FH")
    usage, rate, adj = rng.randrange(90, 900), rng.randrange(1100, 2400), rng.randrange(-2000, 9000)
    rounded, truncated = (usage * rate + 50) // 100, usage * rate // 100
    year = rng.choice([None, 2027, 2051])
    meters = [rng.randrange(-99_999, 100_000) for _ in METERS]
    old_ends, new_ends = (f"{year}0630", f"{year}-06-30") if year else ("00000000", "")
    old_lines.append(
        f"{account:04}{plan}  {usage:04}{rate}{rounded:06}{punched(adj)}{old_ends}" + "".join(map(punched, meters))
    )
    cells = [account, plan, usage, f"0.{rate}", decimal(truncated), decimal(abs(adj)), new_ends, *map(decimal, meters)]
    new_lines.append(",".join(map(str, cells)))
    for name, old, new in ("charge", rounded, truncated), ("adj", adj, abs(adj)):
        if old != new:
            expected.append([f"Record {record}", name, decimal(old), decimal(new), decimal(new - old), "", "Unexplained"])
old_lines.append(f"TRL{RECORDS:06}")
copybook = [f"05 {name} PIC {picture}." for name, picture, _ in FIELDS]

with open_site(seconds=540) as tab:
    tab.paste("#output-legacy", "\n".join(old_lines))
    tab.paste("#output-replacement", "\n".join(new_lines))
    tab.paste("#copybook-legacy", "\n".join(copybook))
    for end in "top", "bottom":
        tab.paste(f"[aria-label='Lines to skip at the {end} of the old output']", "1")
    wait_until(lambda: tab.texts(".preview td")[:4] == ["BL-ACCT", "1 to 4", "0001", "1"])

    started = time.monotonic()
    tab.click("button", "Compare")
    for old_name, _, name in FIELDS:
        if name:
            tab.choose(f"Match for {old_name}", name)
    print(f"Was asked for matches after {time.monotonic() - started:.0f} s.")
    tab.click("button", "Compare")
    tab.wait_for(".pile h1")

    tab.click("button", "Columns")
    tab.choose("Old date order of ends", "year_first")
    started = time.monotonic()
    tab.click("button", "Compare again")
    tab.wait_for(".waiting")
    assert tab.wait_for(".whole") == [f"of {len(expected):,} mismatches in {RECORDS:,} records, paired in order"]
    print(f"Compared {RECORDS:,} records of {COLUMNS} fields in {time.monotonic() - started:.0f} s.")
    assert tab.texts(".skipped summary") == ["2 lines of the old output were skipped"]
    assert tab.texts(".queue .title") == ["Truncation in charge", "Lost sign in adj"]

    tab.click("button", "Download")
    tab.click("[role=menuitem]", "Every mismatch (CSV)")
    assert list(csv.reader(io.StringIO(tab.downloaded("mismatches.csv"))))[1:] == expected
