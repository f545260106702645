#!/usr/bin/env python3
"""Takes two outputs of 50,000 bills through the built site, from the paste to both downloads.

The bills are worked out here in whole cents, with defects planted in them, so it's known which
defect each mismatch belongs to. Two arguments give another count of records, and pad the outputs
to that many columns.
"""
import collections
import csv
import io
import random
import sys
import time

sys.dont_write_bytecode = True
from support.chromium import open_site, wait_until

NAMES = ["account", "plan", "usage", "rate", "charge", "credit", "total", "paid", "ends"]
RECORDS, COLUMNS = map(int, sys.argv[1:] or [50_000, len(NAMES)])
PADDING = COLUMNS - len(NAMES)

# Each column's defect and its condition, in the order that they're approved.
DEFECTS = {
    "charge": ("Truncation in charge", "plan is BUSINESS"),
    "credit": ("Lost sign in credit", "plan is SOLAR"),
    "ends": ("Two-digit year in ends", "any record"),
    "total": ("Knock-on effect in total", "any record"),
}


def invent(rng, account):
    """One account's bill from each system."""
    plan = rng.choice(["HOME", "HOME", "FARM", "BUSINESS", "SOLAR"])
    usage, rate = rng.randrange(90, 9000), rng.randrange(1100, 2400)
    old = {
        "account": account, "plan": plan, "usage": usage, "rate": rate,
        "charge": (usage * rate + 50) // 100,
        "credit": rng.randrange(-9000, 1500) if rng.random() < 0.3 else None,
        "paid": rng.randrange(1000, 200_000), "ends": rng.randrange(2027, 2053),
    }
    new = dict(old)
    if plan == "BUSINESS":
        new["charge"] = usage * rate // 100
    if plan == "SOLAR" and old["credit"]:
        new["credit"] = abs(old["credit"])
    if old["ends"] >= 2050:
        new["ends"] -= 100
    for bill in old, new:
        bill["total"] = bill["charge"] + (bill["credit"] or 0)
    return old, new


def show(name, value):
    if value is None:
        return ""
    if name in ("charge", "credit", "total", "paid"):
        return f"{'-' if value < 0 else ''}{abs(value) // 100}.{abs(value) % 100:02}"
    return {"rate": f"0.{value}", "ends": f"{value}-06-30"}.get(name, str(value))


def output(bills):
    rows = [NAMES + [f"meter{i}" for i in range(PADDING)]]
    for bill in bills:
        rng = random.Random(bill["account"])
        padding = [show("paid", rng.randrange(100_000)) for _ in range(PADDING)]
        rows.append([show(name, bill[name]) for name in NAMES] + padding)
    return "\n".join(",".join(row) for row in rows)


def expected_row(old, new, name):
    gap = "" if name == "ends" else show(name, new[name] - old[name])
    owner = [f"D{list(DEFECTS).index(name) + 1}", DEFECTS[name][0]] if name in DEFECTS else ["", "Unexplained"]
    return [str(old["account"]), name, show(name, old[name]), show(name, new[name]), gap, *owner]


def expect(found, wanted):
    assert found == wanted, f"found {found!r}, but expected {wanted!r}"


rng = random.Random(1959)
pairs = [invent(rng, 400_000 + i) for i in range(RECORDS + 1)]

# Some payments go to each other's accounts. No habit explains that, and it cancels in the total.
for i in range(1, RECORDS - 1, 500):
    first, second = pairs[i][1], pairs[i + 1][1]
    first["paid"], second["paid"] = second["paid"], first["paid"]

# Each system lacks one of the other's bills, and the new one prints them in another order.
old_bills = [old for old, _ in pairs[:-1]]
new_bills = rng.sample([new for _, new in pairs[1:]], RECORDS)
rows = [expected_row(old, new, name) for old, new in pairs[1:-1] for name in NAMES if old[name] != new[name]]
counts = collections.Counter(row[1] for row in rows)
swapped = 2 * RECORDS // 500
strays = [
    [str(pairs[0][0]["account"]), "", "", "", "", "", "Only in the old system"],
    [str(pairs[-1][1]["account"]), "", "", "", "", "", "Only in the new system"],
]


def download_both(tab):
    for item in "Defect list (Markdown)", "Every mismatch (CSV)":
        tab.click("button", "Download")
        tab.click("[role=menuitem]", item)
    texts = tab.downloaded("defects.md"), tab.downloaded("mismatches.csv")
    for file in tab.downloads.iterdir():
        file.unlink()
    return texts


def expect_rows(spreadsheet, wanted_rows):
    written = list(csv.reader(io.StringIO(spreadsheet)))[1:]
    expect(len(written), len(wanted_rows))
    for found, wanted in zip(written, wanted_rows):
        expect(found, wanted)


with open_site(seconds=540) as tab:
    tab.paste("#output-legacy", output(old_bills))
    tab.paste("#output-replacement", output(new_bills))
    started = time.monotonic()
    tab.click("button", "Compare")
    expect(tab.wait_for(".pile h1, [role=alert]:not(:empty)"), [f"{len(rows):,} unexplained"])
    print(f"Compared {RECORDS:,} records of {COLUMNS} columns in {time.monotonic() - started:.0f} s.")
    expect(tab.texts(".whole"), [f"of {len(rows):,} mismatches in {RECORDS - 1:,} records, paired by account (a guess)"])

    left = len(rows)
    for name, (title, _) in DEFECTS.items():
        time.sleep(1)  # The page ignores a decision that comes just after another.
        tab.click(".queue .title", title)
        wait_until(lambda: tab.texts(".queue [aria-current=true] .title") == [title])
        tab.click(".decision .primary", "Approve")
        wait_until(lambda: tab.texts(".pile h1") != [f"{left:,} unexplained"])
        left -= counts[name]
        expect(tab.texts(".pile h1"), [f"{left:,} unexplained"])

    tab.click("[role=tab]", "Defects 4")
    expect(tab.wait_for(".defect h2"), [title for title, _ in DEFECTS.values()])
    expect(tab.texts(".facts div:first-child dd"), [f"{counts[name]:,}" for name in DEFECTS])
    tab.click("[role=tab]", "Totals")
    expect(tab.wait_for(".in-column h2"), [f"The totals of paid agree, but {swapped} records don’t"])

    report, spreadsheet = download_both(tab)
    print(f"Had both downloads after {time.monotonic() - started:.0f} s.")

    # With the last defect reopened, a cent is tolerated in its column, and any swap of payments.
    tab.click("[role=tab]", "Defects 4")
    tab.wait_for(".defect")
    tab.run("s => document.querySelector(s).click()", "[aria-label='Reopen Knock-on effect in total']")
    tab.click("button", "Columns")
    for name, tolerance in ("total", "0.01"), ("paid", "2000"):
        tab.paste(f"[aria-label='Tolerance for {name}']", tolerance)
    tab.click("button", "Compare again")
    allowances, headline = tab.wait_for(".allowances li"), tab.texts(".pile h1")
    tolerant_report, tolerant_spreadsheet = download_both(tab)
    print(f"Had them again with tolerances after {time.monotonic() - started:.0f} s.")

expect_rows(spreadsheet, rows + strays)

outline = [f"- Mismatches: {len(rows):,}", f"- Explained: {len(rows) - swapped:,}", f"- Unexplained: {swapped}"]
for number, (name, (title, where)) in enumerate(DEFECTS.items(), 1):
    outline += [f"## D{number}. {title}", f"- Where: {where}", "- Counterexamples: 0"]
    outline.append(f"- Mismatches: {counts[name]:,}")
for heading in "Unexplained in paid", "Errors that cancel in the total of paid":
    outline += [f"## {heading}", f"- Mismatches: {swapped}"]
starts = ("## ", "- Mismatches", "- Explained", "- Unexplained", "- Where", "- Counterexamples")
expect([line for line in report.splitlines() if line.startswith(starts)], outline)


def with_tolerances(row):
    """Every mismatch keeps its row, and the swapped payments cancel in their total."""
    if row[1] == "total":
        return row[:5] + ["", "Tolerated" if row[4] == "-0.01" else "Unexplained"]
    return row[:5] + ["", "Tolerated, but cancels in a total"] if row[1] == "paid" else row


expect_rows(tolerant_spreadsheet, [with_tolerances(row) for row in rows] + strays)
cents = sum((row[1], row[4]) == ("total", "-0.01") for row in rows)
expect(headline, [f"{counts['total'] - cents:,} unexplained"])
expect(allowances, [
    f"{cents:,} in total are within 0.01, with a net of −{show('total', cents)}",
    f"{swapped} in paid are within 2000, with a net of 0.00",
])
assert f"- Tolerated: {cents + swapped:,}\n  - {allowances[0]}\n  - {allowances[1]}\n" in tolerant_report
