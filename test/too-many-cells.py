#!/usr/bin/env python3
"""Pastes outputs that have too many cells, and expects a refusal that leaves the paste in place."""
import sys

sys.dont_write_bytecode = True
from support.chromium import open_site


def output(records):
    header = ",".join(f"c{i}" for i in range(100))
    return "\n".join([header] + [f"{record}{',1' * 99}" for record in range(records)])


outputs = {"legacy": output(30_000), "replacement": output(30_001)}
with open_site(seconds=300) as tab:
    for side, text in outputs.items():
        tab.paste(f"#output-{side}", text)
    tab.click("button", "Compare")

    message = "There are 3,000,100 cells, in 30,001 records of 100 columns. The limit is 3,000,000."
    assert tab.wait_for(".pile h1, [role=alert]:not(:empty)") == [message]
    assert tab.texts("#output-replacement ~ [role=alert]") == [message]
    for side, text in outputs.items():
        assert tab.run("s => document.querySelector(s).value", f"#output-{side}") == text
