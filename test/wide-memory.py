#!/usr/bin/env python3
"""Checks how much memory the page keeps for each pasted cell, on a run of 100 columns.

A tab has about 4 GB, which the page shares with the worker that hands it a copy of the run. The
largest run has six million cells, so this keeps the page's own copy to about a fifth of that.
"""
import random
import sys

sys.dont_write_bytecode = True
from support.chromium import open_site

RECORDS, COLUMNS = 4000, 100
MAX_BYTES_A_CELL = 135

# Nearly all of the amounts are different, which takes the most room.
rng = random.Random(1959)
rows = [["id"] + [f"meter{i}" for i in range(1, COLUMNS)]]
for record in range(RECORDS):
    rows.append([str(record)] + [f"{rng.randrange(10_000)}.{rng.randrange(100):02}" for _ in range(1, COLUMNS)])
output = "\n".join(",".join(row) for row in rows)


def heap_size(tab):
    tab.call("HeapProfiler.collectGarbage")
    return tab.call("Runtime.getHeapUsage")["usedSize"]


with open_site(seconds=300) as tab:
    tab.wait_for("#output-legacy")
    before = heap_size(tab)
    tab.paste("#output-legacy", output)
    tab.paste("#output-replacement", output + "1")
    tab.click("button", "Compare")
    assert tab.wait_for(".pile h1") == ["1 unexplained"]
    bytes_a_cell = (heap_size(tab) - before) // (2 * RECORDS * COLUMNS)

print(f"The page keeps {bytes_a_cell} bytes for each cell.")
assert bytes_a_cell <= MAX_BYTES_A_CELL, f"{bytes_a_cell} bytes a cell is more than {MAX_BYTES_A_CELL}"
