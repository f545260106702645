# Reviews

## 2027-01-09, at c3e84cb

Everything below was seen in the built site, in Chromium. A slash with spaces round it separates
lines.

**What I tried.** 158 drawn runs with planted defects, odd cells, tolerances and approvals, each
checked against exact decimals for its counts and for which mismatches the CSV has. All were right,
and none panicked. Tolerances at the last digit of the widest gap, and of 120 digits, across a
reload. Mixed notations, stray quotes, commas in headers, and cells that look like spreadsheet
formulas. Reruns with matches, two tabs, full storage, a phone's width, and runs of up to 3,000,000
cells.

### Bugs, worst first

**1. One garbled number changes every other value in its column by a factor of 1,000.**

- Old: `id|usage|fee / 1|1,204|10.00 / 2|2,913|20.00 / 3|3,250|30.00 / 4|12,345|40.00`. New: the
  same, but record 4's usage has lost a digit, and is `12,34`.
- Right: one mismatch, in record 4, as there is when that cell is `*****`. The other three are
  printed alike in both outputs, and fee shows that both use a decimal point.
- Seen: four mismatches, with new values of 1.204, 2.913 and 3.250. Review proposes "Shifted decimal
  point in usage", and approving it puts a defect that doesn't exist in the Markdown, with a net of
  −7,359.633. Nothing warns that the outputs were read differently, and "Compare as numbers" doesn't
  help. With 4,000 records and that one cell changed, there were 3,842 mismatches.
- Likewise, among rates such as `4.125`, one `4,50` in place of `4.500` makes the rest 4,125 and so
  on, and that cell is the only one that isn't reported.
- It can also pass a real error. Old: `id|usage / 1|1,204 / 2|2,913 / 3|3,250 / 4|12,345`. New: the
  same, with `2,993` and `12,34`. With a tolerance of 1, both are tolerated, "with a net of +0.075",
  and nothing is unexplained, though record 2 is out by 80.

**2. Tolerated errors that cancel in a total of five parts are reported nowhere individually.**

- Old: `id,a,b,c,d,e,total / 1,11.00,23.00,37.00,41.00,53.00,165.00 /
  2,19.00,29.00,31.00,47.00,59.00,185.00 / 3,13.00,27.00,33.00,43.00,61.00,177.00`. New: the same,
  but record 1 has 11.01 and 22.99. Give a and b a tolerance of 0.01.
- Right: both keep their CSV rows, and the Totals tab and the Markdown say that total agrees but its
  parts don't. SPEC.md says that errors that cancel in the totals are still reported individually,
  and README.md's question says that the CSV keeps those among the parts of a calculated column.
- Seen: the CSV is just its header, and neither the Totals tab nor the Markdown lists them. There's
  only each column's count and net. It was the same with 200 records, where a total of four parts was
  reported properly. Typing `a+b+c+d+e` under Columns brings the rows back, but nothing says to.

**3. One swapped date is missed, and the dates that are right are reported in its place.**

- Old: `id,due,read / 1,02/01/2027,01/25/2027 / 2,03/01/2027,02/25/2027 / 3,04/01/2027,03/25/2027 /
  4,04/15/2027,03/26/2027`. New: the same, but record 4 is due `15/04/2027`.
- Right: one mismatch, in record 4. No other cell differs, and read shows that both outputs put the
  month first. This isn't the wholly swapped column that the owner has settled.
- Seen: records 1 to 3 are mismatches, record 4 agrees, and Review proposes "Swapped day and month in
  due" with no counterexamples. With 4,000 bills due on the 1st, and that one on the 15th, there were
  3,666 false mismatches, and the real one wasn't in the CSV.
- The page does say that due is read in opposite orders, and giving both orders mends it. It says
  nothing if the old output prints the same dates year first, and the answer is just as wrong.

**4. An amount that's padded with one zero before its comma isn't read as a number.**

- Old: `id|fee / 1|0,913.25 / 2|0,007.00 / 3|1,204.50`, as the picture `9,999.99` prints them. New:
  `id|fee / 1|913.25 / 2|7.00 / 3|1204.50`.
- Right: no mismatch. README.md says that values are compared and not spellings, and `00,913.25`
  does agree with `913.25`.
- Seen: three mismatches, and still two with "Compare as numbers".

**5. Decisions go missing when a match is made while another run is open.**

- Old: `id,adj,NOTE / 1,-1.00,a / 2,-2.00,b / 3,3.00,c`. New: `id,adj,memo / 1,1.00,a / 2,2.00,b /
  3,3.00,c`. Approve "Lost sign in adj". Compare a rerun whose new output has one more column, and
  there match NOTE with memo. Then compare the first two outputs again.
- Right: the defect is still listed. README.md says that outputs with the same columns keep their
  decisions, and that making a match keeps them too.
- Seen: no defects and 2 unexplained, with no word of why. Undoing the match brings it back.

### For the owner to decide

- **Should a quote be able to join lines, in an output with bars?** In
  `id|name|fee / 1|AL|10.00 / 2|"BO|20.00 / 3|CY|30.00 / 4|DI"|40.00 / 5|ED|50.00`, lines 2 to 4
  become one record, with no warning. An error in record 3's fee then shows as one in record 2's name,
  and is in no total. Two ditto marks do the same. That's CSV's rule, but a mainframe may not know it.
- **Should a column that's read day first be named when the other output is year first?**
  `2027-04-15` and `2027-03-04` against `15/04/2027` and `04/03/2027` get an all-clear with no note,
  even if the new system should print the month first. README.md names this gap.
- **Should the downloads list tolerated errors that cancel only each other?** With +0.01, −0.01 and
  +5.00 in fee, and 0.01 tolerated, neither lists the first two. This is README.md's open question.
  The menu still calls that CSV "Every mismatch", and the file doesn't say that any were left out.
- **Should a second tab follow a change of tolerance?** After I removed one in another tab, the first
  still counted 532 as tolerated, while its own Columns showed no tolerance.
- **Should a match wait until it can be saved?** With storage full, I made a match, was warned that
  it wasn't saved, and reloaded. The defect that I'd approved earlier was missing too, until I made
  that match again.
- **Is three minutes acceptable at the limit?** 50,000 records of 60 columns, with a tenth of the
  amounts a cent out, took 185 seconds to compare, where README.md says about a minute for that size.
  The Unexplained tab then froze the page for 14 seconds.
