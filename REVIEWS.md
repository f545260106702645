# Reviews

## 2027-01-09, at c3e84cb

Everything below was seen in the built site, in Chromium. A slash with spaces round it separates
lines.

**What I tried.** 158 drawn runs with planted defects, odd cells, tolerances and approvals, each
checked against exact decimals for its counts and for which mismatches the CSV has. All were right,
and none panicked. Tolerances at the last digit of the widest gap, and of 120 digits, across a
reload. Mixed notations, stray quotes, commas in headers, and cells that look like spreadsheet
formulas. Reruns with matches, two tabs, full storage, a phone's width, and runs of up to 3,000,000
cells.

### Bugs, worst first

**1. One garbled number changes every other value in its column by a factor of 1,000.**

- Old: `id|usage|fee / 1|1,204|10.00 / 2|2,913|20.00 / 3|3,250|30.00 / 4|12,345|40.00`. New: the
  same, but record 4's usage has lost a digit, and is `12,34`.
- Right: one mismatch, in record 4, as there is when that cell is `*****`. The other three are
  printed alike in both outputs, and fee shows that both use a decimal point.
- Seen: four mismatches, with new values of 1.204, 2.913 and 3.250. Review proposes "Shifted decimal
  point in usage", and approving it puts a defect that doesn't exist in the Markdown, with a net of
  −7,359.633. Nothing warns that the outputs were read differently, and "Compare as numbers" doesn't
  help. With 4,000 records and that one cell changed, there were 3,842 mismatches.
- Likewise, among rates such as `4.125`, one `4,50` in place of `4.500` makes the rest 4,125 and so
  on, and that cell is the only one that isn't reported.
- It can also pass a real error. Old: `id|usage / 1|1,204 / 2|2,913 / 3|3,250 / 4|12,345`. New: the
  same, with `2,993` and `12,34`. With a tolerance of 1, both are tolerated, "with a net of +0.075",
  and nothing is unexplained, though record 2 is out by 80.

**2. Tolerated errors that cancel in a total of five parts are reported nowhere individually.**

- Old: `id,a,b,c,d,e,total / 1,11.00,23.00,37.00,41.00,53.00,165.00 /
  2,19.00,29.00,31.00,47.00,59.00,185.00 / 3,13.00,27.00,33.00,43.00,61.00,177.00`. New: the same,
  but record 1 has 11.01 and 22.99. Give a and b a tolerance of 0.01.
- Right: both keep their CSV rows, and the Totals tab and the Markdown say that total agrees but its
  parts don't. SPEC.md says that errors that cancel in the totals are still reported individually,
  and README.md's question says that the CSV keeps those among the parts of a calculated column.
- Seen: the CSV is just its header, and neither the Totals tab nor the Markdown lists them. There's
  only each column's count and net. It was the same with 200 records, where a total of four parts was
  reported properly. Typing `a+b+c+d+e` under Columns brings the rows back, but nothing says to.

**3. One swapped date is missed, and the dates that are right are reported in its place.**

- Old: `id,due,read / 1,02/01/2027,01/25/2027 / 2,03/01/2027,02/25/2027 / 3,04/01/2027,03/25/2027 /
  4,04/15/2027,03/26/2027`. New: the same, but record 4 is due `15/04/2027`.
- Right: one mismatch, in record 4. No other cell differs, and read shows that both outputs put the
  month first. This isn't the wholly swapped column that the owner has settled.
- Seen: records 1 to 3 are mismatches, record 4 agrees, and Review proposes "Swapped day and month in
  due" with no counterexamples. With 4,000 bills due on the 1st, and that one on the 15th, there were
  3,666 false mismatches, and the real one wasn't in the CSV.
- The page does say that due is read in opposite orders, and giving both orders mends it. It says
  nothing if the old output prints the same dates year first, and the answer is just as wrong.

**4. An amount that's padded with one zero before its comma isn't read as a number.**

- Old: `id|fee / 1|0,913.25 / 2|0,007.00 / 3|1,204.50`, as the picture `9,999.99` prints them. New:
  `id|fee / 1|913.25 / 2|7.00 / 3|1204.50`.
- Right: no mismatch. README.md says that values are compared and not spellings, and `00,913.25`
  does agree with `913.25`.
- Seen: three mismatches, and still two with "Compare as numbers".

**5. Decisions go missing when a match is made while another run is open.**

- Old: `id,adj,NOTE / 1,-1.00,a / 2,-2.00,b / 3,3.00,c`. New: `id,adj,memo / 1,1.00,a / 2,2.00,b /
  3,3.00,c`. Approve "Lost sign in adj". Compare a rerun whose new output has one more column, and
  there match NOTE with memo. Then compare the first two outputs again.
- Right: the defect is still listed. README.md says that outputs with the same columns keep their
  decisions, and that making a match keeps them too.
- Seen: no defects and 2 unexplained, with no word of why. Undoing the match brings it back.

### For the owner to decide

- **Should a quote be able to join lines, in an output with bars?** In
  `id|name|fee / 1|AL|10.00 / 2|"BO|20.00 / 3|CY|30.00 / 4|DI"|40.00 / 5|ED|50.00`, lines 2 to 4
  become one record, with no warning. An error in record 3's fee then shows as one in record 2's name,
  and is in no total. Two ditto marks do the same. That's CSV's rule, but a mainframe may not know it.
- **Should a column that's read day first be named when the other output is year first?**
  `2027-04-15` and `2027-03-04` against `15/04/2027` and `04/03/2027` get an all-clear with no note,
  even if the new system should print the month first. README.md names this gap.
- **Should the downloads list tolerated errors that cancel only each other?** With +0.01, −0.01 and
  +5.00 in fee, and 0.01 tolerated, neither lists the first two. This is README.md's open question.
  The menu still calls that CSV "Every mismatch", and the file doesn't say that any were left out.
- **Should a second tab follow a change of tolerance?** After I removed one in another tab, the first
  still counted 532 as tolerated, while its own Columns showed no tolerance.
- **Should a match wait until it can be saved?** With storage full, I made a match, was warned that
  it wasn't saved, and reloaded. The defect that I'd approved earlier was missing too, until I made
  that match again.
- **Is three minutes acceptable at the limit?** 50,000 records of 60 columns, with a tenth of the
  amounts a cent out, took 185 seconds to compare, where README.md says about a minute for that size.
  The Unexplained tab then froze the page for 14 seconds.

## 2027-01-09, a second review, at 254ae0a

Everything below was seen in the built site, in Chromium. The code is as it was for the review above,
and I didn't try its five bugs again.

**What I tried.** Mostly what that review left: which habit is proposed, conditions, copybooks and
files. 100 drawn calculations, with eight formulas, eight ways of rounding, negatives and up to 15
digits, were checked against exact fractions. In 99, the first proposal reproduced every mismatch,
with the right counts for and against. In the other, whose results were a few cents, it wasn't a
calculation. 60 drawn copybooks, with signs, date orders and skipped lines, gave just the right
mismatches in the CSV. Also typed clauses and formulas, decisions across reruns and reloads, files
with odd endings and encodings, 320 pixels, dark mode, and 50,000 records that were shuffled, had long
texts or were printed as floats. Nothing panicked.

### Bugs, worst first

**1. An approved condition changes its meaning when its column is read another way.**

- Old: `id,branch,adj / 1,12,-1.00 / 2,12,-2.00 / 3,13,-3.00 / 4,14,-4.00`. New: the same, but records
  1 to 3 have lost their minus. Give "Lost sign in adj" the condition `branch isn’t 12`, and approve
  it, which leaves 2 unexplained. Then, under Columns, compare branch as text.
- Right: D1 still has just record 3, or the page says that its condition no longer works. Branch is
  still `12` in records 1 and 2, and README.md says that a cell is covered only if its record meets the
  condition.
- Seen: "Every mismatch is explained". D1 still says "Only where branch isn’t 12", but has all three,
  and so does the CSV.
- With `branch is 12`, D1 goes from 2 mismatches to none, as if it had been fixed, and Review has
  "Nothing more to propose". A condition that the page found does the same.
- A rerun is enough, with nothing changed under Columns. Approve `branch is 12`, and compare the same
  outputs with `1A` and `1B` for branches 13 and 14. D1 has no mismatches, though both are still there.

**2. A column of two-digit years is reported as an overflow, and can't be reported as anything else.**

- Old: `id,year / 1,27 / 2,28 / 3,31`. New: `id,year / 1,2027 / 2,2028 / 3,2031`.
- Right: "Dropped century in year". SPEC.md names two-digit years, and every value has just two digits.
- Seen: the only proposal is "Overflow in year", with "The old system keeps only 3 digits before the
  point", and that's what goes in the defect list. The right habit is listed under it, where it can't
  be approved. Rejecting the overflow leaves "Nothing more to propose", and comparing the column as
  dates doesn't help. With `98` and `1998` among them, it's still an overflow.

**3. The old system is said to round half up, when it rounds half-even.**

- Both have the header `id,plan,usage,rate,charge`, and records 1 to 600. Usage is the id, and the rate
  is 0.1437. The plan is A if 3 divides the id, and otherwise B. Both round usage × rate half-even to
  cents, except that the new one truncates for plan A.
- Right: "the old system rounds half-even and the new one truncates", where plan is A, with 99 for and
  none against. That's the wording with 499 or 1,000 such records. README.md says that a habit with the
  same mismatches and more counterexamples isn't proposed.
- Seen: "the old system rounds half up", with record 450 as a counterexample. Half-even isn't listed
  under it, and rejecting it doesn't bring that explanation forward. So the defect list names the wrong
  rounding as the one to match. It happened in two of six drawn runs of 4,000 interest payments too.

**4. Errors that cancel aren't picked out when a total is printed before its parts.**

- Old: `id,total,a,b / 1,34.00,11.00,23.00 / 2,48.00,19.00,29.00 / 3,40.00,13.00,27.00`. New: the same,
  but record 1 has 11.01 and 22.99. Give a and b a tolerance of 0.01.
- Right: both keep their CSV rows, and Totals and the Markdown say that total agrees but its parts
  don't, as SPEC.md requires.
- Seen: the CSV is just its header, and neither Totals nor the Markdown lists them. Review proposes
  "Knock-on effect in b", with no counterexamples. With errors of 5.00 and no tolerance, it says that
  "Both systems work out total − a", and nothing says that they cancel. Typing `a+b` for total mends
  it. This is the harm of bug 2 above, but with just two parts, and with the relation found.

**5. Adding ten accounts turns a clean run into 3,080 mismatches and a false defect.**

- Both have the header `id|month|prior`, with ids from 1, and months that go round from 1 to 12. Prior
  is `N/A` in month 1. Otherwise it's `00012.50` in the old output and `12.50` in the new.
- Right: no mismatch, as there is with 3,240 records. Eleven cells in twelve are numbers, and README.md
  says that values are compared and not spellings.
- Seen: with 3,360 records, there are 3,080 mismatches, and Review proposes "Dropped leading zeros in
  prior" with no counterexamples. "Compare as numbers" mends it.

**6. A typed clause can mean something other than what was typed.**

- Old: `id,pay,adj / 1,Cash or check,-1.00 / 2,Cash or check,-2.00 / 3,Card,-3.00`. New: the same with
  no minus. Add the clause `pay isn’t Cash or check`, and approve.
- Right: the defect has record 3 alone. Seen: it has all three, under "Only where pay isn’t Cash or
  check". With "is", it has none.
- Old: `id;due;adj / 1;15/01/2027;-1,00 / 2;20/02/2027;-2,00 / 3;01/04/2027;-3,00 /
  4;25/04/2027;-4,00`. New: the same, but only record 2 keeps its minus. Add `due ≥ 01/04/2027`, just
  as record 3 has it.
- Right: April 1, or a refusal, as `25/04/2027` gets. Seen: it's taken as `due ≥ 2027-01-04`, and lets
  in all four. Likewise `-1,500` is taken as minus fifteen hundred, though adj has decimal commas.

**7. A plus sign that stands apart from its digits isn't read, though a minus is.**

- Old: `id|fee / 1|+  12.50 / 2|-  12.50 / 3|+1005.00`, as the picture `+ZZZ9.99` prints them. New:
  `id|fee / 1|12.50 / 2|-12.50 / 3|1005.00`.
- Right: no mismatch, since values are compared and not spellings.
- Seen: record 1 is a mismatch, even with "Compare as numbers". So are `$  7.00` against `7.00`, and
  `$-12.50` against `-12.50`.

### For the owner to decide

- **Should a padded identifier of 16 digits find its partner?** `0004111111111111111` doesn't pair with
  `4111111111111111`, as README.md's limit of 15 digits implies. So card numbers are paired in order,
  and 4,000 records that agreed, but came in another order, had 46,658 mismatches. Choosing the column
  as the identifier pairs nothing.
- **Should the page suggest a date order for six bare digits?** `270108` against `20270108` is proposed
  as an overflow that "keeps only 7 digits", and three such records have a net of +60,000,000. Giving
  the old order under Columns makes it "Dropped century", but nothing says to. README.md names this gap.
- **Should a defect that a rerun has cleared say so?** With 20 lost signs all fixed, the Markdown still
  says "The new system drops the minus sign", now with 0 mismatches and 20 counterexamples. That reads
  as a bad explanation. It looks the same if the rerun's new output just lacks the column.
- **Should a rejection hold when a rerun has more evidence?** I rejected a lost sign that rested on one
  record. In a rerun with three, Review had "Nothing more to propose", and neither it nor the Markdown
  mentioned the rejection. It's only under Defects.
- **Should a cell that isn't a number count in a net?** `*****` against `123456.00` is "Net +123,456.00"
  in the Markdown, but has no difference in the CSV. Two blank parts against two zeros are listed under
  Totals as "total agrees but its parts don’t". README.md's rules allow both.
- **Is two minutes acceptable for eight columns?** 50,000 records took 125 seconds when the new system
  printed three calculated columns as unrounded floats, and 39 when it printed them to four places.
  Setting a tolerance then took another 125. README.md gives 22 seconds for 48,000 records.
