// The list at the top of the Markdown. It discloses what the page does beside its count.
import ../rules/ledger { Ledger }
import ../rules/run { Run, Side }
import ./allowances
import ./markdown { figure, states }
import ./pairing_notes

pub fn facts(run: Run, ledger: Ledger) -> List<Text> {
  claim tells_all(result, run, ledger)

  about_pairing(run, ledger) + about_reading(run) + counts(run, ledger) + gaps(run)
}

pub spec fn tells_all(lines: [Text], run: Run, ledger: Ledger) -> Bool {
  tells_of_pairing(lines, run, ledger)
    and tells_of_reading(lines, run)
    and sums_up(lines, run, ledger)
    and tells_of_uncompared(lines, run)
}

fn about_pairing(run: Run, ledger: Ledger) -> List<Text> {
  claim tells_of_pairing(result, run, ledger)

  var lines: List<Text> = ["- Records were {pairing_notes.basis(run)}"]
  if ledger.unexplained.is_empty() and pairing_notes.blind_spot(run) is some(caution) {
    lines.push("  - {caution}")
  }

  lines
}

// They say how the records were paired and, with nothing left unexplained, what a guessed
// identifier could hide.
spec fn tells_of_pairing(lines: [Text], run: Run, ledger: Ledger) -> Bool {
  lines.has("- Records were {pairing_notes.basis(run)}")
    and if ledger.unexplained.is_empty() and pairing_notes.blind_spot(run) is some(caution) {
      lines.has("  - {caution}")
    } else {
      true
    }
}

fn about_reading(run: Run) -> List<Text> {
  claim tells_of_reading(result, run)

  // The label keeps a name such as "# of days" from starting an item, where it would be markup.
  var lines = pairing_notes.opposed_dates(run).map(line => "- Date order: {line}")
  for side in Side.all {
    if pairing_notes.skipped(run, side) is some(note) { lines.push("- {note}") }
  }

  for column in run.columns {
    if column.old_name is some(name) { lines.push("- Matched: {name} with {column.name}") }
  }

  lines
}

// They say which dates were read in opposite orders, count each output's skipped lines, and give
// both names of each matched column.
spec fn tells_of_reading(lines: [Text], run: Run) -> Bool {
  (every line in pairing_notes.opposed_dates(run) { lines.has("- Date order: {line}") })
    and (every side: Side {
      if pairing_notes.skipped(run, side) is some(note) { lines.has("- {note}") } else { true }
    })
    and every column in run.columns {
      if column.old_name is some(name) {
        lines.has("- Matched: {name} with {column.name}")
      } else {
        true
      }
    }
}

fn counts(run: Run, ledger: Ledger) -> List<Text> {
  claim sums_up(result, run, ledger)

  var lines: List<Text> = [
    figure("Records compared", run.records.size),
    figure("Records with no partner", run.strays.size),
    figure("Mismatches", run.mismatches.size),
    figure("Explained", ledger.counted.sum(cells => cells.size)),
  ]

  if not ledger.tolerated.is_empty() { lines.push(figure("Tolerated", ledger.tolerated.size)) }
  lines.extend(allowances.of_columns(run, ledger.tolerated).map(it => "  - {it.line(run)}"))
  lines.push(figure("Unexplained", ledger.unexplained.size))
  lines
}

spec fn sums_up(lines: [Text], run: Run, ledger: Ledger) -> Bool {
  states(lines, "Records compared", run.records.size)
    and states(lines, "Records with no partner", run.strays.size)
    and states(lines, "Mismatches", run.mismatches.size)
    and states(lines, "Explained", ledger.counted.sum(cells => cells.size))
    and (ledger.tolerated.is_empty() or states(lines, "Tolerated", ledger.tolerated.size))
    and (every allowance in allowances.of_columns(run, ledger.tolerated) {
      lines.has("  - {allowance.line(run)}")
    })
    and states(lines, "Unexplained", ledger.unexplained.size)
}

// What those counts can't vouch for: partners that may be wrong, and columns that weren't compared.
fn gaps(run: Run) -> List<Text> {
  claim tells_of_uncompared(result, run)

  var lines = List<Text>()
  if pairing_notes.ambiguity(run) is some(warning) { lines.push("- {warning}") }
  if pairing_notes.uncompared(run) is some(uncompared) {
    lines.push("- {uncompared.heading()}:")
    for line in uncompared.lines { lines.push("  - {line}") }
  }

  lines
}

spec fn tells_of_uncompared(lines: [Text], run: Run) -> Bool {
  uncompared = pairing_notes.uncompared(run) else return true
  every line in uncompared.lines {
    any fact in lines { fact == "  - {line}" }
  }
}
