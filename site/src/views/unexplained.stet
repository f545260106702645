// What's left on the pile, with any clues that it holds.
import ../desk
import ../results/clues { Remainder }
import ../session
import ../words
import ./cells { CellTable }
import ./profile { Profile }

pub view UnexplainedPanel() {
  live remainders = clues.remainders(session.analysis.run, session.ledger.unexplained)
  live chosen = @remainders.first_where(it => desk.column == it.column)

  if @remainders.is_empty() {
    <p class="blank-slate">{session.all_clear(:none_unexplained).join(" ")}</p>
  } else {
    <div class="unexplained">
      <div class="remainders">
        for remainder in @remainders {
          <RemainderCard remainder={remainder} is_chosen={@chosen?.column == remainder.column}/>
        }
      </div>
      <div class="card">
        <CellTable
          key={@chosen?.column}
          cells={@chosen?.cells else session.ledger.unexplained}
          label="Unexplained mismatches"
          is_searchable={true}
        />
      </div>
    </div>
  }
}

view RemainderCard(remainder: Remainder, is_chosen: Bool) {
  live columns = session.analysis.run.columns
  live column = @columns[remainder.column]

  <section class="remainder card" class.chosen={is_chosen}>
    <div class="caption">
      <h2>"{remainder.cells.size.with_commas()} in {@column.name}"</h2>
      <button
        class="ghost small"
        aria-label="Only {@column.name}"
        aria-pressed={is_chosen}
        on.click={desk.show_unexplained(if is_chosen { none } else { remainder.column })}
      >
        "Only these"
      </button>
    </div>
    <Profile records={remainder.cells.map(cell => cell.record)} side={:legacy}/>
    for clue in remainder.clues key clue {
      <p class="clue">{words.clue(clue, @column, @columns)}</p>
    }
  </section>
}
