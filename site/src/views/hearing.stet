// One explanation, with the case for it and against it, and the buttons that decide.
import icons { Icon }
import ../desk { Hearing }
import ../rules/explanation { Explanation }
import ../rules/habit { Habit }
import ../session
import ../words
import ./cells { CellTable }
import ./example { Example }
import ./scopes { Scopes }

fn decide(explanation: Explanation, is_approved: Bool) {
  desk.offer_undo(explanation, if is_approved { "Approved" } else { "Rejected" })
  if is_approved { session.approve(explanation) } else { session.reject(explanation) }
  Window.focus("hearing")
  Window.scroll_to("top")
}

pub view HearingCard(hearing: Hearing) {
  live columns = session.analysis.run.columns
  live explanation = hearing.explanation

  <article class="hearing card">
    <header>
      <h2 id="hearing" tabindex="-1">{words.title(@explanation, @columns)}</h2>
      <p class="claim">{words.sentence(@explanation.habit, @columns)}</p>
    </header>
    <div class="case">
      <Example hearing={hearing}/>
      <Scopes hearing={hearing}/>
    </div>
    <Counterexamples hearing={hearing}/>
    <Caution hearing={hearing}/>
    <Decision hearing={hearing}/>
    <Lookalikes habits={session.analysis.findings[hearing.finding].lookalikes}/>
    if not hearing.evidence.reproduced.is_empty() {
      <details>
        <summary>
          "The {hearing.evidence.reproduced.size.with_noun("record", "records")} that it reproduces"
        </summary>
        <CellTable
          key={@explanation.condition}
          cells={@explanation.cells(hearing.evidence.reproduced)}
          label="Reproduced records"
        />
      </details>
    }
  </article>
}

view Counterexamples(hearing: Hearing) {
  live cells = hearing.explanation.cells(hearing.evidence.counterexamples)

  <section class="against">
    if @cells.is_empty() and hearing.evidence.reproduced.is_empty() {
      <p class="muted">"No record bears on it under this condition."</p>
    } else if @cells.is_empty() {
      <p class="clean">
        <Icon name={icons.circle_check}/>
        <span>
          <b>"No counterexamples."</b>
          " Wherever it would make a difference under this condition, it does."
        </span>
      </p>
    } else {
      <h3>{@cells.size.with_noun("counterexample", "counterexamples")}</h3>
      <p class="muted">
        "The habit would show in these records, but they don’t have the values that it calls for."
      </p>
      <CellTable
        key={hearing.explanation.condition}
        cells={@cells}
        label="Counterexamples"
        contradicted={hearing.explanation.habit}
        page_size={5}
      />
    }
  </section>
}

// Many records with the same two values are no more proof of a habit than one of them is.
view Caution(hearing: Hearing) {
  live run = session.analysis.run
  live cells = hearing.explanation.cells(hearing.evidence.reproduced)
  live pairs = Set.of(@cells.map(cell => @run.records[cell.record].cell(cell.column)))

  if @pairs.size == 1 {
    <p class="alert warning">
      "This rests on just one pair of values, {@run.pretty(@cells[0], :legacy)} and "
      "{@run.pretty(@cells[0], :replacement)}, so it may be a coincidence."
    </p>
  }
}

view Lookalikes(habits: List<Habit>) {
  if not habits.is_empty() {
    <details class="lookalikes">
      <summary>
        "{habits.size.with_noun("other habit fits", "other habits fit")} these outputs just as well"
      </summary>
      <ul>
        for habit in habits key habit {
          <li>{words.sentence(habit, session.analysis.run.columns)}</li>
        }
      </ul>
    </details>
  }
}

view Decision(hearing: Hearing) {
  live against = hearing.evidence.counterexamples.size
  live taken = hearing.evidence.reproduced.size - hearing.gain.size
  live tolerated = hearing.gain.count(cell => session.tolerated.has(cell))
  live is_circular = session.review.is_circular_with(hearing.explanation)

  <div class="decision">
    <button
      class="primary"
      disabled={hearing.gain.is_empty() or @is_circular}
      on.click={decide(hearing.explanation, true)}
    >
      <Icon name={icons.check}/>
      if @against == 0 { "Approve" } else { "Approve anyway" }
    </button>
    <button on.click={decide(hearing.explanation, false)}>
      <Icon name={icons.x}/>"Reject"
    </button>
    <p class="effect">
      if @is_circular {
        "An approved defect has this calculation the other way round, so they would explain each "
        "other away. To approve this one, first reopen that under Defects."
      } else {
        "Approving takes " <b>{hearing.gain.size.with_commas()}</b> " off the pile."
        if @tolerated > 0 { " That counts {@tolerated.with_commas()} tolerated for now." }
        if @taken > 0 {
          " It also fits {@taken.with_commas()} that an approved defect keeps."
        }
      }
    </p>
  </div>
}
