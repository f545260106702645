// The defect list, and the explanations that were turned down.
import icons { Icon }
import ../desk
import ../results/defects { Defect }
import ../rules/explanation { Explanation }
import ../session
import ../words
import ./cells { CellTable }

pub view DefectsPanel() {
  live columns = session.analysis.run.columns

  <div class="defects" tabindex="-1">
    if session.defects.is_empty() {
      <p class="blank-slate">"No defects yet. Each explanation that you approve is listed here."</p>
    }
    for defect in session.defects key defect.explanation { <DefectCard defect={defect}/> }
    if not session.review.rejected.is_empty() {
      <h2 class="eyebrow">"Rejected"</h2>
      <ul class="rejected">
        for explanation in session.review.rejected key explanation {
          <li>
            <span>
              <b>{words.title(explanation, @columns)}</b> " "
              {words.sentence(explanation.habit, @columns)}
            </span>
            <Reopen explanation={explanation}/>
          </li>
        }
      </ul>
    }
  </div>
}

view DefectCard(defect: Defect) {
  var is_open = false
  live columns = session.analysis.run.columns
  live explanation = defect.explanation
  live places = @columns[@explanation.column].most_places()

  <article class="defect card defect-{defect.position % 8}">
    <span class="number">{words.defect_name(defect.position)}</span>
    <div class="about">
      <h2>{words.title(@explanation, @columns)}</h2>
      <p>{words.sentence(@explanation.habit, @columns)}</p>
      if not @explanation.condition.clauses.is_empty() {
        <p class="where">"Only where " <b>{@explanation.condition.write(@columns)}</b> "."</p>
      }
      if words.lapse(defect.position, @explanation.condition, @columns) is some(note) {
        <p class="alert warning">{note}</p>
      }
      if not defect.causes.is_empty() {
        <p class="causes">
          "{words.follows_from(@explanation.habit)} " <b>{words.causes(defect.causes)}</b> "."
        </p>
      }
    </div>
    <dl class="facts">
      <div><dt>"Mismatches"</dt><dd>{defect.cells.size.with_commas()}</dd></div>
      <div><dt>"Counterexamples"</dt><dd>{defect.counterexamples.size.with_commas()}</dd></div>
      if defect.total is some(total) {
        <div><dt>"Net"</dt><dd>{total.net().signed(@places)}</dd></div>
        <div><dt>"Gross"</dt><dd>{total.gross().pretty(@places)}</dd></div>
      }
    </dl>
    <div class="buttons">
      <button
        class="ghost small"
        aria-label="Records of {words.defect_name(defect.position)}"
        aria-expanded={@is_open}
        on.click={@is_open = not @is_open}
      >
        <Icon name={icons.table}/>"Records"
      </button>
      <Reopen explanation={@explanation}/>
    </div>
    if @is_open { <DefectRecords defect={defect}/> }
  </article>
}

view DefectRecords(defect: Defect) {
  <div class="records">
    if defect.cells.is_empty() {
      <p class="muted">"No mismatch in these outputs is counted under it."</p>
    } else {
      <CellTable cells={defect.cells} label="Mismatches"/>
    }
    if not defect.counterexamples.is_empty() {
      <h3 class="eyebrow">"Counterexamples"</h3>
      <CellTable
        cells={defect.counterexamples}
        label="Counterexamples"
        contradicted={defect.explanation.habit}
        page_size={5}
      />
    }
  </div>
}

view Reopen(explanation: Explanation) {
  <button
    class="ghost small"
    aria-label="Reopen {words.title(explanation, session.analysis.run.columns)}"
    on.click={desk.reopen(explanation)}
  >
    <Icon name={icons.undo_2}/>"Reopen"
  </button>
}
