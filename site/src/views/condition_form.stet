// Lets the analyst change an explanation's condition, a clause at a time.
import icons { Icon }
import ../reading/clause_text { Relation }
import ../rules/condition { Clause, Condition }
import ../session

pub view ConditionForm(condition: Condition, on.change: Condition) {
  var column: Size = 0
  var relation = Relation.equal
  var typed = ""
  var problem: Text? = none
  live columns = session.analysis.run.columns

  fn add() {
    check = clause_text.parse(@columns[@column], @relation, @typed) catch unreadable {
      @problem = unreadable.message
      return
    }

    (@typed, @problem) = ("", none)
    on.change(condition.narrowed(Clause { column: @column, check, kind: @columns[@column].kind }))
  }

  <form on.submit={add()}>
    if not condition.clauses.is_empty() {
      <div class="clauses">
        for i, clause in condition.clauses key i {
          wording = clause.write(@columns)
          <button
            type="button"
            class="small"
            aria-label="Remove {wording}"
            on.click={on.change(condition.without(clause))}
          >
            {wording}<Icon name={icons.x}/>
          </button>
        }
      </div>
    }
    <div class="clause">
      <select aria-label="Column" value={edit @column}>
        for i, choice in @columns key i { <option value={i}>{choice.name}</option> }
      </select>
      <select aria-label="Relation" value={edit @relation}>
        for choice in Relation.all { <option value={choice.name}>{choice.label}</option> }
      </select>
      <input aria-label="Value" placeholder="Value" autofocus value={edit @typed}/>
      <button>"Add"</button>
    </div>
    if @problem is some(message) { <p class="danger" role="alert">{message}</p> }
  </form>
}
