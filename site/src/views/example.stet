// Shows a habit at work in one record, so that the analyst can check it by hand.
import icons { Icon }
import ../desk { Hearing }
import ../rules/formula { Formula }
import ../rules/habit { Habit, Method }
import ../rules/run { Mismatch, Side }
import ../session
import ../words
import ./cells { Figure }
import ./record { RecordLink }

pub view Example(hearing: Hearing) {
  var turn = 0

  <section class="example">
    if not hearing.gain.is_empty() {
      cell = hearing.gain[@turn % hearing.gain.size]
      <div class="caption">
        <h3 class="eyebrow">"Worked through for " <RecordLink record={cell.record}/></h3>
        if hearing.gain.size > 1 {
          <button class="ghost small" on.click={@turn += 1}>
            <Icon name={icons.refresh_cw}/>"Another"
          </button>
        }
      </div>
      for side in Side.all {
        <Line habit={hearing.explanation.habit} cell={cell} side={side}/>
      }
    } else {
      <p class="muted">"Under this condition, it reproduces nothing that’s unexplained."</p>
    }
  </section>
}

view Line(habit: Habit, cell: Mismatch, side: Side) {
  <div class="line">
    <b>{side.label}</b>
    <div class="working">
      match habit {
        :slip(spoiled, slip) => {
          <span class="figures">{session.analysis.run.pretty(cell, habit.source())}</span>
          <small>
            if spoiled == side { "{words.slip_action(slip)}" } else { "leaves it as it is" }
          </small>
        }
        :calculation(formula, methods) | :knock_on(formula, methods) => {
          <Working formula={formula} method={methods.on(side)} record={cell.record} side={side}/>
        }
      }
    </div>
    <span class="result"><Figure cell={cell} side={side}/></span>
  </div>
}

view Working(formula: Formula, method: Method, record: Size, side: Side) {
  live columns = session.analysis.run.columns
  live inputs = method.inputs(session.analysis.run.records[record].values.on(side))
  live figures = List.filled_by(@inputs.size, i => @columns[i].pretty(@inputs[i], side))
  live exact = formula.evaluate(@inputs)

  <span class="figures">
    "{formula.write(@figures)} = {@exact?.pretty(method.rounding.places) else "nothing"}"
  </span>
  if method.shortcut is not none or @exact?.fits(method.rounding.places) == false {
    <small>{words.method_action(method, @columns.map(column => column.name))}</small>
  }
}
