// The conditions that an explanation can be given.
import icons { Icon }
import ../desk { Hearing }
import ../search/conditions { Scope }
import ../session
import ./condition_form { ConditionForm }
import ./profile { Profile }

pub view Scopes(hearing: Hearing) {
  var is_editing = false
  live widest = hearing.scopes.map(it => it.inside.size()).max() else 0

  <section class="where">
    <div class="caption">
      <h3 class="eyebrow" id="where">"Where it happens"</h3>
      <button
        class="ghost small"
        aria-expanded={@is_editing}
        on.click={@is_editing = not @is_editing}
      >
        <Icon name={icons.sliders_horizontal}/>"Adjust"
      </button>
    </div>
    <div class="scopes" role="radiogroup" aria-labelledby="where">
      for i, scope in hearing.scopes key i {
        <Choice hearing={hearing} scope={scope} widest={@widest}/>
      }
    </div>
    if @is_editing {
      <ConditionForm
        condition={hearing.explanation.condition}
        on.change={desk.build_condition(hearing.finding, value)}
      />
    }
    <Profile
      records={session.analysis.findings[hearing.finding].sightings}
      side={hearing.explanation.habit.source()}
    />
  </section>
}

view Choice(hearing: Hearing, scope: Scope, widest: Int) {
  live wording = scope.condition.write(session.analysis.run.columns)

  <label class="scope">
    <input
      type="radio"
      name="scope"
      aria-label={@wording}
      checked={scope.condition == hearing.explanation.condition}
      on.change={desk.choose_condition(hearing.finding, scope.condition)}
    />
    <span class="wording">{@wording}</span>
    <span class="tally">
      "{scope.inside.hits.with_commas()} for, "
      <span class.against={scope.inside.others > 0}>
        "{scope.inside.others.with_commas()} against"
      </span>
    </span>
    <span class="bar" aria-hidden="true">
      <span class="hits" style.width="{percent(scope.inside.hits, widest)}%"></span>
      <span class="others" style.width="{percent(scope.inside.others, widest)}%"></span>
    </span>
  </label>
}

fn percent(part: Int, whole: Int) -> F64 { 100.0 * F64(part) / F64(max(1, whole)) }
