// The conditions that an explanation can be given.
import ../desk { Hearing }
import ../search/conditions { Lead }
import ../session

pub view Scopes(hearing: Hearing) {
  live finding = session.analysis.findings[hearing.finding]
  live widest = @finding.scopes.map(it => it.inside.size()).max() else 0

  <fieldset class="scopes">
    <legend class="eyebrow">"Where it happens"</legend>
    for i, scope in @finding.scopes key i {
      <Scope hearing={hearing} scope={scope} widest={@widest}/>
    }
  </fieldset>
}

view Scope(hearing: Hearing, scope: Lead, widest: Int) {
  live wording = scope.condition.write(session.analysis.run.columns)

  <label class="scope">
    <input
      type="radio"
      name="scope"
      aria-label={@wording}
      checked={scope.condition == hearing.explanation.condition}
      on.change={desk.try_condition(hearing.finding, scope.condition)}
    />
    <span class="wording">{@wording}</span>
    <span class="tally">
      "{scope.inside.hits.with_commas()} for, "
      <span class.against={scope.inside.others > 0}>
        "{scope.inside.others.with_commas()} against"
      </span>
    </span>
    <span class="bar" aria-hidden="true">
      <span class="hits" style.width="{percent(scope.inside.hits, widest)}%"></span>
      <span class="others" style.width="{percent(scope.inside.others, widest)}%"></span>
    </span>
  </label>
}

fn percent(part: Int, whole: Int) -> F64 { 100.0 * F64(part) / F64(max(1, whole)) }
