// Says which kinds of records some mismatches are in.
import ../rules/run { Side }
import ../search/conditions
import ../session
import ../words

// Draws nothing if no condition describes the records better than chance would.
pub view Profile(records: List<Size>, side: Side) {
  live run = session.analysis.run
  live scopes = conditions.profile(@run, session.analysis.indexes.on(side), records)

  if @scopes.first() is some(scope) {
    inside = words.share(scope.inside.hits, scope.inside.size())
    outside = words.share(records.size - scope.inside.hits, @run.records.size - scope.inside.size())
    <p class="profile">
      "Most common where "
      <b>{scope.condition.write(@run.columns)}</b>
      ": {inside} such records, and {outside} others."
    </p>
  }
}
