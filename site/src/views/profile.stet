// Says which kinds of records some mismatches are in.
import ../rules/run { Side }
import ../search/conditions
import ../session
import ../words

// Draws nothing if no condition describes the records better than chance would.
pub view Profile(records: List<Size>, side: Side) {
  live run = session.analysis.run
  live leads = conditions.profile(session.analysis.indexes.on(side), records, @run.records.size)

  if @leads.first() is some(lead) {
    elsewhere = records.size - lead.inside.hits
    <p class="profile">
      "Most common where " <b>{lead.condition.write(@run.columns)}</b>
      ": {lead.inside.hits.with_commas()} of those {lead.inside.size().with_commas()} records, and "
      "{words.count_or_none(elsewhere)} of the other {(@run.records.size - lead.inside.size()).with_commas()}."
    </p>
  }
}
