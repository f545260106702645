// Says which kinds of records some mismatches are in.
import ../rules/run { Side }
import ../search/conditions
import ../session
import ../words

// Draws nothing if no condition describes the records better than chance would.
pub view Profile(records: List<Size>, side: Side) {
  live run = session.analysis.run
  live leads = conditions.profile(@run, session.analysis.indexes.on(side), records)

  if @leads.first() is some(lead) {
    inside = words.share(lead.inside.hits, lead.inside.size())
    outside = words.share(records.size - lead.inside.hits, @run.records.size - lead.inside.size())
    <p class="profile">
      "Most common where "
      <b>{lead.condition.write(@run.columns)}</b>
      ": {inside} such records, and {outside} others."
    </p>
  }
}
