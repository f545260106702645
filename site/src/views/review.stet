// The queue of proposed explanations, beside the one that's up for a decision.
import ../desk { Hearing }
import ../search/findings { Proposal }
import ../search/queue
import ../session
import ../words
import ./hearing { HearingCard }

pub view ReviewPanel() {
  if desk.hearing is some(open) {
    <div class="review">
      <ul class="queue" aria-label="Proposed explanations">
        for proposal in desk.proposals { <QueueItem proposal={proposal} open={open}/> }
      </ul>
      <HearingCard key={open.finding} hearing={open}/>
    </div>
  } else {
    <NothingToReview/>
  }
}

// The open item's figures follow the condition that's being tried.
view QueueItem(proposal: Proposal, open: Hearing) {
  live explanation = proposal.explanation(session.analysis.findings)
  live is_open = open.finding == proposal.finding
  live gain = if @is_open { open.gain.size } else { proposal.gain }
  live counts = if @is_open { open.counts() } else { proposal.scope.inside }

  <li>
    <button
      class="plain"
      aria-current={if @is_open { "true" } else { "false" }}
      on.click={desk.pick(proposal.finding)}
    >
      <span class="title">{words.title(@explanation, session.analysis.run.columns)}</span>
      <span class="gain">{@gain.with_commas()}</span>
      <span class="strength {queue.strength_of(@counts).name}">
        if @explanation.habit is :slip(side, _) {
          <span class="muted">"{side.label} system · "</span>
        }
        {words.doubts(@counts)}
      </span>
    </button>
  </li>
}

view NothingToReview() {
  live left = session.ledger.unexplained.size

  <div class="done card" id="hearing" tabindex="-1">
    if session.analysis.run.records.is_empty() {
      <h2>"No records could be paired"</h2>
      <p>"Under Columns, check which ones identify a record."</p>
    } else if session.analysis.run.mismatches.is_empty() {
      <h2>"No compared value differs"</h2>
      if session.uncompared is none {
        <p>"Every record that was paired has the same values in both outputs."</p>
      } else {
        <p>"Every record that was paired has the same values in the columns that were compared."</p>
      }
    } else if @left == 0 {
      if session.tolerated.size == 0 {
        <h2>"Every mismatch is explained"</h2>
        <p>"Each one is reproduced exactly by an explanation that you approved."</p>
      } else {
        <h2>"Nothing is unexplained"</h2>
        <p>
          {words.tolerated(session.tolerated.size)}
          if session.owners.size > 0 { " The defects that you approved take the rest." }
        </p>
      }
      if session.uncompared is not none { <p>"That’s only for the columns that were compared."</p> }
    } else {
      <h2>"Nothing more to propose"</h2>
      <p>"{@left.with_noun("mismatch is", "mismatches are")} still unexplained."</p>
    }
    if @left == 0 and session.blind_spot is some(caution) { <p>{caution}</p> }
    <div class="row">
      if not session.review.approved.is_empty() {
        <button class="primary" on.click={desk.show(:defects)}>"See the defect list"</button>
      }
      if @left > 0 {
        <button on.click={desk.show_unexplained(none)}>"Look for clues in what’s left"</button>
      }
    </div>
  </div>
}
