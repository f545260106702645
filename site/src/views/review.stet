// The queue of proposed explanations, beside the one that's up for a decision.
import ../desk { Hearing }
import ../results/all_clears { AllClear }
import ../search/findings { Proposal }
import ../search/queue
import ../session
import ../words
import ./hearing { HearingCard }

pub view ReviewPanel() {
  if desk.hearing is some(open) {
    <div class="review">
      <ul class="queue" aria-label="Proposed explanations">
        for proposal in desk.proposals { <QueueItem proposal={proposal} open={open}/> }
      </ul>
      <HearingCard key={open.finding} hearing={open}/>
    </div>
  } else {
    <NothingToReview/>
  }
}

// The open item's figures follow the condition that's being tried.
view QueueItem(proposal: Proposal, open: Hearing) {
  live explanation = proposal.explanation(session.analysis.findings)
  live is_open = open.finding == proposal.finding
  live gain = if @is_open { open.gain.size } else { proposal.gain }
  live counts = if @is_open { open.counts() } else { proposal.scope.inside }

  <li>
    <button
      class="plain"
      aria-current={if @is_open { "true" } else { "false" }}
      on.click={desk.pick(proposal.finding)}
    >
      <span class="title">{words.title(@explanation, session.analysis.run.columns)}</span>
      <span class="gain">{@gain.with_commas()}</span>
      <span class="strength {queue.strength_of(@counts).name}">
        if @explanation.habit is :slip(side, _) {
          <span class="muted">"{side.label} system · "</span>
        }
        {words.doubts(@counts)}
      </span>
    </button>
  </li>
}

view NothingToReview() {
  live left = session.ledger.unexplained.size

  <div class="done card" id="hearing" tabindex="-1">
    if session.analysis.run.records.is_empty() {
      <h2>"No records could be paired"</h2>
      <p>"Under Columns, check which ones identify a record."</p>
    } else if session.analysis.run.mismatches.is_empty() {
      <Done heading="No compared value differs" all_clear={:values_agree}/>
    } else if @left > 0 {
      <h2>"Nothing more to propose"</h2>
      <p>"{@left.with_noun("mismatch is", "mismatches are")} still unexplained."</p>
    } else if session.ledger.tolerated.is_empty() {
      <Done heading="Every mismatch is explained" all_clear={:all_explained}/>
    } else {
      <Done heading="Nothing is unexplained" all_clear={:some_tolerated}/>
    }
    <div class="row">
      if not session.review.approved.is_empty() {
        <button class="primary" on.click={desk.show(:defects)}>"See the defect list"</button>
      }
      if @left > 0 {
        <button on.click={desk.show_unexplained(none)}>"Look for clues in what’s left"</button>
      }
    </div>
  </div>
}

view Done(heading: Str, all_clear: AllClear) {
  <h2>{heading}</h2>
  for sentence in session.all_clear(all_clear) { <p>{sentence}</p> }
}
