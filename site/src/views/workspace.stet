// The screen on which a run is worked through.
import widgets/tabs
import ../desk { Tab }
import ../results/pairing_notes
import ../session
import ./defects { DefectsPanel }
import ./pile { Pile }
import ./record { RecordDialog }
import ./review { ReviewPanel }
import ./strays { StraysPanel }
import ./totals { TotalsPanel }
import ./unexplained { UnexplainedPanel }

pub view Workspace() {
  live ambiguity = pairing_notes.ambiguity(session.analysis.run)
  live mistakes = session.case.setup.read_formulas(session.analysis.run.columns).mistakes

  <main class="workspace">
    <Pile/>
    if @ambiguity is some(warning) {
      <p class="alert warning ambiguous">
        "{warning} Such records are paired in order. If that’s wrong, choose a second identifying "
        "column under Columns."
      </p>
    }
    for mistake in @mistakes {
      <p class="alert warning unused-formula">
        "A formula that you typed under Columns wasn’t used. {mistake}"
      </p>
    }
    <tabs.Tabs
      id="work"
      aria-label="Views of the run"
      items={Tab.all}
      selected={desk.tab}
      on.select={desk.show(value)}
    >
      view label(tab) {
        {tab.label}
        if count_for(tab) is some(count) { " " <span class="badge">{count.with_commas()}</span> }
      }
    </tabs.Tabs>
    <tabs.Panel id="work" class="panel">
      match desk.tab {
        :review => <ReviewPanel/>
        :defects => <DefectsPanel/>
        :unexplained => <UnexplainedPanel/>
        :strays => <StraysPanel/>
        :totals => <TotalsPanel/>
      }
    </tabs.Panel>
    <RecordDialog/>
  </main>
}

fn count_for(tab: Tab) -> Int? {
  match tab {
    :review => desk.proposals.size
    :defects => session.review.approved.size
    :unexplained => session.ledger.unexplained.size
    :strays => session.analysis.run.strays.size
    :totals => none
  }
}
