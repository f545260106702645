// The band across the top, with what's left to explain.
import ../desk
import ../drawing/heaps { Heap }
import ../results/pairing_notes
import ../rules/run { Side }
import ../session

// A longer list of the columns that weren't compared starts folded.
const max_unfolded = 8

pub view Pile() {
  live run = session.analysis.run
  live left = session.ledger.unexplained.size
  live proposed = if desk.tab == :review { desk.hearing?.gain else [] } else { [] }
  live drawn = heaps.lay_out(@run, session.ledger, @proposed)
  live uncompared = pairing_notes.uncompared(@run)
  live opposed = pairing_notes.opposed_dates(@run)
  live grain = heaps.grain_size(@run)

  <section class="pile" aria-label="The pile">
    <div class="count">
      <h1><strong>{@left.with_commas()}</strong> " unexplained"</h1>
      <p class="whole">
        "of {@run.mismatches.size.with_noun("mismatch", "mismatches")} in "
        "{@run.records.size.with_noun("record", "records")}, {pairing_notes.basis(@run)}"
      </p>
      if not session.allowances.is_empty() {
        <ul class="allowances" aria-label="Tolerated mismatches">
          for allowance in session.allowances { <li>{allowance.line(@run)}</li> }
        </ul>
      }
      if not @run.strays.is_empty() {
        <button class="link" on.click={desk.show(:strays)}>
          "{@run.strays.size.with_noun("more record has", "more records have")} no partner"
        </button>
      }
      for side in Side.all { <SkippedLines side={side}/> }
      if @uncompared is some(uncompared) {
        <details class="uncompared" open={uncompared.count <= max_unfolded}>
          <summary>{uncompared.heading()}</summary>
          <ul>
            for line in uncompared.lines { <li>{line}</li> }
          </ul>
        </details>
      }
      if not @opposed.is_empty() {
        <ul class="date-orders" aria-label="Dates that are read in opposite orders">
          for line in @opposed { <li>{line}</li> }
        </ul>
      }
      if not @drawn.is_empty() {
        <ul class="legend">
          <li class="unexplained">
            if @grain == 1 { "A grain is one mismatch" } else { "A grain is {@grain} mismatches" }
          </li>
          if not session.allowances.is_empty() { <li class="tolerated">"Tolerated"</li> }
          <li class="explained">"Explained"</li>
          <li class="proposed" class.unused={@proposed.is_empty()}>
            "The explanation below would take it"
          </li>
        </ul>
      }
    </div>
    <ul class="heaps">
      for heap in @drawn { <HeapFigure heap={heap} scale={heaps.scale(@drawn)}/> }
    </ul>
  </section>
}

view SkippedLines(side: Side) {
  live lines = session.analysis.run.skipped.on(side)

  if pairing_notes.skipped(session.analysis.run, side) is some(note) {
    <details class="skipped">
      <summary>{note}</summary>
      <pre tabindex="0">{@lines.map(line => "Line {line.number}: {line.text}").join("\n")}</pre>
    </details>
  }
}

view HeapFigure(heap: Heap, scale: F64) {
  live name = session.analysis.run.columns[heap.column].name
  live height = heaps.height_of(heap.rows) + 0.3

  <li class.cleared={heap.unexplained == 0}>
    <button
      class="plain"
      disabled={heap.unexplained == 0}
      on.click={desk.show_unexplained(heap.column)}
    >
      <svg
        aria-hidden="true"
        viewBox="{-heap.rows} {1.0 - @height} {2 * heap.rows} {@height}"
        width={F64(2 * heap.rows) * scale}
        height={@height * scale}
      >
        for layer in heap.layers key layer.tone {
          match layer.tone {
            :unexplained => <path class="unexplained" d={layer.path}/>
            :proposed => <path class="proposed" d={layer.path}/>
            :tolerated => <path class="tolerated" d={layer.path}/>
            :defect(at) => <path class="explained defect-{at % 8}" d={layer.path}/>
          }
        }
      </svg>
      <span class="name">{@name}</span>
      <span class="left">
        <b>{heap.unexplained.with_commas()}</b> " of {heap.total.with_commas()}"
      </span>
    </button>
  </li>
}
