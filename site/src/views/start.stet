// The first screen, where the two outputs are pasted.
import icons { Icon }
import ../casefile { Format }
import ../rules/run { Both, Side }
import ../sample/sample
import ../session
import ./paste_field { PasteField }
import ./preview { Preview }

const placeholders = Both {
  legacy: "ACCOUNT|USAGE|RATE  |CHARGE  |ADJUSTMENT\n0410003|01287|0.1437|00184.94|00012.50-\n0410011|00007|0.1437|00001.01|00000.00",
  replacement: "account,usage,rate,charge,adjustment\n410003,1287,0.1437,184.94,12.50\n410011,7,0.1437,1.00,0.00",
}

const copybook_placeholder = "01  BILL-REC.\n    05  BL-ACCT  PIC 9(7).\n    05  FILLER   PIC XX.\n    05  BL-ADJ   PIC S9(5)V99."

pub view Start() {
  var legacy = session.case.outputs.legacy
  var replacement = session.case.outputs.replacement
  var formats = session.case.formats

  <main class="start">
    if session.has_run {
      <section class="pitch">
        <div>
          <h1>"Compare another run"</h1>
          <p>
            "If it has the same columns, your decisions carry over, so the defect list shows what a fix has cleared."
          </p>
        </div>
      </section>
    } else {
      <Pitch/>
    }
    <form
      on.submit={session.compare(Both { legacy: @legacy, replacement: @replacement }, @formats)}
    >
      <div class="outputs">
        <Output side={:legacy} text={edit @legacy} format={edit @formats.legacy}/>
        <Output side={:replacement} text={edit @replacement} format={edit @formats.replacement}/>
      </div>
      <div class="go">
        <button class="primary" disabled={session.open.running}>"Compare"</button>
        if session.has_run {
          <button type="button" on.click={session.stop_editing()}>"Cancel"</button>
        }
        if session.open.running {
          <p role="status" class="row"><span class="spinner"></span>"Testing explanations…"</p>
        } else {
          <p class="muted">
            "Each output needs a copybook, or a header row and commas, tabs, semicolons or bars "
            "between its cells. Your work is saved in this browser, and never leaves it."
          </p>
        }
      </div>
    </form>
  </main>
}

view Pitch() {
  <section class="pitch">
    <div>
      <h1>"Thousands of records differ. " <em>"Only a few things are wrong."</em></h1>
      <p>
        "Paste what the old system printed and what its replacement did. This page looks for "
        "arithmetic habits that reproduce the differences to the last digit, and the kinds of "
        "records that they strike. You decide which ones are defects."
      </p>
      <button
        disabled={session.open.running}
        on.click={session.compare(sample.outputs(), casefile.plain_formats)}
      >
        <Icon name={icons.flask_conical}/>
        "Try a sample of {sample.size.with_commas()} bills"
      </button>
    </div>
    <Specimens/>
  </section>
}

view Specimens() {
  <ul class="specimens" aria-label="Examples of habits">
    <li><code>"184.5" <mark>"2"</mark></code><code>"184.5" <mark>"1"</mark></code>"Truncation"</li>
    <li>
      <code>"7.2" <mark>"2"</mark></code><code>"7.2" <mark>"3"</mark></code>"Half-even rounding"
    </li>
    <li><code><mark>"−"</mark> "42.10"</code><code>"42.10"</code>"Lost sign"</li>
    <li>
      <code><mark>"20"</mark> "51-06-30"</code>
      <code><mark>"19"</mark> "51-06-30"</code>
      "Two-digit year"
    </li>
    <li><code>"4,310.88"</code><code><mark>"10"</mark> "4,310.88"</code>"Overflow"</li>
  </ul>
}

view Output(side: Side, edit text: Text, edit format: Format) {
  var starts_unfolded = not @format.copybook.is_blank()

  <div class="output">
    <PasteField
      id="output-{side.name}"
      label="{side.label} system’s output"
      open_label="Open a file from {side.phrase}"
      class={side.name}
      placeholder={placeholders.on(side)}
      text={edit @text}
    >
      <Problems side={side}/>
    </PasteField>
    <div class="skip">
      "Skip lines:"
      <SkipField side={side} end="top" count={edit @format.skip.top}/>
      <SkipField side={side} end="bottom" count={edit @format.skip.bottom}/>
    </div>
    <details open={@starts_unfolded}>
      <summary>"Read the {side.label.lower_ascii()} output by a copybook"</summary>
      <PasteField
        id="copybook-{side.name}"
        label="{side.label} output’s copybook"
        open_label="Open a file with {side.phrase}’s copybook"
        placeholder={copybook_placeholder}
        text={edit @format.copybook}
      />
      if not @format.copybook.is_blank() {
        <Preview side={side} format={@format} output={@text}/>
      }
    </details>
    <Problems side={side} is_in_copybook={true}/>
  </div>
}

// A field that's left empty skips nothing.
view SkipField(side: Side, end: Str, edit count: Size) {
  var typed: Size? = @count

  <label>
    <input
      inputmode="numeric"
      aria-label="Lines to skip at the {end} of the {side.label.lower_ascii()} output"
      readonly={session.open.running}
      value={edit @typed}
      on.input={@count = @typed else 0}
    />
    "at the {end}"
  </label>
}

view Problems(side: Side, is_in_copybook: Bool = false) {
  for i, problem in session.problems key i {
    if problem.side == side and problem.is_in_copybook == is_in_copybook {
      <p class="alert danger" role="alert">{problem.message}</p>
    }
  }
}
