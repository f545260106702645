// One whole record, as each system printed it.
import widgets/dialog
import ../rules/run { Mismatch, Side }
import ../session

var inspected: Size? = none

pub view RecordLink(record: Size) {
  <button class="link figures" on.click={@inspected = record}>
    {session.analysis.run.records[record].label}
  </button>
}

pub view RecordDialog() {
  if @inspected is some(at) and session.analysis.run.records.get(at) is some(record) {
    <dialog.Dialog class="record" aria-label="Record {record.label}" on.close={@inspected = none}>
      <header>
        <h2>{record.label}</h2>
        <button on.click={@inspected = none}>"Close"</button>
      </header>
      <table>
        <thead>
          <tr>
            <th>"Column"</th><th>"Old, as printed"</th><th>"New, as printed"</th><th>"Status"</th>
          </tr>
        </thead>
        <tbody>
          for i, column in session.analysis.run.columns key i {
            is_mismatch = column.role == :compared and record.differs(i)
            <tr class.differs={is_mismatch}>
              <td>{column.name}</td>
              for side in Side.all { <td class="figures">{record.printed.on(side)[i]}</td> }
              <td>
                if is_mismatch { "{session.status_of(Mismatch { record: at, column: i })}" }
                if column.role is :ignored | :only_in(_) {
                  <span class="muted">"Not compared"</span>
                }
              </td>
            </tr>
          }
        </tbody>
      </table>
    </dialog.Dialog>
  }
}
