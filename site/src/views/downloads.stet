import browser
import icons { Icon }
import widgets/menus
import ../results/report
import ../results/spreadsheet
import ../session

pub view Downloads() {
  <menus.Menu aria-label="Download">
    view label() {
      <Icon name={icons.download}/><span class="wide-only">"Download"</span>
    }
    <menus.MenuItem on.click={download_report()}>"Defect list (Markdown)"</menus.MenuItem>
    <menus.MenuItem on.click={download_spreadsheet()}>"Every mismatch (CSV)"</menus.MenuItem>
  </menus.Menu>
}

fn download_report() {
  text =
    report.write(session.analysis.run, session.analysis.formulas, session.defects, session.ledger)
  Files.download(File([text], "defects.md"))
}

fn download_spreadsheet() {
  text = spreadsheet.write(
    session.analysis.run, session.analysis.formulas, session.defects, session.ledger,
  )
  Files.download(File([text], "mismatches.csv"))
}
