import icons { Icon }
import widgets/dialog
import widgets/toasts
import ./session
import ./views/columns { ColumnsDialog }
import ./views/downloads { Downloads }
import ./views/matching { Matching }
import ./views/start { Start }
import ./views/workspace { Workspace }

// Nothing is erased unless the analyst has just agreed to it.
claim before session.forget() { dialog.confirm returned true }

view Page() {
  <header class="top" id="top">
    <span class="brand"><Icon name={icons.equal_not}/><span>"Mismatch Explainer"</span></span>
    match session.stage {
      :loading | :pasting => {}
      :working if not session.open.running => <Toolbar/>
      // A saved run may take minutes to open, or never do so.
      :working | :restoring | :matching(_) => <StartOver/>
    }
  </header>
  match session.stage {
    :loading => {}
    :restoring | :matching(_) | :working if session.open.running => <Waiting/>
    :restoring | :pasting => <Start/>
    :matching(names) => <Matching names={names}/>
    :working => <Workspace/>
  }
  <toasts.ToastList/>
  <dialog.ConfirmDialog/>
}

view Waiting() {
  <p class="waiting" role="status"><span class="spinner"></span>"Testing explanations…"</p>
}

view Toolbar() {
  var is_setting_up = false

  <button class="ghost" aria-label="Outputs" on.click={session.edit_outputs()}>
    <Icon name={icons.clipboard_paste}/><span class="wide-only">"Outputs"</span>
  </button>
  <button class="ghost" aria-label="Columns" on.click={@is_setting_up = true}>
    <Icon name={icons.columns_3}/><span class="wide-only">"Columns"</span>
  </button>
  <StartOver/>
  <Downloads/>
  if @is_setting_up { <ColumnsDialog on.close={@is_setting_up = false}/> }
}

view StartOver() {
  <button class="ghost" aria-label="Start over" on.click={start_over()}>
    <Icon name={icons.rotate_ccw}/><span class="wide-only">"Start over"</span>
  </button>
}

action start_over() {
  skip if running

  detail = "Both outputs and all of your decisions will be erased from this browser."
  if await dialog.confirm("Start over?", detail: detail, accept: "Erase", is_destructive: true) {
    session.forget()
  }
}
