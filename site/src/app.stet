import icons { Icon }
import widgets/toasts
import ./session
import ./views/columns { ColumnsDialog }
import ./views/start { Start }
import ./views/workspace { Workspace }

view Page() {
  <header class="top" id="top">
    <span class="brand"><Icon name={icons.equal_not}/><span>"Mismatch Explainer"</span></span>
    if session.stage == :working and not session.open.running { <Toolbar/> }
  </header>
  match session.stage {
    :pasting => <Start/>
    :working if not session.open.running => <Workspace/>
    else => <p class="waiting" role="status">
      <span class="spinner"></span>"Testing explanations…"
    </p>
  }
  <toasts.ToastList/>
}

view Toolbar() {
  var is_setting_up = false

  <button class="ghost" aria-label="Outputs" on.click={session.edit_outputs()}>
    <Icon name={icons.clipboard_paste}/><span class="wide-only">"Outputs"</span>
  </button>
  <button class="ghost" aria-label="Columns" on.click={@is_setting_up = true}>
    <Icon name={icons.columns_3}/><span class="wide-only">"Columns"</span>
  </button>
  if @is_setting_up { <ColumnsDialog on.close={@is_setting_up = false}/> }
}
