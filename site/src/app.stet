import icons { Icon }
import widgets/toasts
import ./session
import ./views/start { Start }
import ./views/workspace { Workspace }

view Page() {
  <header class="top" id="top">
    <span class="brand"><Icon name={icons.equal_not}/>"Mismatch Explainer"</span>
    if not session.is_editing {
      <button class="ghost" on.click={session.edit_outputs()}>
        <Icon name={icons.pencil}/>"Edit outputs"
      </button>
    }
  </header>
  if session.is_editing { <Start/> } else { <Workspace/> }
  <toasts.ToastList/>
}
