// The screen on which a run is worked through.
import ./pile { Pile }

pub view Workspace() {
  <main class="workspace">
    <Pile/>
  </main>
}
