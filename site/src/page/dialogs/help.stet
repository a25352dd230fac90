// How the desert works, and the ways to begin again.
import widgets/dialog
import widgets/shortcuts
import ../commands
import ../game/beginnings { Beginning }

pub view Help() {
  <dialog.Dialog class="help" aria-label="How it works" on.close={commands.close_dialog()}>
    <h2>"How it works"</h2>
    <p>
      "A battery fills quickly when it's low, and slowly when it's nearly full. So each driver weighs "
      "a long charge against an extra stop, by the waits that are posted as they leave home. When "
      "everyone reads the same short wait, it doesn't stay short."
    </p>
    <p>
      "Cars fade from green to red as they drain. Hills and headwinds drain them faster. Nobody sets "
      "out without the forecast and a tenth of a battery to spare, and a driver in trouble pulls in "
      "early. The ghosts that drift between the towns are those who stayed home. Can you lay them "
      "all to rest?"
    </p>
    <p>
      "To tell whether a change helped, try the map, or compare it with another. The same 1,000 "
      "travelers make every trial, so any difference is the map's."
    </p>
    <p>
      "With no mouse, tab to the map. The arrows move a marker, Shift and an arrow drags it, and "
      "Enter clicks. Zoom with + and −."
    </p>
    <shortcuts.Sheet commands={commands.all}/>
    <footer class="row">
      for beginning in Beginning.all {
        <button on.click={if await beginnings.begin_again(beginning) { commands.close_dialog() }}>
          {beginning.title}
        </button>
      }
      <button class="primary end" autofocus on.click={commands.close_dialog()}>
        "Back to the desert"
      </button>
    </footer>
  </dialog.Dialog>
}
