// The dialog for saving the map on screen, and for those that have been saved.
import icons { Icon }
import widgets/dialog
import ./commands
import ./game
import ./library
import ./shelf { Entry }

pub view Maps() {
  <dialog.Dialog aria-label="Your maps" on.close={commands.close_dialog()}>
    <header>
      <h2>"Your maps"</h2>
      <button class="ghost icon small" aria-label="Close" on.click={commands.close_dialog()}>
        <Icon name={icons.x}/>
      </button>
    </header>
    <SaveForm/>
    <h3>"Saved in this browser"<small>" {library.entries.size} of {shelf.most_maps}"</small></h3>
    if library.is_unavailable {
      <p class="note">"This browser won't let the page keep maps."</p>
    } else if library.entries.is_empty() {
      <p class="note">
        "Nothing yet. A map is its roads, its wind and its oases, but not its cars."
      </p>
    }
    <ul class="saved" tabindex="-1">
      for entry in library.entries { <Saved entry={entry}/> }
    </ul>
  </dialog.Dialog>
}

view SaveForm() {
  var name = ""
  var problem: Text? = none

  fn save() {
    @problem = none
    is_saved = await library.save(copy @name, copy game.map) catch refusal {
      @problem = refusal.message
      return
    }

    if is_saved { @name = "" }
  }

  <form on.submit={await save()}>
    <label>
      "Save the map on screen as" <input autofocus autocomplete="off" value={edit @name}/>
    </label>
    <button class="primary">"Save"</button>
  </form>
  if @problem is some(message) { <p class="alert danger" role="alert">{message}</p> }
}

view Saved(entry: Entry) {
  <li>
    <div>
      <b>{entry.name}</b>
      if entry.map is none { <span class="badge danger">"damaged"</span> }
      if entry.map == game.map { <span class="badge">"on screen"</span> }
    </div>
    <button
      class="ghost icon small"
      aria-label="Delete {entry.name}"
      on.click={await library.delete(entry.name)}
    >
      <Icon name={icons.trash_2}/>
    </button>
  </li>
}
