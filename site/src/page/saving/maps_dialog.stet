// The dialog for saving the map on screen, and for those that have been saved.
import icons { Icon }
import widgets/toasts
import ../commands
import ../dialogs/echoes
import ../dialogs/popup { Popup }
import ../game/beginnings
import ../game/game
import ../trials/trials { Source }
import ./map_names { Entry }
import ./map_store

pub view MapsDialog() {
  <Popup title="Your maps">
    <SaveForm/>
    <h3>
      "Saved in this browser"<small>" {map_store.entries.size} of {map_names.most_maps}"</small>
    </h3>
    if map_store.is_unavailable {
      <p class="note">"This browser won't let the page keep maps."</p>
    } else if map_store.entries.is_empty() {
      <p class="note">
        "Nothing yet. A map is its roads, its wind and its oases, but not its cars."
      </p>
    }
    <ul class="saved" tabindex="-1">
      for entry in map_store.entries { <Saved entry={entry}/> }
    </ul>
    <h3>"Always here"</h3>
    <ul>
      for source in [Source.on_screen, :opening] key source.title() {
        <li>
          <div><b>{source.title()}</b></div>
          <button
            class="small"
            aria-label="Put {source.title().lower_ascii()} on trial"
            on.click={commands.put_on_trial([source])}
          >
            "Try"
          </button>
        </li>
      }
    </ul>
  </Popup>
}

view SaveForm() {
  var name = ""
  var problem: Text? = none

  fn save() {
    @problem = none
    is_saved = await map_store.save(copy @name, copy game.map) catch refusal {
      // The browser may answer after the dialog has been closed, and the user mustn't miss that.
      if refusal == :not_kept {
        return toasts.show(refusal.message, kind: :error, duration: 0s)
      }

      @problem = refusal.message
      return
    }

    if is_saved { @name = "" }
  }

  <form on.submit={await save()}>
    <label>
      "Save the map on screen as" <input autofocus autocomplete="off" value={edit @name}/>
    </label>
    <button class="primary">"Save"</button>
  </form>
  if @problem is some(message) { <p class="alert danger" role="alert">{message}</p> }
}

fn open(name: Str) {
  map = map_store.fetch(name) else return
  if await beginnings.open(name, map) { commands.close_dialog() }
}

view Saved(entry: Entry) {
  <li>
    <div>
      <b>{entry.name}</b>
      if entry.map is none { <span class="badge danger">"damaged"</span> }
      if entry.map == game.map { <span class="badge">"on screen"</span> }
    </div>
    <button
      class="small"
      aria-label="Open {entry.name}"
      on.click={if not echoes.is_echo(event) { await open(entry.name) }}
    >
      "Open"
    </button>
    <button
      class="small"
      aria-label="Try {entry.name}"
      on.click={commands.put_on_trial([:saved(entry.name)])}
    >
      "Try"
    </button>
    <button
      class="ghost icon small"
      aria-label="Delete {entry.name}"
      on.click={await map_store.delete(entry.name)}
    >
      <Icon name={icons.trash_2}/>
    </button>
  </li>
}
