// The part of the panel that leads to the saved maps and the trials. A trial's progress is here and
// not in a dialog, so that the user can go on building.
import icons { Icon }
import ../commands
import ../trials/trials

pub view Bench() {
  <section class="bench" id="bench" aria-label="Maps and trials">
    <div class="doors">
      <button class="plain" on.click={commands.run(:open(:maps))}>
        <Icon name={icons.save}/>
        "Your maps"
      </button>
      <button class="plain" on.click={commands.run(:try_map)}>
        <Icon name={icons.flask_conical}/>
        "Try this map"
      </button>
      <button class="plain" on.click={commands.run(:open(:compare))}>
        <Icon name={icons.scale}/>
        "Compare"
      </button>
    </div>
    if trials.is_running or not trials.tried.is_empty() { <Progress/> }
  </section>
}

// There's one button for both states, so that it keeps the focus as the trial ends.
view Progress() {
  live sources = if trials.is_running { trials.trying } else { trials.tried.map(it => it.source) }

  <div class="trial">
    <div>
      <p role="status">
        <b>
          if trials.is_running { "On trial" } else { "Tried" }
        </b>
        for k, source in @sources key k { <span>" {source.title()}"</span> }
      </p>
      if trials.is_running {
        <progress aria-label="Trial" max="100" value={trials.percent_done}></progress>
      }
    </div>
    <button
      class="small"
      class.primary={not trials.is_running}
      on.click={if trials.is_running { trials.cancel() } else { commands.run(:open(:report)) }}
    >
      if trials.is_running { "Cancel" } else { "Read the report" }
    </button>
  </div>
}
