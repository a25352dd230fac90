// The panel beside the map: the time, its pace, and how the holiday is going.
import icons { Icon }
import ../commands
import ../game/game
import ../game/session { Pace }
import ../game/settings
import ./bench { Bench }
import ./card { Card }
import ./toolbox { Toolbox }
import ./undared { Undared }

table icon_for(pace: Pace) -> icons.Drawing {
  :paused  => icons.pause
  :normal  => icons.play
  :fast    => icons.fast_forward
  :fastest => icons.rabbit
}

pub view Panel() {
  <aside class="panel">
    <header>
      <h1>"Chargers Across the Desert"</h1>
      <button
        class="ghost icon small"
        aria-label="How it works"
        data-tip="How it works"
        data-tip-keys="?"
        on.click={commands.run(:open(:help))}
      >
        <Icon name={icons.circle_question_mark}/>
      </button>
    </header>
    <Clock/>
    <Toolbox/>
    <Bench/>
    <Tally/>
    <label class="crowds">
      "Crowds"
      <input
        type="range"
        min="0"
        max="300"
        step="10"
        value={settings.crowds}
        on.input={settings.set_crowds(value)}
      />
    </label>
    <Card/>
    <Undared/>
  </aside>
}

view Clock() {
  <div class="clock">
    <time>{game.readings.time}</time>
    <div class="segmented" role="group" aria-label="Pace">
      for pace in Pace.all {
        <button
          class="icon small"
          aria-label={pace.title}
          data-tip={pace.title}
          aria-pressed={pace == settings.pace}
          on.click={settings.set_pace(pace)}
        >
          <Icon name={icon_for(pace)}/>
        </button>
      }
    </div>
  </div>
}

view Tally() {
  <dl class="tally">
    <Count label="Driving" count={game.readings.driving}/>
    <Count label="Charging" count={game.readings.charging}/>
    <Count label="In line" count={game.readings.waiting}/>
    <Count label="Arrived" count={game.readings.arrived}/>
    <Count label="Stayed home" count={game.readings.stayed_home}/>
    <Count label="Turned back" count={game.readings.turned_back}/>
    <Count label="Stranded" count={game.readings.stranded}/>
  </dl>
}

view Count(label: Str, count: Int) {
  <div><dt>{label}</dt><dd>{count.with_commas()}</dd></div>
}
