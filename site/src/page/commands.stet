// What the panel's buttons and the page's shortcuts do. The map's own keys are in map/keys.stet.
import widgets/shortcuts { Command }
import widgets/toasts
import ./game/game
import ./game/session { Pace }
import ./game/settings
import ./game/tools { Tool }
import ./trials/trials { Source }

pub type Dialog = help | maps | compare | report

pub type Action = choose(Tool) | toggle_pause | slower | faster | follow | try_map | open(Dialog)

pub const all: List<Command<Action>> = Tool.all.map(tool => Command {
  id: Action.choose(tool),
  label: tool.title,
  keys: "{Int(tool) + 1}",
})
  + [
    Command { id: Action.toggle_pause, label: "Pause or go on", keys: "p" },
    Command { id: Action.slower, label: "Slower", keys: "," },
    Command { id: Action.faster, label: "Faster", keys: "." },
    Command { id: Action.follow, label: "Follow a driver", keys: "f" },
    Command { id: Action.open(:maps), label: "Save or open a map", keys: "m" },
    Command { id: Action.try_map, label: "Try this map", keys: "t" },
    Command { id: Action.open(:compare), label: "Compare two maps", keys: "c" },
    Command { id: Action.open(:report), label: "Read the report", keys: "r" },
    Command { id: Action.open(:help), label: "How it works", keys: "?" },
  ]

pub var shown: Dialog? = none

pub fn close_dialog() { @shown = none }

// Any dialog is closed, so that the user can see the progress and go on building.
pub fn put_on_trial(sources: [Source]) {
  if not trials.begin(sources) { return }
  close_dialog()
  Window.scroll_into_view("bench")
}

pub fn run(chosen: Action) {
  match chosen {
    :choose(tool) => settings.set_tool(tool)
    :toggle_pause => settings.set_pace(if settings.pace == :paused { :normal } else { :paused })
    :slower => settings.set_pace(Pace.all.get(Int(settings.pace) - 1) else return)
    :faster => settings.set_pace(Pace.all.get(Int(settings.pace) + 1) else return)
    :follow => game.give(:follow_anyone)
    :try_map => put_on_trial([:on_screen])
    :open(:report) if trials.tried.is_empty() =>
      toasts.show("There's no report yet. Try a map first.")
    :open(dialog) => @shown = dialog
  }
}
