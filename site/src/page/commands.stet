// What the keys do.
import widgets/shortcuts { Command }
import ./game
import ./session { Pace }
import ./tools { Tool }

pub type Dialog = help | maps

pub type Action = choose(Tool) | toggle_pause | slower | faster | follow | open(Dialog)

pub const all: List<Command<Action>> = Tool.all.map(tool => Command {
  id: Action.choose(tool),
  label: tool.title,
  keys: "{Int(tool) + 1}",
})
  + [
    Command { id: Action.toggle_pause, label: "Pause or go on", keys: "p" },
    Command { id: Action.slower, label: "Slower", keys: "," },
    Command { id: Action.faster, label: "Faster", keys: "." },
    Command { id: Action.follow, label: "Follow a driver", keys: "f" },
    Command { id: Action.open(:maps), label: "Save or open a map", keys: "m" },
    Command { id: Action.open(:help), label: "How it works", keys: "?" },
  ]

pub var shown: Dialog? = none

pub fn close_dialog() { @shown = none }

pub fn run(chosen: Action) {
  match chosen {
    :choose(tool) => game.set_tool(tool)
    :toggle_pause => game.set_pace(if game.pace == :paused { :normal } else { :paused })
    :slower => game.set_pace(Pace.all.get(Int(game.pace) - 1) else return)
    :faster => game.set_pace(Pace.all.get(Int(game.pace) + 1) else return)
    :follow => game.give(:follow_anyone)
    :open(dialog) => @shown = dialog
  }
}
