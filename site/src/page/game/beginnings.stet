// The ways to begin again. Each asks first, if the map on screen couldn't be had back.
import widgets/dialog
import ../../world/blueprint { Blueprint }
import ../saving/map_store
import ../words
import ./game { Start }

pub table Beginning | title: Str {
  holiday           | "Start over"
  bare_desert       | "Start with no roads"
}

// These two return false if the user would rather keep their work.
pub fn begin_again(chosen: Beginning) -> Bool {
  start: Start = match chosen {
    :holiday => :holiday_under_way
    :bare_desert => :quiet_morning(map_store.bare_map)
  }

  await ask_and_restart(start, "{chosen.title}?")
}

pub fn open(name: Str, take saved: Blueprint) -> Bool {
  await ask_and_restart(:quiet_morning(saved), "Open {words.quoted(name)}?")
}

fn ask_and_restart(take start: Start, question: Str) -> Bool {
  if not map_store.has_copy_of(game.map) {
    is_sure = await dialog.confirm(
      question,
      detail: "The changes that you've made to the map aren't saved, and will be lost.",
      accept: "Discard my changes",
      decline: "Keep my map",
      is_destructive: true,
    )
    if not is_sure { return false }
  }

  game.restart(start)
  true
}
