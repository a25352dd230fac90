// The trial that's running, and the last one that was finished. A trial runs in a worker, on a copy
// of its map, so it can neither slow the desert on screen nor change it.
import worker
import widgets/toasts
import ../../rules/clock { ticks_per_minute }
import ../../trial/findings { Findings }
import ../../trial/trial { Trial }
import ../../world/blueprint { Blueprint }
import ../../world/holiday
import ../game/beginnings
import ../game/game
import ../game/settings
import ../saving/map_store
import ../words

const ticks_between_updates = 10 * ticks_per_minute

pub type Source = on_screen | opening | saved(name: Text)

pub fn Source.title(self) -> Text {
  match self {
    :on_screen => "The map on screen"
    :opening => "The opening map"
    :saved(name) => words.quoted(name)
  }
}

// `map` is as it was when the user asked.
data Entrant { source: Source, map: Blueprint }

pub data Tried { source: Source, map: Blueprint, findings: Findings }

// There's one of these after a trial, and two after a comparison.
pub var tried: List<Tried> = []

pub var trying: List<Source> = []
pub var percent_done = 0

pub live is_running = run.running

fn map_of(source: Source) -> Blueprint? {
  match source {
    :on_screen => game.map
    :opening => map_store.opening_map
    :saved(name) => map_store.find(name)
  }
}

pub fn has_changed(done: Tried) -> Bool { map_of(done.source) != done.map }

// Returns false, and tells the user, if one of the maps can't be had.
pub fn begin(sources: [Source]) -> ignorable Bool {
  var entrants = List<Entrant>()
  for source in sources {
    map = if source is :saved(name) { map_store.fetch(name) } else { map_of(source) }
    entrants.push(Entrant { source, map: map else return false })
  }

  run(entrants)
  true
}

pub fn cancel() { run.stop() }

action run(entrants: List<Entrant>) {
  restart if running

  // These are the only ways to the desert on screen.
  claim never uses game.give
  claim never uses settings.set_crowds
  claim never uses settings.set_pace
  claim never uses beginnings.begin_again
  claim never uses beginnings.open
  claim never uses game.restart

  (@trying, @percent_done) = (entrants.map(it => it.source), 0)
  var done = List<Tried>()
  for Entrant { source, map } in entrants {
    var kept = await worker.keep(() => Trial(map, holiday.trial_travelers()))
      else return toasts.show("The trial couldn't be started. Check your connection.", kind: :error)

    var settled = 0
    while settled < holiday.trial_size {
      settled = await kept.run((edit it) => {
        it.run(ticks_between_updates)
        it.settled()
      })

      travelers = entrants.size * holiday.trial_size
      @percent_done = (done.size * holiday.trial_size + settled) * 100 / travelers
    }

    done.push(Tried { source, map, findings: await kept.run((edit it) => Findings(it)) })
  }

  @tried = done
}
