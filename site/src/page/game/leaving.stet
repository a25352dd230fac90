// The browser's question on leaving the page.
import router
import ../saving/map_store
import ./game

// It draws nothing. While it's on the page, the browser asks before the map would be lost.
pub view LeavingGuard() {
  task ask_before_leaving {
    run while not map_store.has_copy_of(game.map)

    await router.ask_before_leaving("Leave without saving the map?")
  }
}
