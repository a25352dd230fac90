// The page: the map, and the panel beside it.
import widgets/dialog
import widgets/shortcuts
import widgets/toasts
import widgets/tooltips
import ./page/commands
import ./page/dialogs/echoes
import ./page/dialogs/help { Help }
import ./page/game/game
import ./page/game/leaving { LeavingGuard }
import ./page/map/desert_map { DesertMap }
import ./page/panel/panel { Panel }
import ./page/report/report { Report }
import ./page/saving/map_names
import ./page/saving/map_store
import ./page/saving/maps_dialog { MapsDialog }
import ./page/trials/compare_dialog { CompareDialog }
import ./rules/battery { Battery }
import ./rules/charger { Charger }
import ./rules/leg { Leg }
import ./world/desert { Desert }

// Whatever the page does, charge comes only from a plug, and goes only on the road.
claim never uses Battery.charge except [Charger.serve]
claim never uses Battery.spend except [Leg.drive]

// A battery's account is opened only at home.
claim never uses Battery.new except [Desert.consider]

// A saved map is replaced or deleted only if the user agrees.
claim before Storage.set_file(_, file) {
  dialog.confirm returned true or (file is not none and map_names.has_name returned false)
}

// The desert is replaced only if its map can be had again, or the user agrees to lose it.
claim before game.restart(_) {
  map_store.has_copy_of returned true or dialog.confirm returned true
}

// Nothing goes around that.
claim never uses game.play except [game.first_visit, game.restart]

view Page() {
  var keys = shortcuts.Listener()

  <main
    class="dark"
    on.pointerup={echoes.note(event)}
    on.keydown={if @keys.press(event, commands.all) is some(chosen) { commands.run(chosen) }}
  >
    <DesertMap/>
    <Panel/>
    match commands.shown {
      some(:help) => <Help/>
      some(:maps) => <MapsDialog/>
      some(:compare) => <CompareDialog/>
      some(:report) => <Report/>
      none => {}
    }
    <LeavingGuard/>
    <dialog.ConfirmDialog/>
    <toasts.ToastList/>
    <tooltips.Tooltips/>
  </main>
}
