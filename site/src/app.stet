// The page: the map, and the panel beside it.
import widgets/dialog
import widgets/shortcuts
import widgets/toasts
import widgets/tooltips
import ./page/commands
import ./page/help { Help }
import ./page/map { DesertMap }
import ./page/maps { Maps }
import ./page/panel { Panel }
import ./page/picker { Picker }
import ./page/verdict { Verdict }
import ./rules/battery { Battery }
import ./rules/charger { Charger }
import ./rules/leg { Leg }
import ./world/desert { Desert }

// Whatever the page does, charge comes only from a plug, and goes only on the road.
claim never uses Battery.charge except [Charger.serve]
claim never uses Battery.spend except [Leg.drive]

// A battery's account is opened only at home.
claim never uses Battery.new except [Desert.consider]

view Page() {
  var keys = shortcuts.Listener()

  <main
    class="dark"
    on.keydown={if @keys.press(event, commands.all) is some(chosen) { commands.run(chosen) }}
  >
    <DesertMap/>
    <Panel/>
    match commands.shown {
      some(:help) => <Help/>
      some(:maps) => <Maps/>
      some(:picker) => <Picker/>
      some(:report) => <Verdict/>
      none => {}
    }
    <dialog.ConfirmDialog/>
    <toasts.ToastList/>
    <tooltips.Tooltips/>
  </main>
}
