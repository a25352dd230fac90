// The page: the map, and the panel beside it.
import widgets/toasts
import widgets/tooltips
import ./page/map { DesertMap }
import ./page/panel { Panel }

view Page() {
  <main class="dark">
    <DesertMap/>
    <Panel/>
    <toasts.ToastList/>
    <tooltips.Tooltips/>
  </main>
}
