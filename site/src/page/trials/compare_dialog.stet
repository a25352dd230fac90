// The dialog for choosing two maps to compare.
import ../commands
import ../dialogs/popup { Popup }
import ../saving/map_store
import ./trials { Source }

pub view CompareDialog() {
  var first = Source.opening
  var second = Source.on_screen

  <Popup title="Compare two maps">
    <form on.submit={commands.put_on_trial([@first, @second])}>
      <p class="muted">"The same 1,000 travelers try both, while you go on building."</p>
      <Choice label="First map" chosen={edit @first}/>
      <Choice label="Second map" chosen={edit @second}/>
      <footer><button class="primary">"Compare them"</button></footer>
    </form>
  </Popup>
}

view Choice(label: Str, edit chosen: Source) {
  live sources = [Source.on_screen, :opening] + map_store.entries.map(it => Source.saved(it.name))

  fn choose(title: Str) {
    @chosen = @sources.first_where(it => it.title() == title) else return
  }

  <label>
    {label}
    <select value={@chosen.title()} on.change={choose(value)}>
      for source in @sources key source.title() {
        <option value={source.title()}>{source.title()}</option>
      }
    </select>
  </label>
}
