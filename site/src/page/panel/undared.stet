// The list of trips that nobody dared begin, which tells the user what to mend.
import ../game/game

pub view Undared() {
  <section>
    <h2>"Trips nobody dared"<small>" in the last 4 hours"</small></h2>
    if game.readings.gaps.is_empty() { <p>"Everyone who wanted to go has gone."</p> }
    <ul>
      for place, gap in game.readings.gaps key place {
        <li class={gap.reason.name}>
          <span>"{gap.one.title} – {gap.other.title} "<small>{gap.reason.title}</small></span>
          <b>" {gap.count}"</b>
        </li>
      }
    </ul>
  </section>
}
