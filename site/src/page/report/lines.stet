// A card for each oasis in a report, with a chart of its longest line in each hour.
import ../../rules/clock { ticks_per_hour }
import ../../trial/findings { Visits }
import ../words
import ./scale { Scale }

pub view Lines(oases: [Visits], shared: Scale) {
  if oases.is_empty() { <p class="none">"This map has no oases."</p> }
  <ol class="oases">
    for oasis in oases {
      <li>
        <header>
          <h4>{oasis.name}</h4>
          <span class="plugs">{oasis.plugs.with_noun("plug", "plugs")}</span>
        </header>
        <dl>
          <div><dt>"Served"</dt><dd>{oasis.served.with_commas()}</dd></div>
          <div><dt>"Average wait"</dt><dd>{words.minutes_or_dash(oasis.waits.average)}</dd></div>
          <div><dt>"Longest wait"</dt><dd>{words.minutes_or_dash(oasis.waits.longest)}</dd></div>
        </dl>
        <Chart oasis={oasis} shared={shared}/>
      </li>
    }
  </ol>
}

// It's laid out in percent and has no viewBox, so that its type doesn't shrink with it.
view Chart(oasis: Visits, shared: Scale) {
  <figure>
    <svg role="img" aria-label={describe(oasis)}>
      <g class="cars">
        for cars in shared.car_marks() {
          y = share(shared.cars - cars, shared.cars)
          <line x2="100%" y1="{y}%" y2="{y}%"/>
          <text x="-4" y="{y}%">"{cars}"</text>
        }
      </g>
      <g class="hours">
        for hour in shared.hour_marks() {
          x = share(hour, shared.hours)
          <line x1="{x}%" x2="{x}%" y2="100%"/>
          <text x="{x}%" y="100%" dy="14">{scale.mark_of(hour)}</text>
        }
      </g>
      for hour, cars in oasis.longest_lines if cars > 0 key hour {
        <rect
          x="{share(hour, shared.hours)}%"
          y="{share(shared.cars - cars, shared.cars)}%"
          width="{share(1, shared.hours) * 0.88}%"
          height="{share(cars, shared.cars)}%"
        >
          <title>{line_at(hour, cars)}</title>
        </rect>
      }
    </svg>
  </figure>
}

fn share(part: Int, whole: Int) -> F64 { F64(part * 100) / F64(whole) }

fn line_at(hour: Size, cars: Int) -> Text {
  "{cars.with_noun("car", "cars")} in the hour from {words.day_and_time(hour * ticks_per_hour)}"
}

fn describe(oasis: Visits) -> Text {
  longest = oasis.longest_lines.max() else 0
  if longest == 0 { return "{oasis.name} never had a line" }
  hour = oasis.longest_lines.find(longest) else panic("it's one of them")
  "The line at {oasis.name}, by the hour. At its longest it had {line_at(hour, longest)}"
}
