// The card for the driver who's being followed.
import icons { Icon }
import ../game/game
import ./story { Point, Story }

const chart_width = 240
const chart_height = 70

pub view Card() {
  task come_into_view {
    run while game.readings.story is not none
    restart on game.readings.times_chosen

    Window.scroll_into_view("story-top")
  }

  if game.readings.story is some(story) {
    <section class="story" aria-label="Driver">
      <header id="story-top">
        <h2>{story.title}</h2>
        <button
          class="ghost icon small"
          aria-label="Stop following"
          on.click={game.give(:stop_following)}
        >
          <Icon name={icons.x}/>
        </button>
      </header>
      <p class="doing">"{story.status} "<b>"{story.percent}%"</b></p>
      <Chart story={story}/>
      if story.change is some(change) { <p class="change">{change}</p> }
      <ol>
        for k, stop in story.stops key k { <li class.done={stop.is_done}>{stop.text}</li> }
      </ol>
      if story.bargain is some(bargain) { <p class="bargain">{bargain}</p> }
      <p class="account">{story.account}</p>
    </section>
  } else {
    <button on.click={game.give(:follow_anyone)}>"Follow a driver, or click any car"</button>
  }
}

view Chart(story: Story) {
  live hours = hours_to_mark((story.planned + story.lived).map(point => point.seconds).max() else 0)
  live span = @hours[@hours.size - 1] * 3600

  <figure>
    <svg
      viewBox="-34 -7 {chart_width + 48} {chart_height + 23}"
      role="img"
      aria-label="Charge in percent, by the hours since leaving home"
    >
      <g class="percents">
        for percent in [0, 25, 50, 75, 100] {
          <line x2={chart_width} y1={y_of(percent)} y2={y_of(percent)}/>
          <text x="-3" y={y_of(percent)}>"{percent}%"</text>
        }
      </g>
      <g class="hours">
        for hour in @hours {
          x = x_of(hour * 3600, @span)
          <line x1={x} x2={x} y2={chart_height + 3}/>
          <text x={x} y={chart_height + 13}>"{hour} h"</text>
        }
      </g>
      <rect
        class="reserve"
        y={chart_height * 9 / 10}
        width={chart_width}
        height={chart_height / 10}
      />
      <polyline class="planned" points={outline(story.planned, @span)}/>
      <polyline class="lived" points={outline(story.lived, @span)}/>
    </svg>
    <figcaption>
      <span class="planned">"planned"</span>
      <span class="lived">"so far"</span>
      <span class="reserve">"reserve"</span>
    </figcaption>
  </figure>
}

// These run evenly from the start of a trip to its end or beyond, and are few enough to read.
fn hours_to_mark(seconds: Int) -> List<Int> {
  hours = max(seconds.ceil_div(3600), 1)
  apart = hours.ceil_div(8)
  List.filled_by(hours.ceil_div(apart) + 1, k => k * apart)
}

expect hours_to_mark(0) == [0, 1] and hours_to_mark(2 * 3600 + 1) == [0, 1, 2, 3]
expect hours_to_mark(9 * 3600) == [0, 2, 4, 6, 8, 10]

// The chart's width stands for `span` seconds.
fn x_of(seconds: Int, span: Int) -> F64 { F64(seconds * chart_width) / F64(span) }

fn y_of(percent: Int) -> F64 { F64((100 - percent) * chart_height) / 100 }

fn outline(points: [Point], span: Int) -> Text {
  points
    .map(point => "{x_of(point.seconds, span).to_fixed(1)},{y_of(point.percent).to_fixed(1)}")
    .join(" ")
}

expect outline([Point { seconds: 0, percent: 100 }, Point { seconds: 30, percent: 10 }], 60)
  == "0.0,0.0 120.0,63.0"
