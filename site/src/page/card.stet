// The card for the driver who's being followed.
import icons { Icon }
import ./game
import ./story { Point, Story }

const chart_width = 240
const chart_height = 70

pub view Card() {
  if game.report.story is some(story) {
    <section class="story" aria-label="Driver">
      <header>
        <h2>{story.title}</h2>
        <button
          class="ghost icon small"
          aria-label="Stop following"
          on.click={game.give(:stop_following)}
        >
          <Icon name={icons.x}/>
        </button>
      </header>
      <p class="doing">"{story.status} "<b>"{story.percent}%"</b></p>
      <Chart story={story}/>
      if story.change is some(change) { <p class="change">{change}</p> }
      <ol>
        for k, stop in story.stops key k { <li class.done={stop.is_done}>{stop.text}</li> }
      </ol>
      if story.bargain is some(bargain) { <p class="bargain">{bargain}</p> }
      <p class="account">{story.account}</p>
    </section>
  } else {
    <button on.click={game.give(:follow_anyone)}>"Follow a driver, or click any car"</button>
  }
}

view Chart(story: Story) {
  live span = (story.planned + story.lived).map(point => point.seconds).max() else 0

  <figure>
    <svg
      viewBox="-3 -3 {chart_width + 6} {chart_height + 6}"
      role="img"
      aria-label="Charge over time"
    >
      <rect
        class="reserve"
        y={chart_height * 9 / 10}
        width={chart_width}
        height={chart_height / 10}
      />
      <polyline class="planned" points={outline(story.planned, @span)}/>
      <polyline class="lived" points={outline(story.lived, @span)}/>
    </svg>
    <figcaption>
      <span class="planned">"planned"</span>
      <span class="lived">"so far"</span>
      <span class="reserve">"reserve"</span>
    </figcaption>
  </figure>
}

// The chart's width stands for `span` seconds.
fn outline(points: [Point], span: Int) -> Text {
  points
    .map(point => {
      x = F64(point.seconds * chart_width) / F64(max(span, 1))
      y = F64((100 - point.percent) * chart_height) / 100
      "{x.to_fixed(1)},{y.to_fixed(1)}"
    })
    .join(" ")
}

expect outline([Point { seconds: 0, percent: 100 }, Point { seconds: 30, percent: 10 }], 60)
  == "0.0,0.0 120.0,63.0"
