// The live figures for the panel and the signs. They're taken a few times a second, so that the
// views don't have to look at every car on every frame.
import ../../world/desert
import ../../world/oasis { Oasis, Site }
import ../../world/regrets { Gap }
import ../panel/story { Story }
import ../words
import ./session { Session }

const most_gaps = 5

// `story` is that of the driver who's being followed. `times_chosen` is the session's count, which
// is here so that the card can scroll into view each time that it goes up.
pub data Readings {
  time: Text = "",
  driving: Int = 0,
  charging: Int = 0,
  waiting: Int = 0,
  arrived: Int = 0,
  stayed_home: Int = 0,
  turned_back: Int = 0,
  stranded: Int = 0,
  signs: List<Sign> = [],
  gaps: List<Gap> = [],
  story: Story? = none,
  times_chosen: Int = 0,
}

pub type Crowding = clear | busy | jammed

// The wait that's posted at an oasis.
pub data Sign { key name: Text, site: Site, wait: Text, crowding: Crowding }

pub fn Readings.new(session: Session) -> Readings {
  desert = session.desert
  oases = desert.network.oases
  waiting = oases.sum(it => it.charger.line.size)
  var gaps = desert.regrets.gaps()
  gaps.truncate(most_gaps)
  Readings {
    time: words.day_and_time(desert.now),
    driving: desert.traffic.legs.size,
    charging: oases.sum(it => it.charger.headcount()) - waiting,
    waiting,
    arrived: desert.traffic.arrived,
    stayed_home: desert.regrets.total,
    turned_back: desert.traffic.turned_back,
    stranded: desert.traffic.stranded,
    signs: oases.map(sign_for),
    gaps,
    story: if session.followed is some(id) { story.tell(desert, id) } else { none },
    times_chosen: session.times_chosen,
  }
}

fn sign_for(oasis: Oasis) -> Sign {
  seconds = oasis.charger.posted_wait()
  Sign {
    name: oasis.name,
    site: oasis.site,
    wait: if seconds == 0 { "no wait" } else { words.duration(seconds) },
    crowding: if seconds <= 10 * 60 {
      :clear
    } else if seconds <= 45 * 60 {
      :busy
    } else {
      :jammed
    },
  }
}
