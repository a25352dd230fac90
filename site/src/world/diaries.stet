// A record of each car's charge since it left home, for the chart of its trip.
import ../rules/battery { Percent }
import ../rules/car { Car }
import ../rules/clock { ticks_per_minute }

pub const ticks_between_entries = 2 * ticks_per_minute

pub data Entry { at: Size, percent: Percent }

pub type Diaries { by_car: Map<Int, List<Entry>> = Map() }

pub fn Diaries.new() -> Diaries { Diaries {} }

pub fn Diaries.write(edit self, car: Car, now: Size) {
  @by_car.get_or_insert(car.id, []).push(Entry { at: now, percent: car.battery.percent() })
}

// A car that has no entry for this tick has left the desert.
pub fn Diaries.drop_unwritten(edit self, now: Size) {
  @by_car.retain((_, entries) => entries.last()?.at == now)
}

pub fn Diaries.of(self, id: Int) -> List<Entry> { @by_car.get(id) else [] }
