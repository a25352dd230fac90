// The totals in a report, and how they're written.
import ../../trial/findings { Findings }
import ../words

pub table Heading | title: Str {
  built           | "What's built"
  travelers       | "The travelers"
  went            | "Those who went"
}

type Unit = count | kilometers | minutes

pub table Total | title: Str                           | heading: Heading | unit: Unit {
  highway       | "Highway"                            | :built           | :kilometers
  oases         | "Oases"                              | :built           | :count
  plugs         | "Plugs"                              | :built           | :count
  arrived       | "Arrived"                            | :travelers       | :count
  no_road       | "Stayed home: no road"               | :travelers       | :count
  out_of_range  | "Stayed home: too far between plugs" | :travelers       | :count
  long_lines    | "Stayed home: lines too long"        | :travelers       | :count
  average_trip  | "Average trip"                       | :went            | :minutes
  average_wait  | "Average time in line"               | :went            | :minutes
  longest_wait  | "Longest time in line"               | :went            | :minutes
  over_patience | "In line past their patience"        | :went            | :count
}

fn Total.amount(self, found: Findings) -> Int? {
  match self {
    :highway => found.kilometers
    :oases => found.oases.size
    :plugs => found.plugs
    :arrived => found.everyone.arrived
    :no_road => found.everyone.no_road
    :out_of_range => found.everyone.out_of_range
    :long_lines => found.everyone.long_lines
    :average_trip => found.average_trip
    :average_wait => found.in_line.average
    :longest_wait => found.in_line.longest
    :over_patience => found.over_patience
  }
}

pub fn Total.figure(self, found: Findings) -> Text {
  @unit.write(@amount(found) else return words.dash)
}

// This is between the figures as they're shown, so that each row adds up.
pub fn Total.difference(self, first: Findings, second: Findings) -> Text {
  (some(before), some(after)) = (@amount(first), @amount(second)) else return words.dash
  if after == before { return "same" }
  "{if after > before { "+" } else { "−" }}{@unit.write((after - before).abs())}"
}

fn Unit.write(self, amount: Int) -> Text {
  match self {
    :count => amount.with_commas()
    :kilometers => "{amount.with_commas()} km"
    :minutes => words.minutes(amount)
  }
}
