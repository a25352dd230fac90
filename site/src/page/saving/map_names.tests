import ../../world/network { Network }

fn numbered(count: Size) -> List<Entry> { List.filled_by(count, k => Entry("Map {k}", none)) }

test "a name has 1 to 30 characters, once outer spaces are trimmed" {
  expect admit([], "  South road ") == "South road" and admit([], "\u{a0}x\u{3000}") == "x"
  for character in ["a", "é", "e\u{301}", "🌵", "🇲🇽"] {
    expect admit([], " {character.repeat(30)} ") == character.repeat(30)
    expect admit([], character.repeat(31)) fails Refusal.bad_name
  }

  for blank in ["", "   ", "\u{a0}"] { expect admit([], blank) fails Refusal.bad_name }
}

test "a thirteenth map is refused, but one of twelve can be replaced" {
  expect admit(numbered(11), "New") == "New"
  expect admit(numbered(12), "New") fails Refusal.no_room
  expect admit(numbered(12), " Map 3") == "Map 3"
}

test "an entry has no map if its name or its text is damaged" {
  map = Blueprint(Network())
  expect Entry("Bare", map.write()).map == map
  expect Entry("Bare", "?").map is none and Entry("Bare", none).map is none
  expect Entry("a".repeat(31), map.write()).map is none
}
