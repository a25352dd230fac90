// The rules for saved maps: what they may be called, and how many there may be.
import unicode
import ../../world/blueprint { Blueprint }

pub const most_maps = 12
const longest_name = 30

// `map` is none if what the browser keeps is damaged, or breaks the limits.
pub data Entry { key name: Text, map: Blueprint? }

pub fn Entry.new(name: Str, text: Str?) -> Entry {
  Entry {
    name,
    map: if is_name(name) and text is some(kept) { blueprint.read(kept) } else { none },
  }
}

pub table Refusal | message: Str {
  bad_name        | "A name needs 1 to 30 characters."
  no_room         | "There's room for only 12 maps. Delete one, or use its name to replace it."
  not_kept        | "This browser wouldn't keep the map. Its storage may be full or turned off."
}

fn is_name(name: Str) -> Bool { 1 <= unicode.grapheme_count(name) <= longest_name }

pub fn has_name(entries: [Entry], name: Str) -> Bool { entries.any(it => it.name == name) }

// The name to save a map under.
pub fn admit(entries: [Entry], typed: Str) -> Text {
  spec trimmed = unicode.trim(typed)
  spec has_place = entries.size < 12 or any entry in entries { entry.name == trimmed }
  claim succeeds == (1 <= unicode.grapheme_count(trimmed) <= 30 and has_place)
  claim if succeeds { result == trimmed }

  name = unicode.trim(typed)
  if not is_name(name) { fail Refusal.bad_name }
  if entries.size >= most_maps and not has_name(entries, name) { fail Refusal.no_room }
  name
}
