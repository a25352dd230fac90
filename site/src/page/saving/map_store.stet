// The maps that this browser keeps. Each is a file of its own, under its name, so one that's
// damaged harms no other and can still be deleted.
import browser
import storage
import widgets/dialog
import widgets/toasts
import ../../world/blueprint { Blueprint }
import ../../world/network { Network }
import ../../world/opening
import ../words
import ./map_names { Entry, Refusal }

const folder = "maps/"

// These are in order of name.
pub var entries: List<Entry> = []
pub var is_unavailable = false

pub live opening_map = Blueprint(opening.build())
pub live bare_map = Blueprint(Network())

live other_tabs = storage.watch(folder, on.outside_change: refresh())

task first_look { refresh() }

action refresh() {
  restart if running

  files = await Storage.files(folder)
  var found = List<Entry>()
  for (key, file) in files else [] {
    found.push(Entry(key[folder.size..], await Files.read_text(file)))
  }

  (@entries, @is_unavailable) = (found, files is none)
}

fn look_again() {
  refresh()
  await until not refresh.running
}

// Whether the user could get this map back.
pub fn has_copy_of(map: Blueprint) -> Bool {
  map == @opening_map or map == @bare_map or @entries.any(it => it.map == map)
}

pub fn find(name: Str) -> Blueprint? {
  for entry in @entries {
    if entry.name == name { return entry.map }
  }

  none
}

// This tells the user if there's no such map to be had.
pub fn fetch(name: Str) -> Blueprint? {
  if find(name) is some(map) { return map }
  is_listed = map_names.has_name(@entries, name)
  fault = if is_listed { "is damaged, or breaks the limits" } else { "has been deleted" }
  toasts.show("The map {words.quoted(name)} {fault}.", kind: :error)
  none
}

// Returns false if the user would rather keep the map that has this name.
pub fn save(typed: Str, map: Blueprint) -> Bool fails Refusal {
  await look_again()
  if @is_unavailable { fail Refusal.not_kept }
  name = map_names.admit(@entries, typed)
  if map_names.has_name(@entries, name) {
    is_sure = await dialog.confirm(
      "Replace {words.quoted(name)}?",
      detail: "The map that's saved under this name will be lost.",
      accept: "Replace it",
      decline: "Keep the old one",
      is_destructive: true,
    )
    if not is_sure { return false }
  }

  is_kept = await Storage.set_file(folder + name, File([map.write()], "map.json"))
  await look_again()
  if not is_kept { fail Refusal.not_kept }
  toasts.show("Saved as {words.quoted(name)}.", kind: :success)
  true
}

pub fn delete(name: Str) {
  is_sure = await dialog.confirm(
    "Delete {words.quoted(name)}?",
    detail: "This can't be undone.",
    accept: "Delete it",
    decline: "Keep it",
    is_destructive: true,
  )
  if not is_sure { return }

  is_gone = await Storage.set_file(folder + name, none)
  await look_again()
  if not is_gone {
    toasts.show("This browser wouldn't delete the map.", kind: :error)
  }
}
