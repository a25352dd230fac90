// Where the user is pointing, with the mouse and with the keys.
import shading { Vec2 }
import ./marker { Marker, pan_to_show }
import ./picture

pub var marker = Marker.absent

// A mouse rests on a pixel of the canvas, so the desert can move under it.
var mouse: (F64, F64)? = none

// Where the tool's ring is in the desert.
pub fn ring_at() -> Vec2? {
  @marker.ringed_at() else @mouse.map(((x, y)) => picture.camera.to_desert(x, y))
}

// `pixel` is none if the mouse has left the map, or it's a finger that has moved.
pub fn move_mouse(pixel: (F64, F64)?) {
  @mouse = pixel
  if @marker.ringed_at() is some(at) { @marker = :unringed(at) }
}

pub fn put_marker_away() { @marker = :absent }

// The ring goes with it, until the mouse moves again.
pub fn hide_marker() {
  if @marker.drawn_at() is some(at) { (@marker, @mouse) = (:hidden(at), none) }
}

// The map moves if it has to, to bring the marker into view.
pub fn place_marker(at: Vec2, is_only_shown: Bool = false) {
  @marker = if is_only_shown { :just_shown(at) } else { :ready(at) }
  picture.move_camera(pan_to_show(at, picture.camera))
}

// Whatever repeats after another key isn't a repeat of the press that showed the marker.
pub fn note_other_key() {
  if @marker is :just_shown(at) { @marker = :ready(at) }
}
