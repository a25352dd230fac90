// What every shader needs to know about the frame that's being drawn.
import shading { saturate }
import ./sky { Sky }

// `pixel_size` is in kilometers. `seconds` is real time, for things that flicker or flow.
pub data Shot { sky: Sky, pixel_size: F32, seconds: F32 }

// How much of a pixel a shape covers, given its distance from the shape's edge.
pub fn Shot.cover(self, distance: F32) -> F32 { saturate(0.5 - distance / @pixel_size) }
