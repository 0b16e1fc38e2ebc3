// Finds a place that's clear of the frame and of a stroke's faces, for another face or a crystal.
import math { tau }
import ./plant { Plant }
import ./point { Point }
import ./stroke { bed_height, bed_width }

// Half the distance that's kept between two faces, at a scale of 1.
pub const face_room = 25.0

claim face_room > 20.0  // That's the radius of a head.

pub spec fn has_room(face: Point, others: [Plant], scale: F64) -> Bool {
  room = face_room * scale
  room <= face.x <= F64(bed_width) - room
    and room <= face.y <= F64(bed_height) - room
    and every other in others { (other.face - face).length() >= 2.0 * room }
}

// The nearest place to `wanted` that has room for a face, and isn't left of `leftmost`.
pub fn find_room(wanted: Point, ahead: [Plant], scale: F64, leftmost: F64 = 0.0) -> Point? {
  claim if result is some(at) { has_room(at, ahead, scale) }

  room = face_room * scale
  for distance in 0..bed_height by 3 {
    for direction in 0..16 {
      at = wanted + Point.polar(F64(direction) * tau / 16.0, F64(distance))
      is_inside = room <= at.x <= F64(bed_width) - room and room <= at.y <= F64(bed_height) - room
      if not is_inside or at.x < leftmost { continue }
      if ahead.all(plant => (plant.face - at).length() >= 2.0 * room) { return at }
    }
  }

  none
}
