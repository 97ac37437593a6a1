// The building. Places are in meters from the speaker's lectern, with x to the right and y down.
// The auditorium is a half circle round the lectern, and the rest of the floor is free to build on.
import shading { Vec2, clamp, vec2 }

pub const half_width: F32 = 96
pub const depth: F32 = 98
pub const auditorium_radius: F32 = 21

// There's a door to the street on each side of the auditorium.
pub const door_distance: F32 = 31

// How far it is to the edge of the space that rails may use, which keeps a little way from the
// walls and the seats. It's negative outside that.
pub fn room_around(place: Vec2) -> F32 {
  to_walls = min(half_width - place.x.abs(), min(-place.y, place.y + depth))
  min(to_walls - 1, place.length() - auditorium_radius - 2)
}

pub fn can_build_at(place: Vec2) -> Bool { room_around(place) >= 0 }

// The nearest place that's well within those limits.
pub fn keep_inside(place: Vec2) -> Vec2 {
  within_walls = vec2(clamp(place.x, 2 - half_width, half_width - 2), clamp(place.y, 2 - depth, -2))
  within_walls.normalize_or_zero() * max(within_walls.length(), auditorium_radius + 3)
}
