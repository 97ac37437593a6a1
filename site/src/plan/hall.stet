// The building. Places are in meters from the speaker's lectern, with x to the right and y down.
// The auditorium is a half circle round the lectern, and the rest of the floor is free to build on.
import shading { Vec2, clamp, vec2 }

pub const half_width: F32 = 96
pub const depth: F32 = 98
pub const auditorium_radius: F32 = 21

// There's a door to the street on each side of the auditorium.
pub const door_distance: F32 = 31

pub fn door_nearest(place: Vec2) -> Vec2 {
  vec2(if place.x < 0 { -door_distance } else { door_distance }, 3)
}

// Rails keep a little way from the walls and the seats.
pub fn can_build_at(place: Vec2) -> Bool {
  place.x.abs() <= half_width - 1
    and 1 - depth <= place.y <= -1
    and place.length() >= auditorium_radius + 2
}

// The nearest place that's well within those limits.
pub fn keep_inside(place: Vec2) -> Vec2 {
  within_walls = vec2(clamp(place.x, 2 - half_width, half_width - 2), clamp(place.y, 2 - depth, -2))
  within_walls.normalize_or_zero() * max(within_walls.length(), auditorium_radius + 3)
}
