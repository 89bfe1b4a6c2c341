// Where things stand in the picture of the square.
import math { tau }
import ./stalls { Stall, stall_count }

pub const width = 1100
pub const height = 880

pub data Point { x: F64, y: F64 }

pub const center = Point { x: 550.0, y: 500.0 }

pub fn Point.text(self) -> Text { "{@x.to_fixed(1)} {@y.to_fixed(1)}" }

pub fn Point.toward(self, other: Point, share: F64) -> Point {
  Point { x: @x + (other.x - @x) * share, y: @y + (other.y - @y) * share }
}

pub fn Point.distance(self, other: Point) -> F64 { (other.x - @x).hypot(other.y - @y) }

// A place on an oval about the center, counted in stalls. Orla is at 0, and the harbor at -0.5.
fn on_oval(place: F64, half_width: F64, half_height: F64) -> Point {
  angle = (place + 0.5) / F64(stall_count) * tau
  Point { x: center.x + half_width * angle.sin(), y: center.y - half_height * angle.cos() }
}

pub fn of_stall(stall: Stall) -> Point { on_oval(F64(Int(stall)), 448.0, 300.0) }

pub fn on_promenade(place: F64) -> Point { on_oval(place, 308.0, 172.0) }

pub fn on_inside_lane(place: F64) -> Point { on_oval(place, 268.0, 140.0) }
