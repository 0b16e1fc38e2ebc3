// A place or a displacement on the packet. Since y points down, angles run clockwise.
pub data Point { x: F64 = 0.0, y: F64 = 0.0 }
pub Point is vector

pub fn Point.new(x: F64, y: F64) -> Point { Point { x, y } }

pub fn Point.polar(angle: F64, length: F64) -> Point { Point(angle.cos(), angle.sin()) * length }

pub fn Point.length(self) -> F64 { @x.hypot(@y) }

pub fn Point.angle(self) -> F64 { @y.atan2(@x) }
