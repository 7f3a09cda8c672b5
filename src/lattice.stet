// Points that are evenly spaced along each axis of the grid, as those that a panel takes are.

// The coordinate `first`, and each one that's a whole number of strides from it.
pub data Marks { first: Int, stride: Int } where 0 <= first < stride

pub fn Marks.has(self, coordinate: Int) -> Bool { coordinate.floor_mod(@stride) == @first }
