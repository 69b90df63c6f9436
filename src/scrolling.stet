// Returns the range of up to `room` positions below `count` that has `center` nearest its middle.
pub fn window_around(center: Int, count: Size, room: Size) -> (Size, Size) {
  first = (center - room / 2).clamp(0, max(count - room, 0))
  (first, min(first + room, count))
}

expect window_around(50, 100, 5) == (48, 53)
expect window_around(99, 100, 5) == (95, 100)
expect window_around(2, 3, 5) == (0, 3)
