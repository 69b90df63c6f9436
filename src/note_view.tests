import ./helpers { up }
import ./screen_helpers { frame_after, pieces_marked }

test "stocked, unknown and invalid codes each have their own look" {
  frame = frame_after("See 9521234\n107408, 9521234770152 and DP-489213-1.")
  expect pieces_marked(frame, :stocked) == ["9521234", "107408"]
  expect pieces_marked(frame, :unknown) == ["9521234770152"]
  expect pieces_marked(frame, :invalid) == ["DP-489213-1"]
}

test "a long note scrolls to show both sides of the next problem" {
  filler = "and so on\n".repeat(100)
  frame = frame_after("{filler}above\nsee DP-489\n213-1\nbelow\n{filler}", "\t")
  expect frame.text().contains("above") and frame.text().contains("below")
  expect frame.cursor is some((5, row)) and frame.text().lines()[row].contains("see DP-489")
}

test "Up moves through the rows of a line that wraps" {
  expect frame_after("word ".repeat(7) + "ends", "", (50, 24)).cursor == (15, 2)
  expect frame_after("word ".repeat(7) + "ends", up, (50, 24)).cursor == (15, 1)
}
