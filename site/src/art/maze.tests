type Side = Int where 2 <= it <= 30

test "the solution goes from corner to corner, and through no wall" (
  width: Side,
  height: Side,
  seed: Int,
) {
  maze = Maze(width, height, seed)
  (route, walls) = (maze.solution(), Set.of(maze.walls()))
  expect route.first() == entrance and route.last() == Cell { x: width - 1, y: height - 1 }

  for at in 1..route.size {
    (from, to) = (route[at - 1], route[at])
    expect (from.x - to.x).abs() + (from.y - to.y).abs() == 1
    farther = Cell { x: max(from.x, to.x), y: max(from.y, to.y) }
    expect not walls.has(if from.x == to.x { :above(farther) } else { :left_of(farther) })
  }

  // From a full grid, a maze with one solution loses a wall for each cell but one, and two doors.
  expect walls.size == (2 * width * height + width + height) - (width * height - 1) - 2
}
