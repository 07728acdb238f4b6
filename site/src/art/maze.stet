// Makes the mazes that stand in for the publisher's own.
import random

pub data Cell { x: Int, y: Int }

// `came_from` leads from every other cell back toward the entrance, so there's one way through.
pub type Maze { pub readonly width: Int, pub readonly height: Int, came_from: Map<Cell, Cell> }

const entrance = Cell { x: 0, y: 0 }

// Digs at random, and backs up at each dead end.
pub fn Maze.new(width: Int, height: Int, seed: Int) -> Maze {
  var rng = random.new(seed)
  var maze = Maze { width, height, came_from: Map() }
  var trail: List<Cell> = [entrance]
  while trail.pop() is some(here) {
    next = rng.choice(neighbors(here).filter(cell => maze.is_undug(cell))) else continue
    maze.came_from[next] = here
    trail.extend([here, next])
  }

  maze
}

fn neighbors(cell: Cell) -> List<Cell> {
  [(1, 0), (-1, 0), (0, 1), (0, -1)].map(((dx, dy)) => Cell { x: cell.x + dx, y: cell.y + dy })
}

fn Maze.is_undug(self, cell: Cell) -> Bool {
  0 <= cell.x < @width and 0 <= cell.y < @height and cell != entrance and not @came_from.has(cell)
}

fn Maze.are_joined(self, a: Cell, b: Cell) -> Bool {
  @came_from.get(a) == b or @came_from.get(b) == a
}

// A wall runs for one cell, to the right or down from that cell's top left corner.
pub type Wall = above(Cell) | left_of(Cell)

// The way in is above the top left cell, and the way out is below the bottom right one.
pub fn Maze.walls(self) -> List<Wall> {
  openings = [entrance, Cell { x: @width - 1, y: @height }]
  var walls = List<Wall>()
  for y in 0..=@height {
    for x in 0..=@width {
      cell = Cell { x, y }
      is_open_above = openings.has(cell) or @are_joined(cell, Cell { x, y: y - 1 })
      if x < @width and not is_open_above { walls.push(:above(cell)) }
      if y < @height and not @are_joined(cell, Cell { x: x - 1, y }) { walls.push(:left_of(cell)) }
    }
  }

  walls
}

// Returns the cells from the way in to the way out.
pub fn Maze.solution(self) -> List<Cell> {
  var route: List<Cell> = [Cell { x: @width - 1, y: @height - 1 }]
  while @came_from.get(route[route.size - 1]) is some(earlier) { route.push(earlier) }
  route.reversed()
}
