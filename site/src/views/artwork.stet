// Draws a piece as it might be printed. Its id is the seed, so it always looks the same.
import ../art/crossword { Crossword }
import ../art/maze { Maze }
import ../lineup { Piece }

pub view Artwork(piece: Piece, is_solved: Bool = false) {
  match piece.kind.family() {
    :crossword => <CrosswordGrid grid={crossword_for(piece)} is_solved={is_solved}/>
    :maze => <MazeGrid maze={maze_for(piece)} is_solved={is_solved}/>
    :advert => <Advert id={piece.id}/>
    :own => {}  // These have no artwork, and are drawn by block.stet.
  }
}

pub fn crossword_for(piece: Piece) -> Crossword {
  side = match piece.kind.size() {
    :whole => 15
    :half => 11
    else => 7
  }

  Crossword(side, piece.id)
}

fn maze_for(piece: Piece) -> Maze {
  (width, height) = match piece.kind.size() {
    :whole => (16, 22)
    :half => (15, 10)
    else => (7, 10)
  }

  Maze(width, height, piece.id)
}

pub view CrosswordGrid(grid: Crossword, is_solved: Bool, has_numbers: Bool = false) {
  live squares = grid.letters.keys()

  <svg class="crossword" viewBox="-0.1 -0.1 {grid.side}.2 {grid.side}.2" aria-hidden="true">
    <rect width={grid.side} height={grid.side}/>
    <path d={@squares.map(square => "M{square.x} {square.y}h1v1h-1z").join("")}/>
    if is_solved {
      // One element places every letter, which keeps a thick magazine quick to draw.
      <text
        class="letters"
        x={@squares.map(square => "{square.x}.5").join(" ")}
        y={@squares.map(square => "{square.y}.78").join(" ")}
      >
        {grid.letters.values().utf8_lossy()}
      </text>
    }
    if has_numbers {
      for square, number in grid.numbered() {
        <text class="clue-number" x="{square.x}.07" y="{square.y}.28">{number}</text>
      }
    }
  </svg>
}

view MazeGrid(maze: Maze, is_solved: Bool) {
  <svg class="maze" viewBox="-0.5 -0.5 {maze.width + 1} {maze.height + 1}" aria-hidden="true">
    <path class="walls" d={wall_path(maze)}/>
    if is_solved { <path class="route" d={route_path(maze)}/> }
  </svg>
}

fn wall_path(maze: Maze) -> Text {
  strokes = maze.walls().map(wall => match wall {
    :above(cell) => "M{cell.x} {cell.y}h1"
    :left_of(cell) => "M{cell.x} {cell.y}v1"
  })

  strokes.join("")
}

fn route_path(maze: Maze) -> Text {
  steps = maze.solution().map(cell => "L{cell.x}.5 {cell.y}.5")
  "M0.5 0{steps.join("")}v0.5"
}

const advertisers: List<(Text, Text)> = [
  ("Ariadne Twine", "Always find the way back"),
  ("Second Guess", "Erasers for the bold"),
  ("Four Down", "Quilts and pillows"),
  ("Oolong Way", "Tea, in three letters"),
  ("2B or Not", "Pencils with a point"),
  ("Dead End Hedges", "Trimmed while you wander"),
  ("Ana Graham", "Letters sorted"),
]

view Advert(id: Size) {
  (name, slogan) = advertisers[id % advertisers.size]

  <span class="advert look-{id % 3}"><b>{name}</b><i>{slogan}</i></span>
}
