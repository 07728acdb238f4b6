// One piece at full size, with where it is and what dropping it would save.
import widgets/dialog { Dialog }
import ../art/crossword { Crossword, Direction }
import ../desk
import ../flatplan { Placed }
import ../room
import ../wording { dollars }
import ./artwork { Artwork, CrosswordGrid, crossword_for }
import ./block { BlockOnPage }

pub view Closeup(placed: Placed) {
  var is_solved = false
  live piece = placed.piece

  fn remove() {
    desk.remove(@piece.id)
    desk.open(none)
  }

  <Dialog class="closeup" aria-label={placed.name()} on.close={desk.open(none)}>
    <h2>{placed.name()}</h2>
    <p class="facts">
      if @piece.kind.is_spread() { "On pages " } else { "On page " }
      {placed.pages()}
      if placed.answer is some(answer) { ", with its answer on page {answer.page}" }
      if room.saving(desk.tariff, desk.lineup, @piece.id) is some(saved) and saved > 0 {
        ". Dropping it would save {dollars(saved)}."
      } else {
        ". Dropping it alone would save nothing."
      }
    </p>
    <div class="proof" data-family={@piece.kind.family()}>
      if @piece.kind.family() == :crossword {
        grid = crossword_for(@piece)
        <div class="picture">
          <CrosswordGrid grid={grid} is_solved={@is_solved} has_numbers={true}/>
        </div>
        <Clues grid={grid}/>
      } else if @piece.kind is :own(_) {
        <div class="picture"><BlockOnPage placed={placed} is_answer={@is_solved}/></div>
      } else {
        <div class="picture"><Artwork piece={@piece} is_solved={@is_solved}/></div>
      }
    </div>
    <div class="row">
      if @piece.kind.is_puzzle() {
        <label>
          <input type="checkbox" role="switch" checked={edit @is_solved}/>"Show the answer"
        </label>
      }
      <button class="end" on.click={remove()}>"Drop it"</button>
      <button class="primary" autofocus on.click={desk.open(none)}>"Close"</button>
    </div>
  </Dialog>
}

view Clues(grid: Crossword) {
  live numbers = grid.numbered()

  <div class="clues">
    for direction in Direction.all {
      <section>
        <h3>{direction.label}</h3>
        for light in grid.lights.filter(it => it.direction == direction) key light.entry.word {
          number = @numbers.get(light.start) else panic("every word starts on a number")
          <div><b>{number}</b> " {light.entry.clue} ({light.entry.word.size})"</div>
        }
      </section>
    }
  </div>
}
