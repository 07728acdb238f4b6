// A piece of one of the publisher's own kinds, or its answer, as a labeled block.
import ../desk
import ../flatplan { Placed }
import ../kinds { Grid }

pub view Block(placed: Placed, is_answer: Bool) {
  live name = placed.name()
  live category = placed.piece.kind.purpose().category()

  // The style sheet sizes the type by these, so that a long name fits.
  <span
    class="block"
    class.answer={is_answer}
    data-type={@category}
    style.--letters={@name.char_count()}
    style.--longest={@name.words().list().map(word => word.char_count()).max() else 1}
  >
    <b>{@name}</b>
    <i>
      if is_answer { "Answer" } else { {@category.label} }
    </i>
  </span>
}

// Shows the block where it lies on its page, or across its spread, to give its size.
pub view BlockOnPage(placed: Placed, is_answer: Bool) {
  live kind = placed.piece.kind
  live trim = desk.job.order.trim

  (slot, grid, pages) = if is_answer
      and placed.answer is some(answer)
      and @kind.answer() is some(density) {
    (answer, density.grid, 1)
  } else {
    (placed.slot, Grid.plain, if @kind.is_spread() { 2 } else { 1 })
  }

  <div
    class="outline"
    style.--ratio="{pages * @trim.width} / {@trim.height}"
    style.--rows={4 * grid.down}
    style.--columns={4 * grid.across * pages}
  >
    <div
      class="place"
      style.grid-row="{slot.row + 1} / span {slot.rows}"
      style.grid-column="{slot.column + 1} / span {slot.columns}"
    >
      <Block placed={placed} is_answer={is_answer}/>
    </div>
  </div>
}
