// One page of the magazine, in miniature.
import ../desk
import ../flatplan { Flatplan, Placed }
import ../kinds { Grid }
import ../lineup { Piece }
import ../packing { Slot }
import ./artwork { Artwork }
import ./block { Block }

// Pointing at a puzzle or at its solution lights up both.
var pointed_id: Int? = none

pub view Miniature(plan: Flatplan, number: Int) {
  live trim = desk.job.order.trim
  live grid = if plan.roles[number - 1] is :answers(ruled) { ruled } else { Grid.plain }

  <div class="frame">
    <div
      class="page"
      class.right={number % 2 == 1}
      style.aspect-ratio="{@trim.width} / {@trim.height}"
      style.--rows={4 * @grid.down}
      style.--columns={4 * @grid.across}
    >
      <PageBody plan={plan} number={number}/>
    </div>
  </div>
}

view PageBody(plan: Flatplan, number: Int) {
  match plan.roles[number - 1] {
    :front_cover => <div class="cover">
      <b>{desk.title}</b>
      <Artwork piece={Piece { id: 0, kind: :garden_maze }}/>
      <span>{plan.placed.count(it => it.answer is not none).with_noun("puzzle", "puzzles")}</span>
    </div>
    :contents => <div class="contents"><b>"Inside"</b><span class="small-print"></span></div>
    :back_cover => <div class="cover back" aria-hidden="true"><b>"?"</b></div>
    else => for placed in plan.placed key placed.piece.id {
      if placed.piece.kind.is_spread() {
        // Each page draws its own half, since the two may be on different press sheets.
        if 0 <= number - placed.slot.page <= 1 {
          <Tile placed={placed} slot={Slot { ..placed.slot, page: number, columns: 4 }}/>
        }
      } else if placed.slot.page == number {
        <Tile placed={placed} slot={placed.slot}/>
      }
      if placed.answer is some(slot) and slot.page == number {
        <Tile placed={placed} slot={slot} is_answer={true}/>
      }
    }
  }
}

view Tile(placed: Placed, slot: Slot, is_answer: Bool = false) {
  live piece = placed.piece
  live is_half = @piece.kind.is_spread() and not is_answer
  live name = if is_answer {
    "Answer to {placed.name()}"
  } else if slot.page > placed.slot.page {
    "{placed.name()}, continued"
  } else {
    placed.name()
  }

  <button
    class="tile plain"
    class.lit={@pointed_id == @piece.id}
    class.left-half={@is_half and slot.page == placed.slot.page}
    class.right-half={@is_half and slot.page > placed.slot.page}
    class.strip={slot.columns > slot.rows}
    style.grid-row="{slot.row + 1} / span {slot.rows}"
    style.grid-column="{slot.column + 1} / span {slot.columns}"
    data-family={@piece.kind.family()}
    data-tip={@name}
    aria-label={@name}
    on.click={desk.open(@piece.id)}
    on.pointerenter={@pointed_id = @piece.id}
    on.pointerleave={@pointed_id = none}
    on.focus={@pointed_id = @piece.id}
    on.blur={@pointed_id = none}
  >
    if @piece.kind is :own(_) {
      <Block placed={placed} is_answer={is_answer}/>
    } else {
      <Artwork piece={@piece} is_solved={is_answer}/>
    }
    if @piece.kind.family() == :crossword and not is_answer { <span class="small-print"></span> }
  </button>
}
