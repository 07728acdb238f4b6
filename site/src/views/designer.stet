// The form that creates one of the publisher's own kinds, or changes or deletes `existing`.
import router
import unicode
import widgets/dialog { AlertDialog }
import ../catalog { Refusal }
import ../desk
import ../issue { Seen }
import ../kinds { Category, Density, Design, Extent }
import ../names { max_name_length }
import ../wording { reason }

const blank = Design { name: "", purpose: :puzzle(:four), size: :half }

pub view Designer(existing: Seen?, on.close) {
  live start = existing?.design else blank
  var name = @start.name
  var category = @start.purpose.category()
  var size = @start.size
  var density = if @start.purpose is :puzzle(chosen) { chosen } else { Density.four }
  var refusal: Refusal? = none

  live title = if existing is none { "A new kind" } else { "Change {@start.name}" }
  live count = desk.lineup.count(:own(@start))
  live design = Design {
    name: unicode.trim(@name),
    purpose: match @category {
      :puzzle => :puzzle(@density)
      :advert => :advert
      :editorial => :editorial
    },
    size: @size,
  }

  task guard_unsaved_work {
    run while @design != @start

    await router.ask_before_leaving("Leave without saving?")
  }

  fn close_unless(why: Refusal?) {
    @refusal = why
    if why is none { on.close() }
  }

  <AlertDialog class="designer" aria-label={@title} on.close={on.close()}>
    <h2>{@title}</h2>
    <form on.submit={close_unless(desk.save_kind(existing, @design))}>
      <label>
        "Name"
        <input
          autofocus
          autocomplete="off"
          placeholder="Up to {max_name_length} characters"
          value={edit @name}
        />
      </label>
      <label>
        "Type"
        <select value={edit @category}>
          for choice in Category.all { <option value={choice.name}>{choice.label}</option> }
        </select>
      </label>
      <label>
        "Size"
        <select value={edit @size}>
          for choice in Extent.all { <option value={choice.name}>{choice.label}</option> }
        </select>
      </label>
      if @category == :puzzle {
        <label>
          "Answers to a page"
          <select value={edit @density}>
            for choice in Density.all { <option value={choice.name}>{choice.count}</option> }
          </select>
        </label>
      }
      if existing is some(seen) and desk.is_as_seen(seen) and @count > 0 {
        pieces = @count.with_noun("piece", "pieces")
        <p class="muted">"Changing or deleting this kind does the same to its {pieces}."</p>
      }
      if @refusal is some(why) { <p class="alert warning" role="alert">{reason(why)}</p> }
      <div class="row">
        if existing is some(seen) {
          <button type="button" class="danger" on.click={close_unless(desk.delete_kind(seen))}>
            "Delete"
          </button>
        }
        <button type="button" class="end" on.click={on.close()}>"Cancel"</button>
        <button class="primary">
          if existing is none { "Create" } else { "Save" }
        </button>
      </div>
    </form>
  </AlertDialog>
}
