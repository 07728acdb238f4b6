// Follows an entry from its first key until it's taken or refused.
import browser
import ../field { Field }
import ./refusals

// How far the entry has got. One that's unreadable has been refused, but is still in its field.
type Stage = settled | unfinished | unreadable

// These are about the field that has the focus. `first_text` is what it held as typing began.
var focused: Field? = none
var stage = Stage.settled
var first_text = ""

pub live is_unfinished = @stage == :unfinished

// The focus is in a field whose last entry was taken, so there's no typing to undo.
pub live is_taken = @focused is some(field) and @stage == :settled and not refusals.has(field)

// A field's own handler calls this, if its type allows more than it does. Stet then puts the
// field's value back, so the entry is over.
pub fn refuse_and_end_entry(field: Field) {
  refusals.show(field)
  @stage = :settled
}

fn move_focus(field: Field?) {
  @focused = field
  @stage = :settled
}

fn input_of(event: EventHandle) -> HTMLInputElement {
  browser.event_of(event)?.target?.as<HTMLInputElement>() else panic("an input sent the event")
}

// Stet has marked the input by now, if its text doesn't fit its type. Stet's reason is kept if that
// helps, as when 1,385 could be two numbers.
fn finish(field: Field, input: HTMLInputElement) {
  if @stage != :unfinished { return }
  if input.validity.custom_error {
    refusals.show(field, reason: input.validation_message.replace("This isn't valid.", ""))
    @stage = :unreadable
  } else {
    refusals.withdraw(field)
    @stage = :settled
  }
}

fn hear_enter(field: Field, input: HTMLInputElement) {
  // No change will follow, if the text has been typed again as it stood.
  if input.value == @first_text and input.validity.valid { finish(field, input) }

  // Moving the caret ends the browser's step of undo, so that the next entry doesn't join this one.
  (start, end) = (input.selection_start, input.selection_end)
  input.select()
  input.set_selection_range(start, end)
}

// The browser has one history for all the fields, and its undo would go back through entries that
// were taken, changing their text and not the bill. So it's held to the entry that's being typed.
fn check_edit(field: Field, change: TextEvent) {
  text = input_of(change.handle).value
  is_open = @focused == field and @stage != :settled
  match change.input_type {
    "historyUndo" => if not is_open or text == @first_text { change.prevent_default() }
    "historyRedo" => if not is_open { change.prevent_default() }
    else => if not is_open { @first_text = text }
  }
}

// Goes round each input of the catalog and of Order and prices, outside any label, since the look
// styles an input by its parent.
pub view Typing(field: Field, children: view()) {
  <span
    class="typing"
    on.focusin={
      move_focus(field)
      @first_text = input_of(event.handle).value  // Autofill, for one, sends no beforeinput.
    }
    on.beforeinput={check_edit(field, event)}
    on.input={@stage = :unfinished}
    on.keydown.enter={hear_enter(field, input_of(event.handle))}
    on.change={finish(field, input_of(event.handle))}
    on.focusout={
      finish(field, input_of(event.handle))
      move_focus(none)
    }
  >
    children()
  </span>
}
