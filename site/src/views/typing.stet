// Follows an entry from its first key until it's taken or refused.
import browser
import ../figures { FieldId }
import ./refusals

// How far the entry has got, in the field that has the focus.
type Stage = settled | unfinished | refused

var stage = Stage.settled

pub live is_unfinished = @stage == :unfinished

// A field's own handler calls this, if its type allows more than it does.
pub fn refuse(field: FieldId, reason: Str = "") {
  refusals.refuse(field, reason)
  @stage = :refused
}

fn input_of(event: EventHandle) -> HTMLInputElement {
  browser.event_of(event)?.target?.as<HTMLInputElement>() else panic("an input sent the event")
}

// Stet has marked the input by now, if its text doesn't fit its type. Stet's reason is kept if that
// helps, as when 1,385 could be two numbers.
fn finish(field: FieldId, event: EventHandle) {
  if @stage != :unfinished { return }
  input = input_of(event)
  if input.validity.custom_error {
    refuse(field, reason: input.validation_message.replace("This isn't valid.", ""))
  } else {
    refusals.withdraw(field)
    @stage = :settled
  }
}

// Goes round each input. There's no change to hear of if the text is typed again as it stood, so
// Enter and leaving finish an entry too.
pub view Typing(field: FieldId, children: view()) {
  <span
    class="typing"
    on.input={@stage = :unfinished}
    on.change={finish(field, event.handle)}
    on.keyup.enter={finish(field, event.handle)}
    on.focusout={
      finish(field, event.handle)
      @stage = :settled
    }
  >
    children()
  </span>
}
