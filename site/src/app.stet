// A costing sheet for one issue of a puzzle magazine.
import router
import widgets/shortcuts { Command, Listener }
import widgets/tooltips { Tooltips }
import ./desk
import ./views/catalog { Catalog }
import ./views/closeup { Closeup }
import ./views/masthead { Masthead }
import ./views/receipt { Receipt }
import ./views/refusals { Refusals }
import ./views/ticker { Ticker }
import ./views/typing
import ./views/workbench { Workbench }

type Shortcut = undo | redo

const commands: List<Command<Shortcut>> = [
  Command { id: :undo, label: "Undo", keys: "mod+z" },
  Command { id: :redo, label: "Redo", keys: "mod+shift+z" },
]

view Page() {
  var listener = Listener()

  // An entry isn't saved until Enter is pressed or its field is left, since half of a count could
  // drop pieces.
  task guard_unsaved_work {
    run while typing.is_unfinished or desk.has_save_failed

    await router.ask_before_leaving("Leave without saving?")
  }

  fn hear(key: KeyEvent) {
    // The listener leaves these keys to a text field, which only needs them while it has typing.
    heard = KeyEvent { ..key, in_text_field: key.in_text_field and not typing.is_taken }
    shortcut = @listener.press(heard, commands) else return
    match shortcut {
      :undo => desk.step_back()
      :redo => desk.step_forward()
    }
  }

  <div class="app" on.keydown={hear(event)}>
    <Masthead/>
    if desk.is_unreadable {
      <p class="alert warning" role="alert">
        "The issue that was saved here couldn't be read, so this is the sample."
      </p>
    }
    <main>
      <div class="picking"><Catalog/></div>
      <div class="workbench"><Workbench/></div>
      <div class="billing">
        if desk.bill is some(bill) { <Receipt bill={bill}/> }
      </div>
    </main>
    if desk.bill is some(bill) { <Ticker bill={bill}/> }
    if desk.opened is some(placed) { <Closeup key={placed.piece.id} placed={placed}/> }
    <Refusals/>
    <Tooltips/>
  </div>
}
