// The top of the page, with the commands that apply to the whole issue.
import browser
import icons { Icon }
import widgets/menus { Menu, MenuItem }
import ../bill { Bill }
import ../desk
import ../spreadsheet { spreadsheet }

fn download(bill: Bill) {
  text = spreadsheet(bill, desk.job, desk.spare_room)
  Files.download(File([text], "print-bill.csv"))
}

pub view Masthead() {
  <header>
    <div class="logo" aria-hidden="true">
      for at, letter in ["P", "M", "P", "B"] key at { <span>{letter}</span> }
    </div>
    <hgroup>
      <h1>"Puzzle Magazine Print Bill"</h1>
      <p>"Pick the next issue's puzzles, see what it costs, and find what else fits for free."</p>
    </hgroup>
    <div class="row commands">
      <button class="ghost" disabled={not desk.can_undo} on.click={desk.step_back()}>
        <Icon name={icons.undo_2}/>"Undo"
      </button>
      <button class="ghost" disabled={not desk.can_redo} on.click={desk.step_forward()}>
        <Icon name={icons.redo_2}/>"Redo"
      </button>
      <Menu class="ghost">
        view label() { "Issue" <Icon name={icons.chevron_down}/> }
        <MenuItem on.click={Window.print()}>"Print the bill"</MenuItem>
        if desk.bill is some(bill) {
          <MenuItem on.click={download(bill)}>"Download the bill as CSV"</MenuItem>
          <hr/>
        }
        <MenuItem on.click={desk.clear()}>"Remove every piece"</MenuItem>
        <MenuItem on.click={desk.use_sample()}>"Use the sample's pieces"</MenuItem>
      </Menu>
    </div>
  </header>
}
