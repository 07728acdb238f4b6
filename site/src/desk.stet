// The issue that's being worked on, what follows from it, and the changes that can be made to it.
import storage
import extra/undo { History }
import ./bill { Bill }
import ./catalog { Refusal }
import ./flatplan { Flatplan }
import ./issue { Issue, Seen, read_saved, sample }
import ./job { Job, Price }
import ./kinds { Design, Kind }
import ./lineup { Lineup }
import ./room
import ./tariff { Tariff }

var history = History<Issue>.new(max_steps: 200)

// The piece that's being looked at closely, if any.
var opened_id: Int? = none

// Only the area :unsent outlasts a browser that's killed.
live saved = storage.slot(
  "issue",
  sample,
  from_text: read_saved,
  area: :unsent,
  on.outside_change: follow_other_tab(),
)

// Earlier versions of the page saved in :local. Their issue stands in until the first change.
live earlier = storage.slot("issue", sample, from_text: read_saved)
live has_saved = @saved.found is not none or @saved.is_unreadable
pub live issue = if @has_saved { @saved.value } else { @earlier.value }

pub live is_unreadable = if @has_saved { @saved.is_unreadable } else { @earlier.is_unreadable }
pub live has_save_failed = @saved.has_failed
pub live can_undo = @history.can_undo()
pub live can_redo = @history.can_redo()

pub live title = @issue.title
pub live lineup = @issue.lineup
pub live kinds = @lineup.catalog.kinds()
pub live job = @issue.job
pub live ad_income = @issue.ad_income()

pub live tariff = Tariff(@job)
pub live space = @lineup.space()
pub live needed = @lineup.pages_needed()
pub live quote = @tariff.quote_for(@needed)
pub live bill = @quote.map(chosen => Bill(chosen, @lineup))
pub live spare_room = room.spare_room(@tariff, @space, @lineup.catalog)
pub live plan = @quote.map(chosen => Flatplan(@lineup, chosen.pages()))
pub live opened = @plan?.placed.first_where(placed => placed.piece.id == @opened_id)

pub fn outlook(kind: Kind) -> room.Outlook { room.outlook(@tariff, @space, @lineup.catalog, kind) }

pub fn seen(design: Design) -> Seen { @issue.seen(design) }
pub fn is_as_seen(kind: Seen) -> Bool { @issue.is_as_seen(kind) }

pub fn open(id: Int?) { @opened_id = id }

// Undoing past another tab's change would erase that tab's work, and the open piece may have gone.
fn follow_other_tab() {
  @history.clear()
  @opened_id = none
}

// A tab that was frozen or busy may not have heard of another's save, and mustn't write over it.
fn newest() -> Issue {
  @saved.read_again()
  @earlier.read_again()
  @issue
}

fn save(take changed: Issue) { @saved.set(@issue.followed_by(changed)) }

// Every change comes through here, so that it's saved and can be undone.
pub fn change<E>(make_change: fn(edit Issue) fails E) fails E {
  var changed = newest()
  @history.change(edit changed, it => make_change(edit it))
  save(changed)
}

pub fn step_back() {
  var changed = newest()
  if @history.undo(edit changed) { save(changed) }
}

pub fn step_forward() {
  var changed = newest()
  if @history.redo(edit changed) { save(changed) }
}

pub fn change_job(make_change: fn(edit Job)) { change(it => make_change(edit it.job)) }

// Another tab may have changed or deleted the kind since it was drawn, so it's found by its name.
pub fn with_kind(name: Text, make_change: fn(edit Lineup, Kind)) {
  change(it => {
    if it.lineup.catalog.named(name) is some(kind) { make_change(edit it.lineup, kind) }
  })
}

// Another tab may have made it an advertisement or editorial, which has no fee.
pub fn set_fee(name: Text, fee: Price) {
  with_kind(name, (lineup, kind) => if kind.is_puzzle() { lineup.set_fee(kind, fee) })
}

// Creates a kind, or changes `existing`. Returns why it was refused, if it was.
pub fn save_kind(existing: Seen?, design: Design) -> Refusal? {
  if existing is some(before) {
    change(it => it.change_kind(before, design)) catch refusal { return refusal }
  } else {
    change(it => it.lineup.create_kind(design)) catch refusal { return refusal }
  }

  none
}

pub fn delete_kind(existing: Seen) -> Refusal? {
  change(it => it.delete_kind(existing)) catch refusal { return refusal }
  none
}

// If another tab has changed the pieces since they were drawn, the id may be another piece's.
pub fn remove(id: Int) {
  drawn = copy @lineup
  change(it => if it.lineup == drawn { it.lineup.remove(id) })
}

pub fn fill() {
  change(it => it.lineup = room.filled(it.lineup, Tariff(it.job)))
}

// The order and the prices stay, since the next issue is likely to have the same ones.
pub fn clear() { change(it => it.lineup.start_over([])) }

pub fn use_sample() {
  change(it => it.lineup.start_over(sample.lineup.pieces.map(piece => piece.kind)))
}
