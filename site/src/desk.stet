// The issue that's being worked on, what follows from it, and the changes that can be made to it.
import ./flatplan { Flatplan }
import ./issue { Issue, sample }
import ./kinds { Kind }
import ./room
import ./tariff { Tariff }

var current = sample

pub live title = @current.title
pub live lineup = @current.lineup
pub live job = @current.job

pub live tariff = Tariff(@job)
pub live space = @lineup.space()
pub live needed = @lineup.pages_needed()
pub live quote = @tariff.quote_for(@needed)
pub live plan = @quote.map(chosen => Flatplan(@lineup, chosen.pages()))

pub fn outlook(kind: Kind) -> room.Outlook { room.outlook(@tariff, @space, kind) }

pub fn change(make_change: fn(edit Issue)) { make_change(edit @current) }

pub fn add(kind: Kind) { change(it => it.lineup.add(kind)) }

pub fn fill() {
  change(it => it.lineup = room.filled(it.lineup, Tariff(it.job)))
}
