// Tells the publisher what a field allows, when it has refused a number.
import notices
import ../desk
import ../figures { FieldId }
import ../room
import ../tariff { max_pages }

// `figure` is the one that the field kept, and `reason` is blank unless there's more to say than
// what's allowed.
data Refused { figure: Text, reason: Text }

var standing = Map<FieldId, Refused>()

// A refusal lapses if its figure changes, as by Undo, or its field goes, as by a new name.
live lapsed = @standing.keys().filter(field => desk.value_of(field) != @standing.get(field)?.figure)

task withdraw_lapsed {
  restart on @lapsed

  for field in copy @lapsed { withdraw(field) }
}

// Stet's own notice of a bad entry doesn't say which field it's for, and would outlast the field.
task dismiss_notices {
  restart on notices.all

  for notice in notices.all {
    if notice.kind == :invalid { notice.choose(:dismiss) }
  }
}

pub fn has(field: FieldId) -> Bool { @standing.has(field) }

pub fn refuse(field: FieldId, reason: Str = "") {
  // Another tab may just have taken the field away.
  figure = desk.value_of(field) else return
  @standing[field] = Refused { figure, reason }
}

pub fn withdraw(field: FieldId) { @standing.retain((other, _) => other != field) }

fn allowed_in(field: FieldId) -> Text {
  if field.figure == :count
      and field.name is some(name)
      and desk.lineup.catalog.named(name) is some(kind) {
    most = room.largest_count(desk.lineup, kind)
    return "Enter a whole number from 0 to {most}. More won't fit in {max_pages} pages, the most that the printer binds."
  }

  field.figure.allowed
}

pub view Refusals() {
  if not @standing.is_empty() {
    <div class="refusals">
      for field, refusal in @standing key field {
        <div class="alert warning" role="alert">
          words = "{refusal.reason} {allowed_in(field)}"
          <p>"{field.label()}: {words.trim()}"</p>
          <button on.click={withdraw(field)}>"Dismiss"</button>
        </div>
      }
    </div>
  }
}
