// Tells the publisher what a field allows, when it has refused a number.
import notices
import ../desk
import ../field { Field }

// `reason` is blank unless there's more to say than what's allowed.
data Refused { kept_value: Text, reason: Text }

var standing = Map<Field, Refused>()

// A refusal lapses if its value changes, as by Undo, or its field goes, as by a new name.
live lapsed =
  @standing.keys().filter(field => field.value_in(desk.issue) != @standing.get(field)?.kept_value)

task withdraw_lapsed {
  restart on @lapsed

  for field in copy @lapsed { withdraw(field) }
}

// Stet's own notice of a bad entry doesn't say which field it's for, and would outlast the field.
task dismiss_notices {
  restart on notices.all

  for notice in notices.all {
    if notice.kind == :invalid { notice.choose(:dismiss) }
  }
}

pub fn has(field: Field) -> Bool { @standing.has(field) }

pub fn show(field: Field, reason: Str = "") {
  // Another tab may just have taken the field away.
  kept_value = field.value_in(desk.issue) else return
  @standing[field] = Refused { kept_value, reason }
}

pub fn withdraw(field: Field) { @standing.retain((other, _) => other != field) }

pub view Refusals() {
  if not @standing.is_empty() {
    <div class="refusals">
      for field, refusal in @standing key field {
        <div class="alert warning" role="alert">
          words = "{refusal.reason} {field.allowed_in(desk.issue) else ""}"
          <p>"{field.label_in(desk.issue).text()}: {words.trim()}"</p>
          <button on.click={withdraw(field)}>"Dismiss"</button>
        </div>
      }
    </div>
  }
}
