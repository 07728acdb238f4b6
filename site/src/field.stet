// The fields that are typed in, in the catalog and under Order and prices.
import fields
import ./issue { Issue }
import ./job { FinePrice, Grammage, Grams, Percent, Price, Quantity, StepGrams }
import ./room
import ./setting { Number, Setting }
import ./tariff { max_pages }

// One field, whether or not it's drawn now. A kind's fields go by its name, so they last through
// a change of its size, and not through a new name.
pub type Field = title | count(kind: Text) | fee(kind: Text) | setting(Setting)

// The page draws each part in its own place. `batch` tells one batch's fields from another's.
pub data Label { name: Text, unit: Text = "", batch: Text = "" }

pub fn Label.text(self) -> Text {
  if @unit.is_empty() { "{@name}{@batch}" } else { "{@name} {@unit}{@batch}" }
}

pub fn Field.label_in(self, issue: Issue) -> Label {
  match self {
    :title => Label { name: "Title" }
    :count(kind) => Label { name: "{kind} count" }
    :fee(kind) => Label { name: "{kind} fee", unit: "$ each" }
    :setting(setting) => {
      row = setting.row_in(issue)
      batch = match setting {
        :setup_sheets(fold) | :folding(fold) => " ({fold.pages}-page batch)"
        else => ""
      }

      Label { name: row.name, unit: row.unit, batch }
    }
  }
}

// Returns none if the issue has no such field, as when its kind has been renamed.
pub fn Field.value_in(self, issue: Issue) -> Text? {
  catalog = issue.lineup.catalog
  match self {
    :title => issue.title
    :count(name) => "{issue.lineup.count(try catalog.named(name))}"
    :fee(name) => {
      kind = try catalog.named(name)
      if kind.is_puzzle() { "{catalog.fee(kind)}" } else { none }
    }
    :setting(setting) => setting.row_in(issue).number.text()
  }
}

// Says what may be entered, or returns none if there's no limit to give.
pub fn Field.allowed_in(self, issue: Issue) -> Text? {
  match self {
    :title => none
    :count(name) => {
      most = room.largest_count(issue.lineup, try issue.lineup.catalog.named(name))
      "Enter a whole number from 0 to {most}. More won't fit in {max_pages} pages, the most that the printer binds."
    }
    :fee(_) => rule_of<Price>()
    :setting(setting) => rule_for(setting.row_in(issue).number)
  }
}

table rule_for(number: Number) -> Text {
  :quantity(_)   => rule_of<Quantity>()
  :grammage(_)   => rule_of<Grammage>()
  :grams(_)      => rule_of<Grams>()
  :step_grams(_) => rule_of<StepGrams>()
  :price(_)      => rule_of<Price>()
  :fine_price(_) => rule_of<FinePrice>()
  :percent(_)    => rule_of<Percent>()
}

// Returns the message of a type's `where`, so that the words stay beside the limits.
fn rule_of<T: fields.Fields>() -> Text {
  :checked(_, some(rule)) = fields.shape<T>() else panic("every number has limits")
  rule.message
}
