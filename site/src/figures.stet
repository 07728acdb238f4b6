// The figures that are typed in the catalog and under Order and prices, and what each allows.
import fields
import ./issue { Issue }
import ./job { FinePrice, Fold, Grammage, Grams, Percent, Price, Quantity, StepGrams }

pub table Figure    | label: Str              | unit: Str     | allowed: Text {
  posted_copies     | "Copies to post"        | ""            | rule_of<Quantity>()
  shop_copies       | "Copies for shops"      | ""            | rule_of<Quantity>()
  grammage          | "Paper weight"          | "g/m²"        | rule_of<Grammage>()
  ad_page_price     | "Advertisers pay you"   | "$ a page"    | rule_of<Price>()
  setup_sheets      | "Spoiled in setup"      | "sheets"      | rule_of<Quantity>()
  folding           | "Folding"               | "$ per 1,000" | rule_of<Price>()
  plate             | "Plates"                | "$ each"      | rule_of<Price>()
  paper_per_kg      | "Paper"                 | "$ a kg"      | rule_of<FinePrice>()
  press             | "Presswork"             | "$ per 1,000" | rule_of<Price>()
  stapling          | "Stapling"              | "$ per 1,000" | rule_of<Price>()
  max_stapled_pages | "Staples hold up to"    | "pages"       | rule_of<Quantity>()
  gluing            | "Gluing, if thicker"    | "$ per 1,000" | rule_of<Price>()
  spoilage          | "Spoiled while running" | "%"           | rule_of<Percent>()
  first_price       | "Basic postage"         | "$"           | rule_of<FinePrice>()
  first_grams       | "That covers up to"     | "g"           | rule_of<Grams>()
  wrapper_grams     | "The wrapper weighs"    | "g"           | rule_of<Grams>()
  step_price        | "Each further step"     | "$"           | rule_of<FinePrice>()
  step_grams        | "A step covers"         | "g"           | rule_of<StepGrams>()
  fee               | "fee"                   | "$ each"      | rule_of<Price>()  // This follows a kind's name.
  count             | "count"                 | ""            | ""  // So does this, whose range depends on the room.
  title             | "Title"                 | ""            | ""  // This is never refused.
}

pub fn Figure.caption(self) -> Text { "{@label} {@unit}".trim() }

// One field, whether or not it's drawn now. A batch's has its fold, and a kind's has its name.
pub data FieldId { figure: Figure, fold: Fold? = none, name: Text? = none }

pub fn FieldId.label(self) -> Text {
  kind = @name.map(name => "{name} ") else ""
  batch = @fold.map(fold => " ({fold.pages}-page batch)") else ""
  "{kind}{@figure.caption()}{batch}"
}

// Returns the field's figure, or none if the issue has no such field.
pub fn FieldId.value_in(self, issue: Issue) -> Text? {
  (order, printer, post) = (issue.job.order, issue.job.printer, issue.job.post)
  match @figure {
    :posted_copies => "{order.posted_copies}"
    :shop_copies => "{order.shop_copies}"
    :grammage => "{order.grammage}"
    :ad_page_price => "{issue.ad_page_price}"
    :setup_sheets => "{printer.offer(try @fold).setup_sheets}"
    :folding => "{printer.offer(try @fold).folding}"
    :plate => "{printer.plate}"
    :paper_per_kg => "{printer.paper_per_kg}"
    :press => "{printer.press}"
    :stapling => "{printer.stapling}"
    :max_stapled_pages => "{printer.max_stapled_pages}"
    :gluing => "{printer.gluing}"
    :spoilage => "{printer.spoilage}"
    :first_price => "{post.first_price}"
    :first_grams => "{post.first_grams}"
    :wrapper_grams => "{post.wrapper_grams}"
    :step_price => "{post.step_price}"
    :step_grams => "{post.step_grams}"
    :fee => {
      kind = try issue.lineup.catalog.named(try @name)
      if kind.is_puzzle() { "{issue.lineup.catalog.fee(kind)}" } else { none }
    }
    :count => "{issue.lineup.count(try issue.lineup.catalog.named(try @name))}"
    :title => issue.title
  }
}

// Returns the message of a type's `where`, so that the words stay beside the limits.
fn rule_of<T: fields.Fields>() -> Text {
  :checked(_, some(rule)) = fields.shape<T>() else panic("every figure has limits")
  rule.message
}
