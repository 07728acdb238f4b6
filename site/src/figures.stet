// The figures that are typed under Order and prices, and what each allows.
import fields
import ./job { FinePrice, Grammage, Grams, Percent, Price, Quantity, StepGrams }

pub table Figure    | label: Str              | unit: Str     | allowed: Text {
  posted_copies     | "Copies to post"        | ""            | rule_of<Quantity>()
  shop_copies       | "Copies for shops"      | ""            | rule_of<Quantity>()
  grammage          | "Paper weight"          | "g/m²"        | rule_of<Grammage>()
  ad_page_price     | "Advertisers pay you"   | "$ a page"    | rule_of<Price>()
  setup_sheets      | "Spoiled in setup"      | "sheets"      | rule_of<Quantity>()
  folding           | "Folding"               | "$ per 1,000" | rule_of<Price>()
  plate             | "Plates"                | "$ each"      | rule_of<Price>()
  paper_per_kg      | "Paper"                 | "$ a kg"      | rule_of<FinePrice>()
  press             | "Presswork"             | "$ per 1,000" | rule_of<Price>()
  stapling          | "Stapling"              | "$ per 1,000" | rule_of<Price>()
  max_stapled_pages | "Staples hold up to"    | "pages"       | rule_of<Quantity>()
  gluing            | "Gluing, if thicker"    | "$ per 1,000" | rule_of<Price>()
  spoilage          | "Spoiled while running" | "%"           | rule_of<Percent>()
  first_price       | "Basic postage"         | "$"           | rule_of<FinePrice>()
  first_grams       | "That covers up to"     | "g"           | rule_of<Grams>()
  wrapper_grams     | "The wrapper weighs"    | "g"           | rule_of<Grams>()
  step_price        | "Each further step"     | "$"           | rule_of<FinePrice>()
  step_grams        | "A step covers"         | "g"           | rule_of<StepGrams>()
  fee               | "fee"                   | "$ each"      | rule_of<Price>()  // This follows a kind's name.
}

pub fn Figure.caption(self) -> Text { "{@label} {@unit}".trim() }

// Returns the message of a type's `where`, so that the words stay beside the limits.
fn rule_of<T: fields.Fields>() -> Text {
  :checked(_, some(rule)) = fields.shape<T>() else panic("every figure has limits")
  rule.message
}
