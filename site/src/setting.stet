// The numbers under Order and prices that every issue has, with their names and their places in it.
import ./issue { Issue }
import ./job { FinePrice, Fold, Grammage, Grams, Percent, Price, Quantity, StepGrams }

pub type Setting =
  | posted_copies
  | shop_copies
  | grammage
  | ad_page_price
  | setup_sheets(Fold)
  | folding(Fold)
  | plate
  | paper_per_kg
  | press
  | stapling
  | max_stapled_pages
  | gluing
  | spoilage
  | first_price
  | first_grams
  | wrapper_grams
  | step_price
  | step_grams

// A setting's number, in the type that says what may be entered for it.
pub type Number =
  | quantity(Quantity)
  | grammage(Grammage)
  | grams(Grams)
  | step_grams(StepGrams)
  | price(Price)
  | fine_price(FinePrice)
  | percent(Percent)

pub data Row { name: Text, unit: Text, number: Number }

pub fn Setting.row_in(self, issue: Issue) -> Row {
  (order, printer, post) = (issue.job.order, issue.job.printer, issue.job.post)
  (name, unit, number): (Str, Str, Number) = match self {
    :posted_copies => ("Copies to post", "", :quantity(order.posted_copies))
    :shop_copies => ("Copies for shops", "", :quantity(order.shop_copies))
    :grammage => ("Paper weight", "g/m²", :grammage(order.grammage))
    :ad_page_price => ("Advertisers pay you", "$ a page", :price(issue.ad_page_price))
    :setup_sheets(fold) =>
      ("Spoiled in setup", "sheets", :quantity(printer.offer(fold).setup_sheets))
    :folding(fold) => ("Folding", "$ per 1,000", :price(printer.offer(fold).folding))
    :plate => ("Plates", "$ each", :price(printer.plate))
    :paper_per_kg => ("Paper", "$ a kg", :fine_price(printer.paper_per_kg))
    :press => ("Presswork", "$ per 1,000", :price(printer.press))
    :stapling => ("Stapling", "$ per 1,000", :price(printer.stapling))
    :max_stapled_pages => ("Staples hold up to", "pages", :quantity(printer.max_stapled_pages))
    :gluing => ("Gluing, if thicker", "$ per 1,000", :price(printer.gluing))
    :spoilage => ("Spoiled while running", "%", :percent(printer.spoilage))
    :first_price => ("Basic postage", "$", :fine_price(post.first_price))
    :first_grams => ("That covers up to", "g", :grams(post.first_grams))
    :wrapper_grams => ("The wrapper weighs", "g", :grams(post.wrapper_grams))
    :step_price => ("Each further step", "$", :fine_price(post.step_price))
    :step_grams => ("A step covers", "g", :step_grams(post.step_grams))
  }

  Row { name, unit, number }
}

pub fn Setting.set_in(self, edit issue: Issue, number: Number) {
  // It writes where the setting's row reads, and nowhere that another's does.
  claim @row_in(issue).number == number
  claim every other: Setting {
    other == self or other.row_in(issue) == other.row_in(old issue)
  }

  edit job = issue.job
  match (self, number) {
    (:posted_copies, :quantity(it)) => job.order.posted_copies = it
    (:shop_copies, :quantity(it)) => job.order.shop_copies = it
    (:grammage, :grammage(it)) => job.order.grammage = it
    (:ad_page_price, :price(it)) => issue.ad_page_price = it
    (:setup_sheets(fold), :quantity(it)) => job.printer.offer(fold).setup_sheets = it
    (:folding(fold), :price(it)) => job.printer.offer(fold).folding = it
    (:plate, :price(it)) => job.printer.plate = it
    (:paper_per_kg, :fine_price(it)) => job.printer.paper_per_kg = it
    (:press, :price(it)) => job.printer.press = it
    (:stapling, :price(it)) => job.printer.stapling = it
    (:max_stapled_pages, :quantity(it)) => job.printer.max_stapled_pages = it
    (:gluing, :price(it)) => job.printer.gluing = it
    (:spoilage, :percent(it)) => job.printer.spoilage = it
    (:first_price, :fine_price(it)) => job.post.first_price = it
    (:first_grams, :grams(it)) => job.post.first_grams = it
    (:wrapper_grams, :grams(it)) => job.post.wrapper_grams = it
    (:step_price, :fine_price(it)) => job.post.step_price = it
    (:step_grams, :step_grams(it)) => job.post.step_grams = it
    else => panic("a setting takes the type of number that its row has")
  }
}

pub table Number.text(self) -> Text {
  :quantity(it)   => "{it}"
  :grammage(it)   => "{it}"
  :grams(it)      => "{it}"
  :step_grams(it) => "{it}"
  :price(it)      => "{it}"
  :fine_price(it) => "{it}"
  :percent(it)    => "{it}"
}
