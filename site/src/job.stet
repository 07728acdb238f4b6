// All that a price depends on, apart from the number of pages: what the publisher orders, and what
// the printer and the post office charge. The defaults are made up, but are of a likely size.
import json { Json }
import ./old_saves { PostV1, PrinterV1 }

pub type Usd = Decimal(2)

// Paper and postage are quoted in tenths of a cent, though every charge is in whole cents.
pub type FineUsd = Decimal(3)

pub type Hundredths = Decimal(2)

// The upper limits are far beyond any real magazine's, and keep the sums from overflowing.
pub type Price = Usd
  where 0 <= it <= 100_000, "Enter a price from 0 to 100,000, with at most 2 decimals."

pub type FinePrice = FineUsd
  where 0 <= it <= 100_000, "Enter a price from 0 to 100,000, with at most 3 decimals."

pub type Percent = Hundredths
  where 0 <= it <= 100, "Enter a number from 0 to 100, with at most 2 decimals."

pub type Quantity = Int where 0 <= it <= 1_000_000, "Enter a whole number from 0 to 1,000,000."
pub type Grams = Int where 0 <= it <= 5000, "Enter a whole number from 0 to 5,000."
pub type StepGrams = Int where 1 <= it <= 5000, "Enter a whole number from 1 to 5,000."
pub type Grammage = Int where 20 <= it <= 400, "Enter a whole number from 20 to 400."

// A press sheet holds 32 pages. A smaller batch is printed on it `per_sheet` times, and cut apart.
pub table Fold | pages: Int | per_sheet: Int {
  of_32        | 32         | 1
  of_16        | 16         | 2
  of_8         | 8          | 4
  of_4         | 4          | 8
}

// A page's size, in millimeters.
pub table Trim | label: Str | width: Int | height: Int {
  digest       | "Digest"   | 148        | 210
  regular      | "Regular"  | 200        | 270
  large        | "Large"    | 210        | 297
}

pub table Inks | label: Str            | count: Int {
  black        | "Black only"          | 1
  spot         | "Black and one color" | 2
  full         | "Full color"          | 4
}

pub data Order {
  posted_copies: Quantity = 3000,
  shop_copies: Quantity = 2000,
  trim: Trim = :regular,
  grammage: Grammage = 70,
  inks: Inks = :spot,
}

// `setup_sheets` are spoiled in getting the press ready, and `folding` is the price of 1,000.
pub data Offer { is_offered: Bool = true, setup_sheets: Quantity, folding: Price }

// `press` is the price of 1,000 sheets, and `stapling` and `gluing` that of 1,000 copies.
pub data Printer {
  of_32: Offer = Offer { setup_sheets: 400, folding: 30 },
  of_16: Offer = Offer { setup_sheets: 300, folding: 20 },
  of_8: Offer = Offer { setup_sheets: 200, folding: 14 },
  of_4: Offer = Offer { setup_sheets: 150, folding: 10 },
  plate: Price = 55,
  paper_per_kg: FinePrice = 1.40,
  spoilage: Percent = 3,
  press: Price = 40,
  stapling: Price = 45,
  gluing: Price = 140,
  max_stapled_pages: Quantity = 64,
}

// A copy pays `first_price` up to `first_grams`, and `step_price` for each step begun beyond that.
pub data Post {
  first_grams: Grams = 60,
  first_price: FinePrice = 0.52,
  step_grams: StepGrams = 20,
  step_price: FinePrice = 0.11,
  wrapper_grams: Grams = 8,
}

pub data Job { order: Order = Order {}, printer: Printer = Printer {}, post: Post = Post {} }
pub Job is Json

pub fn Order.copies(self) -> Int { @posted_copies + @shop_copies }

// A leaf has a page on each side, and a square millimeter of 1 g/m² paper weighs a microgram.
pub fn Order.micrograms(self, pages: Int) -> Int {
  pages / 2 * @trim.width * @trim.height * @grammage
}

pub fn Printer.offer(self, fold: Fold) -> edit Offer {
  match fold {
    :of_32 => @of_32
    :of_16 => @of_16
    :of_8 => @of_8
    :of_4 => @of_4
  }
}

spec fn Post.covers(self, steps: Int, grams: Int) -> Bool {
  grams <= @first_grams + steps * @step_grams
}

// Returns the price of posting one copy of this weight, which isn't rounded.
pub fn Post.stamp(self, grams: Int) -> FineUsd {
  // It pays for the fewest steps that cover the weight.
  claim every steps: Size {
    if @covers(steps, grams) and (steps == 0 or not @covers(steps - 1, grams)) {
      result.units == @first_price.units + @step_price.units * steps
    }
  }

  @first_price + @step_price * max(grams - @first_grams, 0).ceil_div(@step_grams)
}

pub proof fn heavier_is_never_cheaper(post: Post, lighter: u32, heavier: u32) {
  claim if lighter <= heavier {
    post.first_price <= post.stamp(lighter) <= post.stamp(heavier)
  }
}

// The whole number that's nearest to `amount / per`, where a half goes up.
pub spec fn nearest(amount: Int, per: Int) -> Int {
  require per > 0
  claim if amount >= 0 { -per < 2 * (result * per - amount) <= per }

  (2 * amount + per) / (2 * per)
}

// Rounds to the nearest cent.
pub fn per_thousand(price: Price, count: Int) -> Usd {
  claim if count >= 0 { result.units == nearest(price.units * count, 1000) }

  Usd.units((price.units * count + 500) / 1000)
}

pub Printer is Json {
  version = 2
  fn upgrade(take saved: PrinterV1) -> Printer { saved.upgraded() }
}

pub Post is Json {
  version = 2
  fn upgrade(take saved: PostV1) -> Post { saved.upgraded() }
}
