// No claim covers what a view draws, so these read the page back and compare it with the model.
import test_tabs { BrowserTab, css }
import ../issue { Issue }
import ../job { Fold, Job, Offer, Order, Post, Price, Printer }
import ../lineup { Lineup }
import ../model
import ../kinds { Design, Extent, Kind, Purpose, built_in }
import ../specimens { Fees, Shapes, Sketch, with_fees }
import ./driving { delete, describe, enter, open_empty, store_issue }

with test_tabs

// Drawing puzzles is slow, so the pieces only arrive once the settings are showing in their place.
fn open_undrawn(job: Job, lineup: Lineup) -> BrowserTab {
  tab = open_empty()
  store_issue(tab, Issue { title: "", lineup, job })
  tab
}

fn money(cents: Int) -> Text { "${(cents / 100).with_commas()}.{(cents % 100).zero_pad(2)}" }

// Reads the page count, the bill, and each promise about what more would cost.
fn compare_with_model(
  tab: BrowserTab,
  job: Job,
  catalog: [Kind],
  kinds: [Kind],
  fees: Map<Text, Int>,
) {
  for kind in catalog {
    expect tab.value("{kind.label()} count") == "{kinds.count(it => it == kind)}"
  }

  costings = model.every_costing(job)
  best = model.best(costings, model.pages_needed(kinds)) else {
    expect tab.count(css(".total")) == 0 and tab.count(css(".free")) == 0
    return
  }

  owed = model.fees_for(kinds, fees)
  expect tab.texts(css(".receipt hgroup p")) == ["{best.pages} pages"]
  expect tab.texts(css(".total dd")) == [money(best.cents() + owed)]

  paid = kinds.count(kind => model.fees_for([kind], fees) > 0).with_noun("puzzle", "puzzles")
  fee_lines: List<Text> = if owed > 0 { ["Setters' fees {paid} {money(owed)}"] } else { [] }
  expect tab.texts(css(".charges div"))[7..] == fee_lines

  // Mixes that tie can divide the same total differently.
  tied = costings.filter(it => it.pages == best.pages and it.cents() == best.cents())
  expect tied.map(it => it.charges.map(money)).has(tab.texts(css(".charges dd"))[..7])

  var outlooks = List<Text>(), lots = List<Text>()
  for kind in catalog {
    var free = 0
    while model.pages_needed(kinds + List.filled(free + 1, kind)) <= best.pages { free += 1 }
    fee = model.fees_for([kind], fees)
    if free > 0 and fee == 0 {
      outlooks.push("{free} more for free")
      if model.is_puzzle(kind) { lots.push("{free} × {kind.label()}") }
    } else if model.best(costings, model.pages_needed(kinds + [kind])) is some(next) {
      outlooks.push("Next adds {money(next.cents() - best.cents() + fee)}")
    } else {
      outlooks.push("No more can be printed")
    }
  }

  expect tab.texts(css(".outlook")) == outlooks
  expect tab.texts(css(".room li")) == lots
}

type Few = Int where 0 <= it <= 9
type Picks = List<u8> where it.size <= 12

type Action =
  | add
  | remove
  | set_count(Few)
  | toggle(Fold)
  | redesign(Purpose, Extent)
  | delete
  | set_fee(Price)

// Each pick stands for a kind in the catalog, counting back from the newest.
type Edits = List<(u8, Action)> where it.size <= 6

fn try_edits(take job: Job, lineup: Lineup, edits: [(u8, Action)]) {
  tab = open_undrawn(job, lineup)
  var catalog = lineup.catalog.kinds(), kinds = lineup.pieces.map(piece => piece.kind)
  var fees: Map<Text, Int> =
    Map.of(catalog, kind => (Text(kind.label()), lineup.catalog.fee(kind).units))
  compare_with_model(tab, job, catalog, kinds, fees)

  for (pick, step) in edits {
    place = catalog.size - 1 - pick % catalog.size
    kind = copy catalog[place]
    match step {
      :add => if model.best(model.every_costing(job), model.pages_needed(kinds + [kind])) is none {
        expect tab.is_disabled("Add {kind.label()}")
      } else {
        tab.click("Add {kind.label()}")
        kinds.push(kind)
      }
      :remove => if kinds.find(kind) is some(at) {
        tab.click("Remove {kind.label()}")
        _ = kinds.remove(at)
      } else {
        expect tab.is_disabled("Remove {kind.label()}")
      }
      :set_count(count) => {
        enter(tab, "{kind.label()} count", "{count}")
        kinds = kinds.filter(it => it != kind) + List.filled(count, kind)
      }
      :toggle(fold) => {
        tab.click("{fold.pages}-page batch")
        job.printer.offer(fold).is_offered = not job.printer.offer(fold).is_offered
      }
      :redesign(purpose, size) => if kind is :own(design) {
        tab.click("Edit {design.name}")
        changed = Kind.own(Design { ..design, purpose, size })
        answers = changed.answer().map(it => "{it.count}") else ""
        describe(tab, purpose.category().label, size.label, answers)
        tab.click("Save")
        kinds = kinds.map(it => if it == kind { changed } else { it })
        if not model.is_puzzle(changed) { fees[design.name] = 0 }
        catalog[place] = changed
      }
      :delete => if kind is :own(design) {
        delete(tab, design.name)
        kinds.retain(it => it != kind)
        _ = catalog.remove(place)
      }
      :set_fee(fee) => if model.is_puzzle(kind) {
        enter(tab, "{kind.label()} fee $ each", "{fee}")
        fees[kind.label()] = fee.units
      } else {
        expect not tab.is_visible("{kind.label()} fee $ each")
      }
    }

    compare_with_model(tab, job, catalog, kinds, fees)
  }
}

test "the page agrees with a plain costing after each edit" (
  job: Job,
  shapes: Shapes,
  picks: Picks,
  fees: Fees,
  edits: Edits,
) {
  set_time_limit(120s)
  try_edits(job, with_fees(Sketch { shapes, picks }.lineup(), fees), edits)
}

fn pick_of(kind: Kind) -> u8 {
  u8(built_in.reversed().find(kind) else panic("it's built in"))
}

test "it agrees as the thickest magazine fills up" {
  set_time_limit(120s)
  try_edits(Job {}, Lineup([Kind.full_ad; 155]), [
    (pick_of(:classic_crossword), :add),
    (pick_of(:giant_maze), :add),
    (pick_of(:half_ad), :add),
    (pick_of(:pocket_maze), :add),
    (pick_of(:full_ad), :remove),
  ])
}

// A page runs as JavaScript, whose own numbers aren't exact at this size.
test "the largest bills are right to the cent" {
  off = Offer { is_offered: false, setup_sheets: 0, folding: 0 }
  job = Job {
    order: Order {
      posted_copies: 999_999,
      shop_copies: 1_000_000,
      trim: :large,
      grammage: 399,
      inks: :full,
    },
    printer: Printer {
      of_32: Offer { setup_sheets: 999_999, folding: 99_999.99 },
      of_16: off,
      of_8: off,
      of_4: off,
      plate: 99_999.99,
      paper_per_kg: 99_999.999,
      spoilage: 99.99,
      press: 99_999.99,
      stapling: 99_999.99,
    },
    post: Post { first_grams: 1, step_grams: 1, step_price: 99_999.999, wrapper_grams: 4999 },
  }

  try_edits(job, Lineup([Kind.full_ad; 28]), [
    (pick_of(:half_ad), :add),
    (pick_of(:pocket_maze), :set_fee(99_999.99)),
    (pick_of(:pocket_maze), :set_count(9)),
  ])
}

// Every entry is at its dearest. Each of the 40 batches takes 1,500,000 sheets of 399.168 g, and a
// copy weighs 6,996 g in its wrapper.
test "every view can show the dearest bill that there is" {
  set_time_limit(120s)
  dearest = Offer { setup_sheets: 1_000_000, folding: 100_000 }
  off = Offer { ..dearest, is_offered: false }
  job = Job {
    order: Order {
      posted_copies: 1_000_000,
      shop_copies: 1_000_000,
      trim: :large,
      grammage: 400,
      inks: :full,
    },
    printer: Printer {
      of_32: off,
      of_16: off,
      of_8: off,
      of_4: dearest,
      plate: 100_000,
      paper_per_kg: 100_000,
      spoilage: 100,
      press: 100_000,
      gluing: 100_000,
    },
    post: Post {
      first_grams: 0,
      first_price: 100_000,
      step_grams: 1,
      step_price: 100_000,
      wrapper_grams: 5000,
    },
  }

  tab = open_undrawn(job, Lineup([Kind.jumbo_crossword] + List.filled(155, Kind.full_ad)))
  expect tab.texts(css(".totals dd")) == ["$702,109,240,000,000.00", "$351,054,620.00"]
  tab.click("Pieces")
  expect tab.texts(css("tbody td"))[3] == "$6,729,481,533,546.32"  // It takes 24 of 2,504 cells.
  tab.click("Press sheets")
  expect tab.count(css(".batch header b", text: "$60,226,000,000.00")) == 40
  tab.click("Price steps")
  expect tab.texts(css("tbody tr")).last()
    == "160 40 × 4 6996 g $702,109,240,000,000.00 $0.00 Best price"

  tab.click("Order and prices")
  enter(tab, "Jumbo crossword fee $ each", "100000")
  expect tab.texts(css(".total dd")) == ["$702,109,240,100,000.00"]
  tab.click("Pieces")
  expect tab.texts(css("tbody td"))[3] == "$6,729,481,633,546.32"
}
