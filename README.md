# Puzzle Magazine Print Bill

A costing sheet for one issue of a puzzle magazine. Pick crosswords, mazes, advertisements and kinds
of your own, and the page lays them out with their answers in the back, chooses the cheapest mix of
folded batches, itemizes the bill, and says how many more puzzles would fit at no extra cost.

It runs in the browser, with no server. It's written in Stet, whose pages are experimental, and has
been tried only in Chromium.

    stet run --watch                    # serves it at http://127.0.0.1:8080
    stet prove --thorough               # proves the claims
    stet test --thorough --scripts      # runs the tests, which need Node 22.15 and Chromium

## Using it

Add and remove pieces in the catalog, or type a count. Each says how many more are free, or what the
next would add. **Fill the spare room** uses up the pages that you're paying for anyway, with puzzles
that have no fee.
**New kind,** under My kinds at the foot of the catalog, defines a kind of your own, and its **Edit**
changes or deletes it.

- **Pages** shows the whole magazine. Open a piece to see it closely, and what dropping it saves.
- **Pieces** lists each one with its pages and its share of the bill.
- **Press sheets** shows each batch before it's folded.
- **Price steps** compares the page counts near yours. 32 pages can cost less than 28.
- **Order and prices** has the print run, the batches on offer and every price. These start as
  made-up figures. The setters' fees are at its foot.

The issue is saved in the browser, where it outlasts a crash. An entry is saved when you press Enter
or leave its field. If you close or reload the page before that, or after a save has failed, the
browser asks first, though a phone's may not. The last 200 changes can be undone, with Ctrl+Z too,
until the page is reloaded or another tab changes the issue. Tabs share the issue, but if two save
within a few milliseconds, one change may be lost.

In a field of the catalog or of Order and prices, Ctrl+Z is Undo and Ctrl+Shift+Z is Redo, if you've
typed nothing since its last entry was taken. While an entry is unfinished, or its refusal is showing,
they affect only your typing, and go no further back than where that began. Once an entry is undone or
redone, its field shows the figure that the bill uses.

The Issue menu prints the bill or downloads it as CSV. The crosswords and mazes that are drawn can
be solved, but only stand in for your own. Your kinds are labeled blocks: violet squares for a
puzzle, yellow rays for an advertisement, gray lines for editorial, and a dashed edge for an answer.

## What the owner decided

- **The nine built-in kinds are fixed,** and so is the limit of 160 pages. These are shares of a page:

  | Kind | The piece | Its answer |
  |-|-|-|
  | Mini crossword | 1/4 | 1/8 |
  | Classic crossword | 1/2 | 1/4 |
  | Jumbo crossword | 1 | 1/2 |
  | Pocket maze | 1/4 | 1/16 |
  | Garden maze | 1/2 | 1/8 |
  | Giant maze | 1 | 1/4 |
  | Quarter-page ad | 1/4 | none |
  | Half-page ad | 1/2 | none |
  | Full-page ad | 1 | none |

- **You can create up to 12 kinds of your own.** They follow the nine, oldest first, and start with
  no pieces. Each has a name of 1 to 24 characters, once trimmed, that differs from every other
  kind's, ignoring case. It's a puzzle, an advertisement or editorial, and takes 1/8, 1/4, 1/2 or
  1 page, or a spread. A puzzle's answers go 1, 2, 3, 4, 6, 8, 9, 12 or 16 to a page.
- **A name that's entered is compared as it looks,** as if every run of spaces, of any sort, were one
  space, and characters that show nothing weren't there. If nothing is left, it's refused as blank.
  Letters that merely look alike aren't caught. A kind that was already saved under such a name keeps
  it, but needs a new one to be changed.
- **Turkish is the exception to ignoring case.** Dotless ı isn't paired with I, nor dotted İ with i, so
  "Sayı" and "SAYI" are different names.
- **The title takes up to 40 characters,** and anything longer is cut as it's typed or pasted.
- **Changing a kind changes all its pieces,** and is refused if the issue would need over 160 pages.
  Deleting one removes its pieces. A refusal says why, changes nothing and leaves what was typed.
  Creating, changing and deleting are each saved, and are one step of Undo. "Remove every piece" and
  "Use the sample's pieces" keep your kinds.
- **A kind's form never undoes another tab's change, or touches any kind but its own.** Save and
  Delete are refused if another tab has created, changed or deleted any kind of your own since the
  form was opened, even if that was then undone. Cancel, and open it again. Changes to counts, ticks,
  fees and prices don't block them, and are kept.
- **An answer page is ruled in one grid.** Answers at 1, 2, 4, 8 and 16 to a page share pages, then
  come those at 3, 6 and 12, and then those at 9. Each grid is rounded up to whole pages.
- **A spread takes an even page and the next.** If every piece is a spread, page 3 stays empty and
  counts among the pieces' pages. Otherwise a spread never costs an empty page, and pieces move out
  of order to avoid one.
- **Every kind of puzzle has a tick, "Use for filling",** which starts ticked, is saved and can be
  undone. Filling goes round the ticked kinds, larger pieces first and then in the catalog's order,
  adding one of each that fits until none does. If only unticked puzzles fit, the bill says so in
  place of the button. Ticks don't affect what's listed as free. Fees affect both, as is said below.
- **Only advertisements earn income,** and a spread earns for two pages.
- **Every kind of puzzle has a setter's fee** for one puzzle, from 0 to $100,000 in whole cents, which
  starts at 0. It's refused, saved and undone as other prices are. It stays with a kind that's renamed
  or resized, outlasts "Remove every piece" and "Use the sample's pieces", and goes when the kind is
  deleted or stops being a puzzle.
- **"Setters' fees" follows Postage on the bill,** and counts the puzzles whose fee is above 0. It's
  left out if it comes to nothing. The fees are in the total wherever that's shown or used, but never
  change the page count, the batches or the layout of the pieces that you've picked.
- **Each puzzle bears its own fee.** Every piece shares in the rest of the bill by its exact space,
  answer included.
- **An issue that any earlier version saved** opens with the same pieces, layout, figures and total,
  and with every fee at 0.
- **Some rates are finer than a cent.** Basic postage, Each further step and the price of paper take
  three decimals. Spoiled while running and the other prices take two. A rate in dollars, or one
  copy's postage, is shown with two decimals, and a third if that isn't zero.
- **Postage is rounded once.** One copy's isn't rounded. It's multiplied by the posted copies, and
  that goes to the nearest cent, with a half going up. Every charge and the total are whole cents.
- **Paper and Spoiled sheets give their sheets, their weight and the price a kg.** The weight is the
  sum of the grams charged for each batch.
- **A refused number names its field and says what's allowed.** It changes nothing, and is never
  rounded to fit. The refusal goes once its field takes a good entry, whichever views you've visited,
  and when its kind is renamed or deleted.
- **The CSV lists what's free,** after Total, in a row for each kind of puzzle. If none is free, one
  row says so. The file starts with a byte-order mark if anything in it isn't plain ASCII, so that
  Excel reads it.
- **Printing gives just the summary and the bill,** with its free puzzles, on one A4 or Letter sheet.
  If there's no bill, it gives the reason.
- **An unreadable saved issue needs no download.** The page warns and shows the sample.

## What was decided, where the brief is silent

- The two covers and a contents page take three pages, on the same paper as the rest. The answers
  start on a fresh page.
- A press sheet holds 32 pages, so batches are of 32, 16, 8 or 4, and a smaller one repeats across
  its sheet. Each batch takes a plate for each ink on each side.
- The best page count is the one with the lowest total, postage included. A tie goes to more pages.
- Each free count is for that kind alone, and can't be added to the others.
- A puzzle with a fee is never free, since the brief says that what's free leaves the total unchanged.
  So it isn't listed under "At no extra cost", and filling skips it even if it's ticked. "Next adds"
  and what dropping a piece saves both include its fee. If only such puzzles fit, the bill and the
  CSV say that.
- In Price steps, every page count's total has the same fees, even one with too few pages.
- A kind that becomes a puzzle again starts with a fee of 0, unless that's by Undo.
- Income from advertisements is shown beside the total and is never taken off it. Otherwise an
  advertisement that fits for free would change the total.
- For each batch, good and spoiled sheets are each weighed to the nearest gram, and paper, spoiled
  sheets, presswork and folding are each rounded to the nearest cent. So a line can differ from its
  whole quantity times its rate by up to half a cent a batch. Binding is rounded once. A half always
  goes up. Sheets are rounded up, and so is a copy's weight, to a gram.
- Lowering a count drops the newest pieces of that kind. The range that a refused count gives is
  what would fit in 160 pages, beside the other pieces.
- Every refusal of a number stays until it's dismissed or put right, or its figure changes in some
  other way, as by Undo. Entering the figure that the field already has puts it right.
- A blank number is refused too. So is one that could be two numbers, as 1,385 could in a field that
  takes three decimals, and the refusal says how to write each.
- An issue that was saved in whole cents is upgraded as it's read. Once it's saved again, a build
  that only takes whole cents can't read it.
- A build that has only the nine kinds can't read an issue with pieces of your own. If there are
  none it can, but drops your kinds and ticks when it saves. A build without fees ignores them, and
  drops them when it saves.
- An open form can tell that the kinds have changed by a count that's saved with the issue. An older
  build drops that count, so any save by one may get the form refused. If the issue has no count yet,
  the form only notices such a build's changes by the kinds themselves.
- A name's characters are counted as you see them, so an accented letter or an emoji is one. Case is
  ignored in any alphabet, apart from the Turkish i, but accents aren't.
- A name is kept as it was typed, once trimmed, and its length counts any extra spaces and unseen
  characters. Those are the controls and what Unicode calls ignorable, such as a soft hyphen.
  Braille's blank counts as a space.
- Deleting a kind doesn't ask first, since it can be undone. Its form says how many pieces go too.
- A tick stays with its kind when that's changed, and outlasts "Remove every piece" and "Use the
  sample's pieces". For filling, "larger" is the piece alone, without its answer.
- A spread that would start on an odd page starts on the next, and later pieces take the odd one. If
  no later piece needs a page, the page before the spread moves to the end of the pieces instead.
- Answers at 3, 6 and 12 to a page go in three bands across it.
- The summary's "Puzzles and ads" reads "Puzzles, ads and editorial" if there's any editorial.
- The reason for not filling isn't printed, since the button isn't. If there's a line for fees, or a
  kind of your own among the free lots, the printed bill is set closer.

## The rules, and how they're checked

These are proved, for every calculation that finishes. The *quote* is the cost of printing, binding
and posting the issue, which is the total without the setters' fees. The files are in site/src.

| Rule | Claims in |
|-|-|
| Every puzzle has its exact share of a page counted for its solution, in one grid. The pieces and each grid get whole pages of their own, enough to hold them and not one more, apart from page 3 if every piece is a spread. | kinds.stet, lineup.stet |
| The layout gives every piece its full space in the body, and every spread an even page and the next. Every solution has its full space on a page of its own grid, and the grids come in order, just before the back cover. Nothing overlaps or runs off its pages. The covers and the contents keep theirs, and just the pages that nothing needs are spare. | flatplan.stet, body.stet, answers.stet, packing.stet |
| There are at most 12 kinds of your own. Each has a name of 1 to 24 characters that no other kind has. Every piece is of a kind that's in the catalog now. | catalog.stet, lineup.stet |
| A new kind goes last, ticked and with no pieces. Changing a kind changes all its pieces and no others, and deleting it removes just it and its pieces. | catalog.stet, lineup.stet |
| Creating or changing a kind is refused just if its name isn't allowed, it would be a thirteenth, the change would need over 160 pages, or its form is out of date. Then nothing changes. A name that looks blank, or like another kind's, isn't allowed. | catalog.stet, lineup.stet, issue.stet |
| A form only changes or deletes its own kind, and only if your kinds and the count of their changes are as it found them. Delete is refused for nothing else. A save that changes the kinds puts the form out of date, even if the next one puts them back, and no other save does. That every save is counted is only tested. | issue.stet |
| Only a puzzle that's in the catalog has a fee, and a new kind's is 0. Setting one changes no other, and leaves the pieces and the pages that they need alone. A fee follows its kind through a change for as long as that's a puzzle, goes when it's deleted, and outlasts starting over. | catalog.stet, lineup.stet |
| The page count is made of whole batches that the printer offers, and is never less than is needed. | mix.stet, tariff.stet |
| Every batch on offer is priced. If any combination of them holds the content within the printer's limit, there's a quote, and that combination is no cheaper, binding and postage included. | batch.stet, mix.stet, tariff.stet |
| Adding what's called free leaves the quote and the total unchanged, fees included. One more than the free count would outgrow the pages. | room.stet, lineup.stet |
| "At no extra cost" lists just the puzzles that are free, in the catalog's order, each with its free count. None has a fee. | room.stet |
| A count can always be kept or lowered. The highest that's allowed beyond that is the most that fits in 160 pages. | room.stet |
| Filling the spare room leaves the quote and the total unchanged, keeps all your pieces, adds only ticked puzzles that have no fee, and leaves room for no other such puzzle. | room.stet |
| A piece that isn't free raises the total by just the amount given. Dropping one lowers it by just the amount given, and never raises it. Both amounts count its fee. | room.stet |
| Adding or dropping a piece keeps all the others, in their order. Setting a count gives just that many, drops the newest first, and leaves the other kinds alone. | lineup.stet |
| There are enough good sheets for every copy, and no more. Each batch's paper is weighed to the nearest gram. Each charge is its own quantity at its own rate, rounded as above, and none is negative. | batch.stet, quote.stet, job.stet |
| Postage is for the posted copies, by the weight of all the printed pages and the wrapper, in the fewest steps that cover it, and is rounded once. A heavier copy is never cheaper to post. | job.stet, quote.stet, tariff.stet |
| The total is the quote plus every puzzle's fee, and with every fee at 0 it's the quote alone. The bill has each charge once, with its own amount, but the fees only if they come to something. The lines add up to the total. | bill.stet |
| If there are any pieces, their shares add up to the total, and each is its own fee plus, to within a cent, its exact proportion of the rest. | bill.stet |
| The income is the advertisements' space at the price for a page, to the nearest cent. | issue.stet |
| If there's a bill, Price steps has the chosen page count, and skips none that can be printed between its first row and its last. Each verdict, such as "Best price", is true. | steps.stet |
| A saved issue never opens with too few ids left for new pieces. If its pieces are renumbered for that, nothing else changes. That it opens as it was saved is only tested. | issue.stet |

The proofs stop short of these, which are only tested:

- **The fixed figures and lookups that the claims share with the code.** Those are the sizes of
  pieces, pages and batches, which answers share a grid, the number of inks, the three fixed pages,
  the limit of 160, and which of the printer's prices go with which batch. model.tests is a plain
  costing with its own copy of each, which tries every mix. The bill is compared with it on
  generated prices, kinds and fees, and with figures worked out by hand.
- **How a name is trimmed, counted and compared,** and the limits of 24 characters and 12 kinds. Names
  are generated from a table of spaces and unseen characters, and judged by what a reader would see.
- **The order that filling goes in,** and what happens to ticks when a kind is changed or deleted.
- **That fees leave the layout alone.** The quote is chosen without them. The layout is compared with
  and without generated fees.
- **The count in the fees' line,** and whether a puzzle with a fee would fit, which only chooses the
  bill's wording.
- **Which pieces move** to keep a spread on facing pages.
- **What the page shows and does.** No claim covers desk.stet, which passes the issue to the proved
  functions, or the views. The views draw the proved answers, and themselves work out the average per
  copy, what's left for sales to cover, and the totals and changes in Price steps.
  - The page count, the bill and the free counts are read back and compared with the plain costing,
    after generated edits, which include setting fees and changing and deleting kinds.
  - Examples cover the rest: the views' own figures, the drawn layout, the pieces' names and shares,
    the bill's wording with its rates and weights, a kind's refusals, the CSV, the printout, undo and
    a phone's width.
  - Save and Delete are tried in a form that's left open while another tab takes random steps, which
    the first may or may not hear of.
  - Ctrl+Z and Ctrl+Shift+Z are compared with a plain history, amid random typing in Chromium.
  - The owner's cases are in own_kinds.tests, fees.tests, open_form.tests and desk.tests, and in
    views/, in masthead.tests, typing.tests and refusals.tests.
- **That what's typed becomes the rate, or is refused.** Stet reads the entries, and the page
  gives each field's limits. Every number field is tried with each kind of bad entry, and which
  refusals show is checked after random entries, visits, renames and deletions.
- **That an issue opens as it was saved,** with its pieces, kinds, ticks, fees and prices, even if an
  earlier version saved it, or its names now look blank or taken.
- **That work isn't lost** to a reload, another tab, an unfinished entry or full storage.
  test/killed-browser.mjs kills a real browser.
- **That the calculations finish,** and don't overflow at the largest entries. Pricing a single
  batch is proved never to overflow.
- **The press sheets.** Each page is on them once, backs onto its own leaf, and meets the right page
  at the spine.
- **Where the list under Price steps starts,** which is about five counts below the chosen one.
- **That the generated mazes and crosswords match their solutions.**

These are checked as the page runs:

- An entry that's out of range is refused. So is a saved issue with such a figure, with two
  pieces that have the same id, with a kind that breaks a rule, with a piece of an unknown kind, or
  with a fee for anything but a puzzle in its catalog.
- A piece is only added, or a tick or a fee set, for a kind that's in the catalog.
- The layout is never asked for fewer pages than the content needs.

## Stet's parts

The page uses the starter's look, extra/data_table for both tables, extra/undo, icons, and the
widgets tabs, dialog, menus, tooltips and shortcuts. It leaves these:

- **extra/data_table, for the bill.** That's up to eight labels and amounts in a fixed order, with nothing
  to sort or filter, so it's a description list.
- **widgets/combobox, for a kind's type, size and answers.** Each has a few fixed choices, so it's a
  plain select, which opens a phone's own picker.
- **widgets/toasts and `Notices`, for refusals.** A plain toast can't be taken back when its entry is
  put right, and a notice doesn't say which field it's for.
- **extra/sortable.** The order of the pieces can't change the price, and small ones move up to fill
  gaps, so a piece often wouldn't stay where it was dropped.
- **extra/zoomable and extra/panes.** A piece opens in a dialog that has its clues, and the page
  scrolls as one sheet, which lets it stack on a phone and print.
