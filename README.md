# Puzzle Magazine Print Bill

This page tells the publisher of a puzzle magazine what the next issue will cost. You pick
crosswords, mazes, advertisements and kinds of your own. It lays them out with their answers in the
back, chooses the cheapest mix of the printer's folded batches, and itemizes the bill. Since pages
come in batches, some are often spare, so it also says how many more puzzles would fit for free.

## Running it

The page runs in the browser, with no server. It's written in Stet, whose pages are experimental, and
it has been tried only in Chromium. You need Stet and Node 22.15 or later, and the tests need Chromium.

    stet run --watch                    # serves it at http://127.0.0.1:8080
    stet prove --thorough               # proves the claims
    stet test --thorough --scripts      # runs the tests, in about 12 minutes

## Pricing an issue

A first visit shows a sample issue of 24 pages, at $2,938.94. Its prices are made up. Start from there:

1. In the **Issue** menu, choose **Remove every piece**.
2. In the catalog, enter 10 for Classic crossword, 6 for Garden maze and 2 for Full-page ad, pressing
   Enter after each. The pieces take 10 pages, their answers 4, and the covers and contents 3. Those
   17 are printed as 20 pages, in batches of 16 + 4, for $2,832.42.
3. Open **Order and prices**, and enter 1000 for Copies to post. The total falls to $1,481.97.
4. At the foot of that view, enter 40 as the Classic crossword fee, which is what its setter is paid
   for each one. The bill gains a line of $400.00, and the total is $1,881.97.
5. Three pages are spare, so the bill lists "3 × Giant maze" among the lots that are free. Press
   **Fill the spare room**. It adds a Jumbo crossword and a Giant maze, and the total stays $1,881.97.

**Pages** shows the whole magazine, and a piece opens to show what dropping it would save. **Pieces**
lists each one with its pages and its share of the bill. **Press sheets** shows each batch before
it's folded. **Price steps** compares the page counts near yours, since 32 pages can cost less than 28.
**New kind**, at the foot of the catalog, defines a kind of your own, and its **Edit** changes or
deletes it. The Issue menu prints the bill or downloads it as CSV.

## What is proved

These hold for every calculation that finishes. The *quote* is the cost of printing, binding and
posting the issue, which is the total without the setters' fees. The files are in site/src.

| What is proved | Claims in |
|-|-|
| Every puzzle has its exact share of a page counted for its answer, in one grid. The pieces and each grid get just enough whole pages, apart from page 3 if every piece is a spread. | kinds.stet, lineup.stet |
| The layout gives every piece its full space, and every spread an even page and the next. Every answer has its full space on a page of its own grid, and the grids come in order before the back cover. Nothing overlaps or runs off its pages. The covers and contents keep their pages, and just the pages that nothing needs are spare. | flatplan.stet, body.stet, answers.stet, packing.stet |
| The page count is made of whole batches that the printer offers, and is never less than is needed. If any mix of them holds the content within the printer's limit, there's a quote, and that mix is no cheaper. | batch.stet, mix.stet, tariff.stet |
| There are just enough good sheets for every copy. Each charge is its own quantity at its own rate, rounded as the rules say, and none is negative. Postage is for the posted copies, in the fewest steps that cover the pages and the wrapper. A heavier copy is never cheaper to post. | batch.stet, quote.stet, job.stet |
| The total is the quote plus every puzzle's fee. The bill has each charge once, but the fees only if they come to something, and its lines add up to the total. | bill.stet |
| If there are any pieces, their shares add up to the total. Each is its own fee plus, to within a cent, its exact proportion of the quote. | shares.stet |
| Adding what's called free leaves the quote and the total unchanged, and one more would outgrow the pages. "At no extra cost" lists just the free puzzles, in the catalog's order, with those counts. | room.stet, lineup.stet |
| Filling leaves the quote and the total unchanged, keeps your pieces, adds only ticked puzzles that have no fee, and leaves room for no other such puzzle. | room.stet |
| A piece that isn't free raises the total by just the amount given. Dropping one lowers it by just the amount given, and never raises it. A count can always be kept or lowered, and can be raised just as far as fits in 160 pages. | room.stet |
| Adding or dropping a piece keeps the others in their order. Setting a count gives just that many, drops the newest first, and leaves the other kinds alone. | lineup.stet |
| You have at most 12 kinds, each with its own name of 1 to 24 characters, and every piece is of a kind in the catalog. A new kind goes last, ticked and with no pieces. Changing or deleting a kind does the same to all its pieces and no others. | catalog.stet, lineup.stet |
| Creating or changing a kind is refused just if its name isn't allowed, it would be a thirteenth, the change would need over 160 pages, or its form is out of date. Then nothing changes. | names.stet, catalog.stet, lineup.stet, issue.stet |
| A form only changes or deletes its own kind, and only if your kinds and the count of their changes are as it found them. Delete is refused for nothing else. A counted save puts the form out of date just if it changes the kinds, even if the next puts them back. | issue.stet |
| Only a puzzle in the catalog has a fee, and a new kind's is 0. Setting one changes no other fee, and no piece. A fee follows its kind for as long as that's a puzzle, goes when it's deleted, and outlasts starting over. | catalog.stet, lineup.stet |
| Setting a number of the order, the printer or the post office changes that number and none of the others. | setting.stet |
| The income is the advertisements' space at the price for a page, to the nearest cent. | issue.stet |
| If there's a bill, Price steps has the chosen page count, and skips none that can be printed between its first row and its last. Each verdict, such as "Best price", is true. | steps.stet |
| A saved issue never opens with too few ids left for new pieces. If its pieces are renumbered for that, nothing else changes. | issue.stet |

## What is only tested

- **The fixed figures that the claims share with the code are only tested.** Those are the sizes of
  pieces, pages and batches, which answers share a grid, the number of inks, the three fixed pages,
  the limits of 160 pages, 12 kinds and 24 characters, and which prices go with which batch. The bill
  is compared with figures worked out by hand, and with model.tests, a plain costing that tries every mix.
- **No claim covers the views, desk.stet, the wording or the CSV.** The page count, the bill and the
  free counts are read back after generated edits, and compared with the plain costing. Examples cover
  the drawn layout, the printout, a phone's width, the average per copy, what's left for sales to
  cover, and the totals and changes in Price steps.
- **How a name is trimmed, counted and compared** is tested on names that are generated from spaces
  and unseen characters, and judged by what a reader would see.
- **That an entry is taken or refused** is tested in every number field, with each sort of bad entry.
  Random steps check which refusals show, and compare Ctrl+Z and Ctrl+Shift+Z with a plain history.
- **That every save is counted for an open form** is tested while another tab takes random steps.
- **That an issue opens as it was saved** is tested on generated issues, and on files from earlier
  builds. Other tests check that work isn't lost to a reload, another tab, an unfinished entry or
  full storage, and test/killed-browser.mjs kills a real browser.
- **That the calculations finish without overflowing** is tested at the largest entries. It's proved
  only that pricing a single batch never overflows.
- **Some smaller things are only tested too.** They are the order of filling, what happens to ticks
  when a kind changes, that fees leave the layout alone, the count in the fees' line, whether a puzzle
  with a fee would fit, which pieces move for a spread, where pages go on the press sheets, where
  Price steps starts, and that the drawn puzzles match their answers.

The page also checks as it runs that a piece, a tick or a fee is for a kind in the catalog, that a
setting is given its own type of number, and that the layout has as many pages as the content needs.

## The rules

### Rules that must always hold

1. Every puzzle has space counted for its answer.
2. The page count is made of whole batches that the printer offers, and is never less than is needed.
3. Anything that's described as fitting for free leaves the total unchanged when it's added.
4. The bill's lines add up to its total, and so do the pieces' shares, if there are any pieces.
5. A refusal says why, and changes nothing.
6. A kind's form never undoes another tab's change, or touches any kind but its own.
7. An issue that any earlier version saved opens with the same pieces, layout, figures and total.

### Pieces and pages

The nine built-in kinds are fixed, and so is the limit of 160 pages. These are shares of a page:

| Kind | The piece | Its answer |
|-|-|-|
| Mini, Classic and Jumbo crossword | 1/4, 1/2 and 1 | 1/8, 1/4 and 1/2 |
| Pocket, Garden and Giant maze | 1/4, 1/2 and 1 | 1/16, 1/8 and 1/4 |
| Quarter-page, Half-page and Full-page ad | 1/4, 1/2 and 1 | none |

- The two covers and a contents page take three pages, on the same paper as the rest.
- The answers start on a fresh page, and each of their pages is ruled in one grid. Answers at 1, 2, 4,
  8 and 16 to a page come first, then those at 3, 6 and 12, which go in three bands across it, and
  then those at 9. Each grid is rounded up to whole pages.
- A spread takes an even page and the next. If it would start on an odd page, later pieces take that
  one, or if none needs it, the page before the spread moves to the end of the pieces. So no page is
  left empty, unless every piece is a spread. Then page 3 is, and counts among the pieces' pages.
- Lowering a count drops the newest pieces of that kind.
- The drawn crosswords and mazes can be solved, but only stand in for yours. Your own kinds are
  labeled blocks, with violet squares for a puzzle, yellow rays for an advertisement, gray lines for
  editorial, and a dashed edge for an answer.
- The summary's "Puzzles and ads" reads "Puzzles, ads and editorial" if there's any editorial.

### Your own kinds

- You can create up to 12. They follow the nine, oldest first, and start with no pieces. Each is a
  puzzle, an advertisement or editorial, and takes 1/8, 1/4, 1/2 or 1 page, or a spread of two. A
  puzzle's answers go 1, 2, 3, 4, 6, 8, 9, 12 or 16 to a page.
- Changing a kind changes all its pieces, and is refused if the issue would need over 160 pages.
  Deleting one removes its pieces. That doesn't ask first, but the form says how many will go.
  Creating, changing and deleting are each one step of Undo. A form that's refused keeps what was typed.
- Save and Delete are refused if another tab has created, changed or deleted any of your kinds since
  the form was opened, even if that was then undone. Cancel, and open it again. Changes to counts,
  ticks, fees and prices don't block them, and are kept.
- "Remove every piece" and "Use the sample's pieces" keep your kinds, and every tick and fee.

### Names

- A kind's name is kept as it was typed, once trimmed, and has 1 to 24 characters. An accented letter
  or an emoji counts as one, and extra spaces and unseen characters count too.
- It has to differ from every other kind's. Accents count, and case is ignored in any alphabet, except
  that Turkish ı isn't paired with I, nor İ with i. So "Sayı" and "SAYI" are different names.
- An entered name is compared as it looks. Any run of spaces, or of Braille's blank, is one space.
  Controls, and what Unicode calls ignorable, such as a soft hyphen, are left out. If nothing is left,
  the name is refused as blank. Letters that merely look alike aren't caught.
- A kind that was already saved under a name that looks blank or taken keeps it, but needs a new one
  to be changed.
- The issue's title takes up to 40 characters, and anything longer is cut as it's typed or pasted.

### Prices and the bill

- A press sheet holds 32 pages, so batches are of 32, 16, 8 or 4, and a smaller one repeats across
  its sheet. Each batch takes a plate for each ink on each side.
- The best page count is the one with the lowest total, postage included. A tie goes to more pages.
- Basic postage, Each further step and the price of paper take three decimals. Spoiled while running
  and the other prices take two. A rate in dollars, or one copy's postage, is shown with two
  decimals, and a third if that isn't zero.
- Every charge is in whole cents, and a half goes up. Sheets are rounded up, and so is a copy's
  weight, to a gram. Binding and postage are each rounded once, for all the copies.
- Each batch's good and spoiled sheets are weighed to the nearest gram, and its paper, spoiled sheets,
  presswork and folding are rounded to the nearest cent. So a line can differ from its quantity times
  its rate by half a cent a batch. Paper and Spoiled sheets give their sheets, the sum of those
  weights, and the price a kg.
- Only advertisements earn income, and a spread earns for two pages. The income is shown beside the
  total and never taken off it, since an advertisement that fits for free would then change the total.

### Setters' fees

- Every kind of puzzle has a fee for one puzzle, from 0 to $100,000 in whole cents, which starts at 0.
  It stays when the kind is renamed or resized, and goes when the kind is deleted or stops being a
  puzzle. If it becomes a puzzle again, its fee starts at 0, unless that's by Undo.
- "Setters' fees" follows Postage on the bill, and counts the puzzles whose fee is above 0. It's left
  out if it comes to nothing.
- The fees are in the total wherever that's shown or used. That includes "Next adds", what dropping a
  piece saves, and every row of Price steps, even one with too few pages. They never change the page
  count, the batches or the layout of the pieces that you've picked.
- Each puzzle bears its own fee. Every piece shares in the rest of the bill by its exact space,
  answer included.

### Free room and filling

- Each kind in the catalog says how many more are free, or what the next would add. Each free count
  is for that kind alone, and can't be added to the others.
- A puzzle with a fee is never free. It isn't listed under "At no extra cost", and filling skips it.
  If only such puzzles fit, the bill and the CSV say so.
- Every kind of puzzle has a tick, "Use for filling", which starts ticked and stays with its kind
  through a change. Ticks don't affect what's listed as free.
- Filling goes round the ticked kinds, adding one of each that fits until none does. It takes larger
  pieces first, not counting their answers, and then follows the catalog's order. If only unticked
  puzzles fit, the bill says so in place of the button.

### Entries and refusals

- An entry is taken when you press Enter or leave its field. A number that's blank, out of range or
  too fine is refused, and is never rounded to fit. So is one that could be two numbers, as 1,385
  could in a field that takes three decimals, and the refusal says how to write each.
- A refusal names its field and says what's allowed. For a count, that's what would fit in 160 pages
  beside the other pieces.
- It stays, whichever views you visit, until it's dismissed or its field takes a good entry, even the
  one that it already has. It also goes when the field's value changes in some other way, as by Undo,
  and when its kind is renamed or deleted.

### Saving and Undo

- Every change, including a tick or a fee, is saved in the browser, where it outlasts a crash. If you
  close or reload the page with an entry unfinished, or after a save has failed, the browser asks
  first, though a phone's may not.
- Tabs share the issue, but if two save within a few milliseconds, one change may be lost.
- The last 200 changes can be undone, until the page is reloaded or another tab changes the issue.
- Ctrl+Z is Undo and Ctrl+Shift+Z is Redo, even in a field of the catalog or of Order and prices,
  which then shows the value that the bill uses. But while an entry is unfinished, or its refusal is
  showing, they affect only your typing, and go no further back than where that began.
- If the saved issue can't be read, the page warns and shows the sample, with no download of the old
  one. That includes an issue with a number out of range, two pieces with the same id, a kind that
  breaks a rule, a piece of an unknown kind, or a fee for anything but a puzzle in its catalog.

### Older builds

- An issue keeps any fees that it was saved with, and one from before there were fees opens with
  every fee at 0. One that was saved in whole cents is upgraded as it's read.
- Once an issue is saved again, a build that only takes whole cents can't read it. A build that has
  only the nine kinds can't read an issue with pieces of your own, and otherwise drops your kinds and
  ticks when it saves. A build without fees ignores them, and drops them when it saves.
- An open form tells that the kinds have changed by a count that's saved with the issue. An older
  build drops that count, so any save by one may get the form refused. If the issue has no count yet,
  the form only notices such a build's changes by the kinds themselves.

### Printing and the CSV

- Printing gives just the summary and the bill, with its free puzzles, on one A4 or Letter sheet. The
  bill is set closer if it has a line for fees, or a kind of your own among the free lots. The reason
  for not filling isn't printed. If there's no bill, printing gives the reason.
- After Total, the CSV has a row for each kind of puzzle that's free, or one row to say that none is.
  It starts with a byte-order mark if anything in it isn't plain ASCII, so that Excel reads it.

## Finding your way in the code

The rules are plain functions in site/src, and the table of proofs says which file has which.
desk.stet holds the issue, and every change goes through it. The views are in site/src/views.
field.stet lists what can be typed in, setting.stet has a row for each number of the order and its
prices, and old_saves.stet upgrades the oldest saves.

A file's tests are beside it, under the same name. Fees, free room, income and printing cross several
views, so each has its own file of tests in views/, where driving.tests has the steps that they share.

The page uses the starter's look, extra/data_table for both tables, extra/undo, icons, and the
widgets tabs, dialog, menus, tooltips and shortcuts. It leaves these parts of Stet:

- The bill doesn't use **extra/data_table**, since it's up to eight amounts with nothing to sort or filter.
- A kind's form doesn't use **widgets/combobox**, since a plain select suits a few fixed choices, and
  opens a phone's own picker.
- Refusals don't use **widgets/toasts** or `Notices`. A plain toast can't be taken back when its entry
  is put right, and a notice doesn't say which field it's for.
- The pieces don't use **extra/sortable**. Their order can't change the price, and small ones move up
  to fill gaps, so a piece often wouldn't stay where it was dropped.
- The page doesn't use **extra/zoomable** or **extra/panes**. A piece opens in a dialog with its clues,
  and the page scrolls as one sheet, which lets it stack on a phone and print.
