# Puzzle Magazine Print Bill

A costing sheet for one issue of a puzzle magazine. Pick crosswords, mazes and advertisements, and
the page lays them out with their answers in the back, chooses the cheapest mix of folded batches,
itemizes the bill, and says how many more puzzles would fit at no extra cost.

It runs in the browser, with no server. It's written in Stet, whose pages are experimental, and has
been tried only in Chromium.

    stet run --watch                    # serves it at http://127.0.0.1:8080
    stet prove --thorough               # proves the claims
    stet test --thorough --scripts      # runs the tests, which need Node 22.15 and Chromium

## Using it

Add and remove pieces in the catalog, or type a count. Each says how many more are free, or what the
next would add. **Fill the spare room** uses up the pages that you're paying for anyway.

- **Pages** shows the whole magazine. Open a piece to see it closely, and what dropping it saves.
- **Pieces** lists each one with its pages and its share of the bill.
- **Press sheets** shows each batch before it's folded.
- **Price steps** compares the page counts near yours. 32 pages can cost less than 28.
- **Order and prices** has the print run, the batches on offer and every price. These start as
  made-up figures.

The issue is saved in the browser. Changes can be undone, with Ctrl+Z too, until the page is
reloaded or another tab changes the issue. The Issue menu prints the bill or downloads it as CSV.
The puzzles that are drawn can be solved, but only stand in for your own.

## What was decided, where the brief is silent

- The two covers and a contents page take three pages, on the same paper as the rest. The answers
  start on a fresh page. The sizes of the pieces and their answers are fixed.
- A press sheet holds 32 pages, so batches are of 32, 16, 8 or 4, and a smaller one repeats across
  its sheet. Each batch takes a plate for each ink on each side. The printer binds up to 160 pages.
- The best page count is the one with the lowest total, postage included. A tie goes to more pages.
- Each free count is for that kind alone, and can't be added to the others.
- Income from advertisements is shown beside the total and is never taken off it. Otherwise an
  advertisement that fits for free would change the total.
- Prices are in dollars and whole cents. Each charge is rounded to the nearest cent for each batch,
  and a copy's weight is rounded up to a gram.

## The rules, and how they're checked

These are proved, for every calculation that finishes. The files are in site/src.

| Rule | Claims in |
|-|-|
| Every puzzle has space counted for its solution, and the pages needed hold all the pieces and solutions. | kinds.stet, lineup.stet |
| The page count is made of whole batches that the printer offers, and is never less than is needed. | mix.stet, tariff.stet |
| Adding what's called free, or filling the spare room, leaves the whole quote unchanged. One more than the free count would outgrow the pages. | room.stet, lineup.stet |
| A piece that isn't free raises the total by just the amount given, and dropping a piece never raises it. | room.stet |
| No combination of the priced batches makes a page count more cheaply than the mix that's quoted for it, and no quote with enough pages has a lower total than the chosen one. | mix.stet, tariff.stet |
| The bill's lines add up to its total, and there are enough good sheets for every copy. | bill.stet, batch.stet |

These are only tested:

- The price formulas, the shares of the bill and the income from advertisements, against figures
  worked out by hand. So is the absence of overflow at the largest entries.
- That every batch on offer gets priced, by comparing the chosen total with a search of all mixes.
- That the drawn layout gives each piece and solution its own place within the counted pages, that
  each page is on the press sheets once, and that filling leaves room for no other puzzle.
- That the generated mazes and crosswords match their solutions.
- What the page shows and does, including saving, undo, two tabs, bad entries and a phone's width.

The printed layout has only been looked at.

## Stet's parts

The page uses the starter's look, extra/data_table for both tables, extra/undo, icons, and the
widgets tabs, dialog, menus, toasts, tooltips and shortcuts. It leaves these:

- **extra/data_table, for the bill.** That's seven labels and amounts in a fixed order, with nothing
  to sort or filter, so it's a description list.
- **extra/sortable.** The order of the pieces can't change the price, and small ones move up to fill
  gaps, so a piece often wouldn't stay where it was dropped.
- **extra/zoomable and extra/panes.** A piece opens in a dialog that has its clues, and the page
  scrolls as one sheet, which lets it stack on a phone and print.
