# Reviews

## 2027-01-08, of 124efd5

One small bug was found. No sum, page count or free count was wrong.

**What was tried,** on the built page in Chromium:

- 120 random issues, with kinds of one's own, fees and prices, against a costing written afresh from
  README.md. The totals, page counts, free counts, "Next adds", Price steps, the sum of the shares
  and filling all agreed. Every piece and answer was drawn, and none overlapped.
- Odd numbers in fees, rates and counts, and some of them in seven browser languages. Odd names, in
  the refusals, the bill and the CSV.
- Printing to A4 and Letter with 18 lots, wide names, fees, the dark theme and an open dialog. It was
  always one sheet.
- Double clicks, 200 undos, starting over and undoing it, two tabs, full storage, a save cut short, a
  killed browser, and the last build without fees. At 1,256 pieces, no step took over 3 seconds.

### Bug: renaming a kind silently undoes another tab's change to it

1. From the sample, create Sudoku, a puzzle of 1/2 page with 9 answers to a page, and set its count
   to 12. That's 32 pages and $3,176.93.
2. Press its Edit, and leave the form open.
3. In a second tab, change Sudoku's size to 1 page and save. Both tabs show 36 pages and $3,545.92.
4. Some seconds later, in the first tab's form, change only the name, to "Number place", and save.

**The right answer** is that it stays 1 page, at $3,545.92, or that the form is refused and says why.
README.md says that work isn't lost to another tab, unless two save within a few milliseconds.

**What it did:** the size went back to the form's old 1/2 page, and both tabs fell to 32 pages and
$3,176.93, with no warning. A fee can be lost in the same way. Start with Sudoku as editorial, and in
step 3 make it a puzzle with a fee of 15 ($3,356.93). The rename makes it editorial again, and the
$180.00 of fees goes. Undo in the first tab brings either back, if it's noticed before a reload.

### For the owner to decide

Each of these was seen, and could be what's wanted.

1. **Should Ctrl+Z undo the change while the cursor is still in its field?** Enter 0 as the sample's
   Giant maze count, and press Ctrl+Z. The field says 2, but the issue still has none. Leaving the
   field adds two new ones, so the first is on page 15 and not 5. Likewise a fee's field goes back to
   0.00 while the bill still charges it. The Undo button does restore the issue.
2. **Should a puzzle with a fee say how many would fit?** With a fee on all six, the sample has three
   spare pages, but gives no count for any puzzle, and can't be filled.
3. **Is it acceptable that going back to an older build loses the fees?** The last build without fees
   showed the ticket's $3,515.44 issue as $2,938.94, with no warning. After one edit there, the fees
   were gone in this build too. An old tab that's merely left open also shows $2,938.94, but its save
   was refused, and the fees stayed.
4. **Should deleting a kind ask first?** After a reload there's no Undo, so its pieces and its fee are
   gone for good.
5. **Should names that look the same be refused?** "Giant  maze", with two spaces or a no-break space,
   is accepted, and the bill then lists both "2 × Giant maze" and "4 × Giant maze". A name that's just
   a zero-width space is accepted too, and shows as nothing.
6. **Does one missed click matter?** Type the first fee, and click "Fill the spare room" without
   pressing Enter. The fee is saved, but nothing is filled until a second click.

Two tabs that saved at the same instant lost one change, as README.md warns. At 5 ms apart they lost
none, so that's unlikely to hurt anyone.
