# Reviews

## 2027-01-08, of 124efd5

One small bug was found. No sum, page count or free count was wrong.

**What was tried,** on the built page in Chromium:

- 120 random issues, with kinds of one's own, fees and prices, against a costing written afresh from
  README.md. The totals, page counts, free counts, "Next adds", Price steps, the sum of the shares
  and filling all agreed. Every piece and answer was drawn, and none overlapped.
- Odd numbers in fees, rates and counts, and some of them in seven browser languages. Odd names, in
  the refusals, the bill and the CSV.
- Printing to A4 and Letter with 18 lots, wide names, fees, the dark theme and an open dialog. It was
  always one sheet.
- Double clicks, 200 undos, starting over and undoing it, two tabs, full storage, a save cut short, a
  killed browser, and the last build without fees. At 1,256 pieces, no step took over 3 seconds.

### Bug: renaming a kind silently undoes another tab's change to it

1. From the sample, create Sudoku, a puzzle of 1/2 page with 9 answers to a page, and set its count
   to 12. That's 32 pages and $3,176.93.
2. Press its Edit, and leave the form open.
3. In a second tab, change Sudoku's size to 1 page and save. Both tabs show 36 pages and $3,545.92.
4. Some seconds later, in the first tab's form, change only the name, to "Number place", and save.

**The right answer** is that it stays 1 page, at $3,545.92, or that the form is refused and says why.
README.md says that work isn't lost to another tab, unless two save within a few milliseconds.

**What it did:** the size went back to the form's old 1/2 page, and both tabs fell to 32 pages and
$3,176.93, with no warning. A fee can be lost in the same way. Start with Sudoku as editorial, and in
step 3 make it a puzzle with a fee of 15 ($3,356.93). The rename makes it editorial again, and the
$180.00 of fees goes. Undo in the first tab brings either back, if it's noticed before a reload.

### For the owner to decide

Each of these was seen, and could be what's wanted.

1. **Should Ctrl+Z undo the change while the cursor is still in its field?** Enter 0 as the sample's
   Giant maze count, and press Ctrl+Z. The field says 2, but the issue still has none. Leaving the
   field adds two new ones, so the first is on page 15 and not 5. Likewise a fee's field goes back to
   0.00 while the bill still charges it. The Undo button does restore the issue.
2. **Should a puzzle with a fee say how many would fit?** With a fee on all six, the sample has three
   spare pages, but gives no count for any puzzle, and can't be filled.
3. **Is it acceptable that going back to an older build loses the fees?** The last build without fees
   showed the ticket's $3,515.44 issue as $2,938.94, with no warning. After one edit there, the fees
   were gone in this build too. An old tab that's merely left open also shows $2,938.94, but its save
   was refused, and the fees stayed.
4. **Should deleting a kind ask first?** After a reload there's no Undo, so its pieces and its fee are
   gone for good.
5. **Should names that look the same be refused?** "Giant  maze", with two spaces or a no-break space,
   is accepted, and the bill then lists both "2 × Giant maze" and "4 × Giant maze". A name that's just
   a zero-width space is accepted too, and shows as nothing.
6. **Does one missed click matter?** Type the first fee, and click "Fill the spare room" without
   pressing Enter. The fee is saved, but nothing is filled until a second click.

Two tabs that saved at the same instant lost one change, as README.md warns. At 5 ms apart they lost
none, so that's unlikely to hurt anyone.

## 2027-01-08, a second review, of 540936a

Three small bugs were found. None gives a wrong total, page count or free count. The code hasn't
changed since the review above, so its bug and its questions still stand.

**What was tried,** on the built page in Chromium, where that review didn't look:

- 510 random steps by mouse and keyboard, with refused entries and kinds changed and deleted. After
  each, the page matched a fresh one opened on what was saved, and Undo and Redo restored it exactly.
- Issues saved by four earlier builds, back to the first, with every number changed. Each opened with
  the same layout, bill and shares, and kept them once it was saved again.
- The Back button, a frozen tab, blocked storage, and killing the browser four times in a row and
  reopening it with two tabs. Nothing that had been saved was lost.
- The press sheets for 32 + 16 + 8 + 4, following the 32's folds by hand. 90 crosswords
  against their clues and numbers. Sorting and paging in Pieces, and dropping its last page's one row.
- Taps on a phone, facing pages at 12 widths from 320 to 2,600, and fast clicks on + at 160 pages.
- A bill of about $700 trillion, whose lines and shares both added up to the cent. 160 pages of
  crosswords or of mazes, where no step took much over 2 seconds.

### Bug 1: Delete silently does nothing, if another tab has renamed the kind

1. From the sample, create Sudoku, a puzzle of 1/2 page with 9 answers to a page, and set its count
   to 12. That's $3,176.93. Press its Edit, and leave the form open.
2. In a second tab, rename it "Number place".
3. Some seconds later, press Delete in the first tab's form.

**The right answer** is that the kind and its pieces go, leaving $2,938.94, or that the form says why
not. README.md says that deleting a kind removes its pieces, and that a refusal says why. Save, in the
same form, does say "This kind has been renamed or deleted in another tab."

**What it did:** the form closed as if it had worked, with no message. The 12 pieces stayed, at
$3,176.93. If step 2 also creates a new kind named Sudoku, Delete removes that one and its pieces.

### Bug 2: a refusal stays after it's put right, and can hide the next one

1. From the sample, under Order and prices, type `$40` as the Jumbo crossword's fee, and click Pieces.
   It's refused, rightly.
2. Go back to Order and prices, and enter `40`.

**The right answer** is that the refusal goes, as it does if you never leave Order and prices.

**What it did:** the fee was taken, for $3,018.94, but the page went on refusing it, with "Jumbo
crossword fee $ each: Enter a price from 0 to 100,000…", until that was dismissed by hand.

It's worse after a rename. Create Sudoku, enter `$15` as its fee, rename it "Number place", and enter
`15`. The refusal becomes "Sudoku fee $ each: This isn't valid.", and stays. Now enter `x` as the
Giant maze count. The old message is drawn over the new one, and hides the range, though README.md
says that a refused number says what's allowed.

### Bug 3: case isn't ignored in Turkish names

Create a kind named "Sayı", and then one named "SAYI", which is the same word in capitals.

**The right answer** is to refuse the second. README.md says that "case is ignored in any alphabet".

**What it did:** it took both, and the bill lists "4 × Sayı" and "4 × SAYI". So it did with "Kare
bilmece" and "KARE BİLMECE". German and Greek pairs were refused. The owner may prefer to keep this,
and have README.md name the exception.

### For the owner to decide

1. **Should "Use the sample's pieces" ask first?** It replaces every piece at one click, as "Remove
   every piece" empties them, and after a reload there's no Undo. The CSV doesn't list the pieces, so
   there's no other copy to get them back from.
2. **Should a long title be cut without a word?** Put in "The Great British Puzzle Collection, January
   2027", and the bill is headed "The Great British Puzzle Collection, Jan". Neither the page nor
   README.md gives the limit of 40 characters.
