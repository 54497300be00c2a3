# Reviews

## 2027-01-09, of commit 807040d

I tried the built page in Chromium, at a desktop's and a phone's width and in its print layout.

- 600 random plans matched a model that I wrote, on every total, badge and column sum. They had
  packages, models, allowances, other sellers, gaps, required embalming, counts of 99 and prices of
  $1,000,000. Plans of 30 homes, and of 150 wishes, each drew in under a second.
- I pasted about 70 lines, typed odd prices, counts and names, and tried double clicks, Undo, two
  tabs, full storage, a file cut short, and erasing a plan and getting it back from a file.

I found no fault in the sums. The bugs are in how prices get into a plan.

### Bugs, worst first

**1. A pasted "starting at" or "from" price is saved as firm, and its home is called the cheapest.**

- *Input.* Ash and Elm each have a basic fee of $2,000. Elm's casket is $1,200. At Ash, paste
  `Caskets—starting at $995`, with no spaces around the dash, and save. Wish a casket.
- *Right answer.* Ash is "Incomplete", "at least $2,995", and is asked for the firm price. README.md
  says that a line with words such as "from" gives a starting price, and SPEC.md that an incomplete
  estimate is never called the cheapest. `Caskets — starting at $995` does give that answer.
- *What it did.* "Ash is the cheapest, at $2,995", with no gap and no question about the casket. The
  check of the guesses showed "$995", with no warning.
- These are read as firm too: `Caskets from only $995`, `Caskets from just $995`,
  `Caskets from US$995`, `Caskets—from $995`, `Caskets–from $995`, `Viewing—hourly $150` (as $150 a
  day), `Transfer—per mile $3`, and `Caskets from $995` with a narrow space (U+202F) after "from".

**2. A pasted daily rate is saved as the whole firm price of an item that isn't counted in days.**

- *Input.* Both homes have a basic fee of $2,000 and a viewing at $400 a day. Elm's rental casket is
  $500. At Ash, paste `Rental casket $300 per day`, and save. Wish two days of viewing and a rental
  casket.
- *Right answer.* Ash is "Incomplete", "at least $3,100", and is asked for the firm price. README.md
  says that an amount is a starting price if anything but its unit or a separate remark follows it,
  and a rental casket has no unit. With two days' rental Ash is $3,400, above Elm's $3,300.
- *What it did.* "Ash is the cheapest, at $3,100", with no question about it. "Per day" is lost.
  `Obituary $250 per day` and `Livestream $100 per day` are read as firm too.

**3. Saving a package silently undoes a price that another tab has corrected.**

- *Input.* Ash has a fee of $2,000, transport at $900, and a package "Simple" with both, at $1,500.
  Elm has them at $1,500 and $200. Wish transport. In one tab, press "Change" on Simple and leave the
  dialog open. In a second, change its price to $1,900 and save, which makes Elm the cheapest. Back in
  the first, tick Hearse and save.
- *Right answer.* The package stays at $1,900, since only its contents were edited, or the page says
  that it has changed meanwhile. A saved price shouldn't be lost without a word.
- *What it did.* The dialog still had 1,500 and saved it: "Ash is the cheapest, at $1,500". Neither
  tab warned. A firm answer to the question about a starting price is lost in the same way.

### For the owner to decide

README.md names each of these, or one like it. I tried them, and each could mislead a family.

1. **A pasted price for a week or a batch is multiplied as the price of one.** With seven days wished,
   `Refrigeration $525 per week` counts as "from $3,675". Its home is "at least $5,675" and "can't
   come in any lower" than a "Cheapest" $2,700, though it would charge $2,525.
   `Refrigeration (72 hours) $225` is a firm $675 for three days. `Refrigeration, weekly $525`,
   `Death certificates, set of 10 $220` and `… a dozen copies $240` are offered as the price of one
   too. Should such lines start as "Leave this out"?
2. **A casket that a package includes can cost extra, whichever model is picked.** The list says "from
   $995", and a $2,500 package simply includes a casket. Add the only model, at $1,400, and pick it:
   the total becomes $2,905. SPEC.md says that nothing inside a package is charged again. Should the
   package allow the cheapest model that can be picked?
3. **Once an item has a model, its firm list price can't be chosen.** Ash has an urn at $150, and a
   model at $900. Its estimate stays incomplete until the $900 one is picked. Elm's $400 urn then
   makes Elm "Cheapest", and Ash "$500 more". Should the list's price be one of the choices?
4. **Two packages are never combined, and the page doesn't say so.** Ash has the fee and transport for
   $2,100, and a hearse and a limousine for $600, so $2,700 in all. With one package and the rest at
   $500 each, it's shown at $3,100, and Elm is "Cheapest" at $2,900.
5. **A dearer package is used when an item is "Not offered",** with no question about buying the item
   by itself. A home with a $1,000 fee and transport marked "n/a" is a complete $9,000, by its package.
   This is an exception to SPEC.md. So is a package with a starting price, but there the page did give
   the most that need be paid, and dropped the package once its firm price was dearer.
6. **The Wishes screen suggests refrigeration for a viewing at a home that requires embalming.** Taking
   the suggestion charges both there. (README.md doesn't name this one.)
7. **An old Undo takes back a newer pick of the same model.** Pick Tin, Gold and Tin again, and press
   the first notice's Undo: the pick is cleared. The notice lasts only ten seconds.
