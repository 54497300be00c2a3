# Reviews

Of the bugs below, 3 and 6 are still open, and the others are fixed. The owner has had questions 8 and
9 acted on, and question 2 has led to a question for the home. On the rest, the page stays as it is.

## 2027-01-09, of commit 807040d

I tried the built page in Chromium, at a desktop's and a phone's width and in its print layout.

- 600 random plans matched a model that I wrote, on every total, badge and column sum. They had
  packages, models, allowances, other sellers, gaps, required embalming, counts of 99 and prices of
  $1,000,000. Plans of 30 homes, and of 150 wishes, each drew in under a second.
- I pasted about 70 lines, typed odd prices, counts and names, and tried double clicks, Undo, two
  tabs, full storage, a file cut short, and erasing a plan and getting it back from a file.

I found no fault in the sums. The bugs are in how prices get into a plan.

### Bugs, worst first

**1. A pasted "starting at" or "from" price is saved as firm, and its home is called the cheapest.**

- *Input.* Ash and Elm each have a basic fee of $2,000. Elm's casket is $1,200. At Ash, paste
  `Caskets—starting at $995`, with no spaces around the dash, and save. Wish a casket.
- *Right answer.* Ash is "Incomplete", "at least $2,995", and is asked for the firm price. README.md
  says that a line with words such as "from" gives a starting price, and SPEC.md that an incomplete
  estimate is never called the cheapest. `Caskets — starting at $995` does give that answer.
- *What it did.* "Ash is the cheapest, at $2,995", with no gap and no question about the casket. The
  check of the guesses showed "$995", with no warning.
- These are read as firm too: `Caskets from only $995`, `Caskets from just $995`,
  `Caskets from US$995`, `Caskets—from $995`, `Caskets–from $995`, `Viewing—hourly $150` (as $150 a
  day), `Transfer—per mile $3`, and `Caskets from $995` with a narrow space (U+202F) after "from".

**2. A pasted daily rate is saved as the whole firm price of an item that isn't counted in days.**

- *Input.* Both homes have a basic fee of $2,000 and a viewing at $400 a day. Elm's rental casket is
  $500. At Ash, paste `Rental casket $300 per day`, and save. Wish two days of viewing and a rental
  casket.
- *Right answer.* Ash is "Incomplete", "at least $3,100", and is asked for the firm price. README.md
  says that an amount is a starting price if anything but its unit or a separate remark follows it,
  and a rental casket has no unit. With two days' rental Ash is $3,400, above Elm's $3,300.
- *What it did.* "Ash is the cheapest, at $3,100", with no question about it. "Per day" is lost.
  `Obituary $250 per day` and `Livestream $100 per day` are read as firm too.

**3. Saving a package silently undoes a price that another tab has corrected.**

- *Input.* Ash has a fee of $2,000, transport at $900, and a package "Simple" with both, at $1,500.
  Elm has them at $1,500 and $200. Wish transport. In one tab, press "Change" on Simple and leave the
  dialog open. In a second, change its price to $1,900 and save, which makes Elm the cheapest. Back in
  the first, tick Hearse and save.
- *Right answer.* The package stays at $1,900, since only its contents were edited, or the page says
  that it has changed meanwhile. A saved price shouldn't be lost without a word.
- *What it did.* The dialog still had 1,500 and saved it: "Ash is the cheapest, at $1,500". Neither
  tab warned. A firm answer to the question about a starting price is lost in the same way.

### For the owner to decide

README.md names each of these, or one like it. I tried them, and each could mislead a family.

1. **A pasted price for a week or a batch is multiplied as the price of one.** With seven days wished,
   `Refrigeration $525 per week` counts as "from $3,675". Its home is "at least $5,675" and "can't
   come in any lower" than a "Cheapest" $2,700, though it would charge $2,525.
   `Refrigeration (72 hours) $225` is a firm $675 for three days. `Refrigeration, weekly $525`,
   `Death certificates, set of 10 $220` and `… a dozen copies $240` are offered as the price of one
   too. Should such lines start as "Leave this out"?
2. **A casket that a package includes can cost extra, whichever model is picked.** The list says "from
   $995", and a $2,500 package simply includes a casket. Add the only model, at $1,400, and pick it:
   the total becomes $2,905. SPEC.md says that nothing inside a package is charged again. Should the
   package allow the cheapest model that can be picked?
3. **Once an item has a model, its firm list price can't be chosen.** Ash has an urn at $150, and a
   model at $900. Its estimate stays incomplete until the $900 one is picked. Elm's $400 urn then
   makes Elm "Cheapest", and Ash "$500 more". Should the list's price be one of the choices?
4. **Two packages are never combined, and the page doesn't say so.** Ash has the fee and transport for
   $2,100, and a hearse and a limousine for $600, so $2,700 in all. With one package and the rest at
   $500 each, it's shown at $3,100, and Elm is "Cheapest" at $2,900.
5. **A dearer package is used when an item is "Not offered",** with no question about buying the item
   by itself. A home with a $1,000 fee and transport marked "n/a" is a complete $9,000, by its package.
   This is an exception to SPEC.md. So is a package with a starting price, but there the page did give
   the most that need be paid, and dropped the package once its firm price was dearer.
6. **The Wishes screen suggests refrigeration for a viewing at a home that requires embalming.** Taking
   the suggestion charges both there. (README.md doesn't name this one.)
7. **An old Undo takes back a newer pick of the same model.** Pick Tin, Gold and Tin again, and press
   the first notice's Undo: the pick is cleared. The notice lasts only ten seconds.

## 2027-01-09, a second review, of commit a6512eb

The code is the same as above, so those bugs are still open. I tried the built page in Chromium, where
the first review hadn't looked: pasted text whose lines belong together, the step that checks a paste,
and several answers typed before any is saved.

These showed no fault: real PDFs (in dark mode, and of five homes with every wish), a plan and a file
from the oldest saved format, a file with a byte order mark, blocked storage, the site in a nested
folder, counts out of range, double clicks on picks, and 25 pastes of about 300 lines of random text.

### Bugs, worst first

In each, the two homes have a basic fee of $2,000, unless it says otherwise.

**4. A pasted price is saved as firm if the words that qualify it are on the next line, and the check
hides those words.**

- *Input.* Elm's viewing is $400 a day. Wish a viewing. At Ash, paste this and save:

      Viewing $150
      (per hour)

- *Right answer.* Ash is "Incomplete", "at least $2,150", and is asked for the firm price. The page
  says so if the same text is on one line, or if the second line has no brackets. SPEC.md says that an
  incomplete estimate is never called the cheapest. Three hours at Ash cost more than Elm's day.
- *What it did.* "Ash is the cheapest, at $2,150", with no question about the viewing. The check showed
  only "Viewing $150", as "$150 per day". "(per hour)" wasn't on it, so checking each line there, as
  README.md advises, can't catch this.
- These are read as firm too, where `⏎` is a line break: `Viewing $150⏎Per hour`,
  `CASKETS $995⏎AND UP`, `Caskets $995⏎(starting price)`, `Caskets $995⏎– $12,000`,
  `Transfer $395⏎+ mileage` and `Transfer $395⏎Plus $3 per mile`.

**5. A pasted item gets its neighbor's price, and the check shows that as a line of the list.**

- *Input.* Elm's embalming is $700. Wish embalming. At Ash, paste a list that has each price above its
  item, `$795⏎Embalming⏎$350⏎Hearse`, and save. A table that's copied a column at a time,
  `Hearse⏎Embalming⏎$350⏎$795`, does the same.
- *Right answer.* Ash's embalming is $795, so Elm is the cheapest, at $2,700. Or else the page leaves
  these prices out, since it can't tell whose they are.
- *What it did.* "Ash is the cheapest, at $2,350". The check quoted the list as "Embalming $350", and
  didn't show "Hearse" at all. The only hint was a bare "$795", which was left out.

**6. "Save for all homes" erases an answer that's typed for another home, and puts its own in place.**

- *Input.* Elm's fee is $2,200. Wish an obituary, which neither home lists. On Compare, type 900 at
  Ash's question and 200 at Elm's. Press "Save for all homes" at Elm's, meaning to save Ash's next.
- *Right answer.* The 900 stays in its field, or the page asks before it's lost, as it does for a link
  or a reload. Once it's saved, Ash is $2,900, and Elm is the cheapest, at $2,400.
- *What it did.* Ash's question and the 900 vanished, with no warning: "Ash is the cheapest, at
  $2,200". Undo brought the question back empty.
- A plain "Save" loses typing too, if it makes a package win. Ash has a $2,500 package with the fee,
  transport and a hearse, and no separate price for those two. Wish both, type 600 and 350 at their
  questions, and save the first. The 350 is gone, and "Everything separately" has "No firm price for:
  Hearse".

**7. A double click on "Find the prices" saves the guesses unchecked, over typed prices.**

- *Input.* Ash's casket is $2,400 and Elm's is $1,500. Wish a casket. At Ash, paste
  `Infant casket $200⏎Embalming $795⏎Hearse $350`, and double-click "Find the prices".
- *Right answer.* The guesses stay on the screen, with "was $2,400" beside the casket. README.md's first
  step is to check them, and nothing should be saved before that.
- *What it did.* The dialog closed with "Saved 3 prices for Ash", and no Undo. The $2,400 was gone: "Ash
  is the cheapest, at $2,200".
- It did so with three lines in windows from 1,280 to 1,920 pixels wide, and with four at 1,280. It
  didn't with one line, with five or more, or at a phone's width. Pressing Enter twice on the button did
  it with eight.

**More cases of the bugs above.** Like bug 1, `Urns not to exceed $500` and `Urns below $500` are read
as a firm $500, though README.md has "up to" start at $0. Bug 3 happens with a model too: renaming it in
a dialog that was left open put back $900 over another tab's $1,900.

### For the owner to decide

8. **A "Direct cremation" package can be the base of a burial with a viewing.** A new package starts as
   sold for "Any funeral", whatever its name. Left so, a $1,200 one made Ash "Cheapest" at $2,700 and
   "saves $1,700". Without it Ash is $4,400, above Elm's $3,900. Should "Sold for" have to be chosen?
9. **The first pasted line that mentions an item wins.** `Infant casket $200⏎Caskets $1,995` offers a
   firm $200 casket, and leaves out the real line. `Pacemaker removal $75` takes the place of transport
   in the same way. The check does show both lines. Should both start as "Leave this out"?
10. **A pasted heading, a footnote or a part of a day leaves a price firm.** Examples are
    `Starting prices⏎Caskets $995`, `Caskets $995*⏎* Starting price`, `Viewing (half day) $250` and
    `Transfer $395 (mileage extra)`. The tests want `$995*` to be firm. Should these be starting prices?
11. **Washing and dressing is charged on top of required embalming,** though the Wishes screen explains
    it as "without embalming". With washing and a viewing wished, Ash charges both $300 and $795, and
    isn't asked whether one includes the other. Should it be asked?
12. **Real prices that are entered in the example can't be saved to a file,** and closing the tab loses
    them without asking. The banner does say that they'll go. Should the example have "Save to a file"?
13. **One fee gets two rows if two homes spell it with different capitals.** Ash's "Paperwork fee" and
    Elm's "paperwork fee" each read "No such fee" at the other home. The totals aren't affected.
