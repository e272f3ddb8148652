# Notes

## Rules that must always hold
### Who may see and do what
- A **visitor** sees only the sign-in form. Nobody joins without an invitation from a head miller.
- A **mill hand** sees every silo and the figures on every sheet. They hand in sheets, and correct or withdraw their own until those are accepted.
- The **head miller** may do all that a hand may. Only the head miller adds a silo, changes its settings, accepts or returns a sheet, sets a reading aside or counts it again, declares a silo empty, corrects the book, and sees or changes people's accounts.
- Nobody hands in a sheet in someone else's name, or changes someone else's figures. That includes the head miller.
- A sheet's history, with the reasons why it was returned, is seen only by the hand who wrote it and the head miller.
- **Names.** Nobody takes a name that looks like someone else's, even if that person has left, and no silo takes one like another's. Capitals, spacing and characters that don't show make no difference, and one that shows as a blank counts as a space. One that depends on the font, such as a Hangul filler, counts as either, so a name that has one is compared without its spaces. A new name is also refused if none of it shows, or if it has a mark that changes the direction of writing.
- **Signing in again** keeps what was typed, and never lets through a press that would otherwise have been stopped. So the first press is stopped if what it rests on changed meanwhile. A new sheet, a correction to the book, an emptying or a take-back is also stopped once by any two changes to the silo's sheets, since the second may have undone the first.

### The ranges and the book
- A depth's range holds every weight that the depth could mean, given the measuring error and the tolerance on the weight per meter.
- The stated range is exactly the overlap of all accepted ranges, carried forward through the weights moved and their allowances, since the silo was last empty. Setting a reading aside leaves out its depth, but the weights on its sheet still count.
- Conflicting readings are never averaged. When the ranges don't all overlap, no range is stated, and two readings that really conflict are named.
- If every depth is within its error, and the weight per meter and every weight moved are within their tolerances, with each load counted once, the readings never conflict and the stated range holds the true weight.
- A sheet that's later than all the rest never takes the stated range outside the earlier one, moved and widened by that sheet.
- Raising a tolerance never rules out a weight that was possible, and never moves the book.
- The book figure is the opening figure, plus the accepted weights in, less the accepted weights out, plus the head miller's corrections. A correction never moves a range.
- **Zero and the capacity.** A fill's *capacity* is the most that a depth of 0.00 can mean. If the newest readings are set aside, the weights can carry a range below zero or above the capacity. It's stated as it is, but only its part between those limits is believed.
  - While a range is stated, the book is called wrong exactly when it's outside that part. A book that's past either limit is wrong that way, even if the whole range is further out. One that's too high is off by at least its distance from the range's top or the capacity, whichever is lower.
  - The mill's total adds up those parts for the silos in use. It's never below zero, and holds the true sum of the silos that it counts, if each one's range holds its weight.
  - A range that has no such part gets a warning, and its silo is named under "Not counting".
- **The estimate** is halfway between the ends of that same part, rounded down to 10 kg, so it's never below zero or above the capacity. A fill has none if it has no reading, its readings conflict, or its range has no such part. The mill's estimate is exactly the sum of those of its silos in use, is never outside its total's range, and is left out if none of them has one. An estimate never moves a range, and never changes the book unless the head miller corrects it.

### Sheets and fills
- Every sheet belongs to exactly one fill. An earlier fill's settings, opening figure and corrections never change, unless the emptying that ended it is taken back.
- An emptying never loses or doubles a correction or a load: the two fills' books add up to what the book said before it.
- Every weight on a fill's sheets is either counted, or shown on its screen as not counted.
- A waiting sheet can be accepted, returned or withdrawn, and a returned one handed in again or withdrawn. An accepted one can be set aside and counted again, and returned either way. A withdrawn one stays withdrawn, and never counts.
- The head miller never accepts figures that they haven't seen, and an accepted sheet's figures don't change. To mend them, the head miller has to return the sheet first.
- **Moving a sheet.** A correction may move a sheet earlier, but never later past another of its silo's that isn't withdrawn, whichever fill that's in. The refusal names the first that it would pass, and tells the hand to keep the time, ask for the depth to be set aside, and put the new depth on a new sheet.
- **The floor.** A depth is never more than the height that its fill has. New settings, an emptying or a take-back that would put one below the floor is refused, naming the sheet, until that's corrected or withdrawn.
- Nothing is measured or emptied in the future.
- Every change to a sheet is in its history. Every decision on a silo, apart from its name and its wheat's, is in its logbook, and so is setting a reading aside or counting it again, even by accepting its sheet after a return.
- No sheet or silo is ever deleted, and no line of a sheet's history or a silo's logbook is ever changed.

## Other rules that a user would notice
### Figures and settings
- Depths are in meters, to the centimeter, and weights are in tonnes, to 10 kg.
- A fill's settings include three *tolerances*: on its weight per meter, on weights in and on weights out. Each is a percentage of the written figure, either way, from 0 to 10, to two decimals. Blank means 0, and the figure is then taken as exact. The fill's screen and the logbook give those that aren't 0.
- New settings apply to every sheet of the present fill, even those that were already accepted.
- A depth's range runs from the lowest level at the lightest weight per meter to the highest level at the heaviest. Levels stop at the floor and the top. It's rounded outward to 10 kg, once, at the end.
- A sheet's *allowance* is its weight in times that tolerance, plus its weight out times that one, with the sum rounded up to 10 kg. It counts exactly when the sheet's weights do. Carrying a range through a later sheet moves it by those weights, and widens each end by that allowance. A reading isn't widened by its own sheet.
- Two ranges that only touch still overlap. When several pairs conflict, the pair that's furthest apart is named. A conflict ends once later allowances have closed its gap.
- A silo that's out of use takes no new sheets.

### Handing in a sheet
- Sheets count in the order that they were measured, whenever they were handed in or accepted. Two from the same moment count in the order of their numbers.
- A time that's typed, for a sheet or an emptying, can't be more than a year ago. It means the same moment as the last sheet from that minute, since no screen shows seconds. A corrected sheet may keep its time, however old.
- The weights on a sheet are those that were moved since the silo's previous sheet, or since it was empty if that's later, and before this depth was measured. The form for a new or corrected sheet names that previous one for the time that's typed, and never the sheet itself. It also warns of the silo's next one that isn't withdrawn, whichever fill it's in, since that may already have the same loads.
- If a silo gets another sheet, has the weights on one changed or withdrawn, or is declared empty while a hand is filling in a new one, they're asked to check their weights first, so that no load is counted twice. If they left the form or reloaded it meanwhile, what they had typed is shown, and they enter it again.
- When a hand changes their own name, their old sheets show the new one.

### Deciding on a sheet
- Before accepting a sheet, the head miller is told what it would do to the range, such as how much wider it would make it, or that it would settle a conflict. A hand isn't, so that they aren't nudged to make a depth fit.
- If a waiting sheet has a weight in or out, and its silo's next sheet that isn't withdrawn has a lower number, whichever fill that's in, the head miller is also warned that it may hold the same load, and told its weights, even if it has none.
- Any number of sheets may be waiting. The head miller may accept one of their own, or one that comes after an open sheet. The open sheet's weights aren't counted, and the screens say so.
- A reading that was set aside counts again if its sheet is returned and accepted again. The head miller is told so before accepting, with the reason that they gave.
- Returning a sheet, setting a reading aside and correcting the book each need a reason. The last two go in the silo's logbook, which everyone can read.
- The head miller can withdraw a sheet that has been returned, in case its hand is away.

### Emptyings
- Declaring a silo empty isn't a reading of zero. The new fill's book starts at zero, apart from any corrections that the emptying moves.
- A silo can be declared empty as of an earlier time, but not before it was last empty. A sheet that was measured at or before that time belongs to the earlier fill, even if it's handed in later.
- If the fill's height, weight per meter, error, tolerances or book was changed after that time, those changes are shown, and the silo isn't emptied until the head miller has chosen one wheat for all of them. The logbook says which. Either way, the new fill has the present settings, and both have the wheat's present name. Changing only that name asks for no choice.
  - *The old wheat:* the changes stay with the fill that ends.
  - *The new wheat:* the fill that ends gets back the settings that it had at that time, or its first if it had none yet, and the amounts of the corrections move to the new book. The changes are then the new fill's own, so another emptying from before they were made asks about them again.
  - If corrections are among the changes, the dialog says what they'd add to the new fill's book or take off it, and doesn't say that it starts at zero.
- If the new fill's first sheet that isn't withdrawn has a weight out, it's named before the emptying, with a warning that this may be old wheat.
- The head miller can take back the latest emptying. The earlier fill then goes on with its own settings and book, and later changes to those are dropped, along with any that the emptying moved. Dropped changes are never shown or moved by another emptying.
- The question before a take-back names the first sheet since the emptying that isn't withdrawn, and warns that it may lack earlier loads, and should then be returned. If another sheet has become the first since the head miller was asked, they're stopped.

### What the screens show
- Everyone sees an estimate as "About 383.50 t", after its range and smaller, on the silo's card, on any fill's screen and with the mill's total. The form for correcting the book starts blank and offers the estimate, which one press fills in. Nothing is saved until that form is sent.
- Where a fill's screen calls the book wrong, it also says whether the weighing could account for that, unless both weighing tolerances are 0. It could if the least that the book is wrong by is no more than the sum that's shown. That adds up the allowances of the fill's accepted sheets that were measured after its latest correction was made, or all of them if it has none.
  - A correction that an emptying moved is the new fill's, and one that was dropped is no fill's. Corrections that cancel out still count.
  - A sheet from the very moment of the correction isn't after it.
- If a withdrawn sheet has a weight in or out, its fill's screen lists it for everyone, with those weights, and points to it as a possible cause of a conflict or a wrong book.
- The list of accepted sheets gives each one's weights, on a phone too, and its allowance where that isn't 0. The download always has the allowance, in its last column.
- Any name, note or reason wraps on every screen, even if it has no spaces. A figure is never parted from its unit.
