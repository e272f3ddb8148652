# Notes

## Open questions
None.

## Rules that must always hold
### Who may see and do what
- A **visitor** sees only the sign-in form. Nobody joins without an invitation from a head miller.
- A **mill hand** sees every silo and the figures on every sheet. They hand in sheets, and correct or withdraw their own until those are accepted.
- The **head miller** may do all that a hand may. Only the head miller adds a silo, sets its weight per meter, measuring error and tolerances, accepts or returns a sheet, sets a reading aside or counts it again, declares a silo empty, corrects the book, and sees or changes people's accounts.
- Signing in again never lets through a press that would otherwise have been stopped.
- A sheet's history, with the reasons why it was returned, is seen only by the hand who wrote it and the head miller.

### The ranges
- A depth's range holds every weight that the depth could mean, given the measuring error and the tolerance on the weight per meter.
- The stated range is exactly the overlap of all accepted ranges, carried forward through the weights moved and their allowances, since the silo was last empty. Readings that were set aside are left out.
- Conflicting readings are never averaged. When the ranges don't all overlap, no range or estimate is stated, and two readings that really conflict are named.
- If every depth is within its error, and the weight per meter and every weight moved are within their tolerances, with each load counted once, the readings never conflict and the stated range holds the true weight.
- A sheet that's later than all the rest never takes the stated range outside the earlier one, moved and widened by that sheet.
- Raising a tolerance never rules out a weight that was possible, and never moves the book. With all three at 0, the weight per meter and the weights moved are taken as exact.
- Every sheet belongs to exactly one fill. An earlier fill's settings, opening figure and corrections never change, unless the emptying that ended it is taken back.
- An emptying never loses or doubles a correction or a load: the two fills' books add up to what the book said before it.
- Every weight on a fill's sheets is either counted, or shown on its screen as not counted.
- A correction to the book never moves a range.
- While a range is stated, the book figure is called wrong exactly when it's outside that range, below zero or above its fill's capacity. So a book above the capacity is never called possible.
- The mill's total is never below zero, and holds the true sum of the silos that it counts, if each one's range holds its weight.
- An estimate is never below zero, or above its fill's capacity.
- The mill's estimate is exactly the sum of those of its silos in use, and is never outside its total's range.
- An estimate never moves a range, and never changes the book unless the head miller corrects it.

### The sheets
- Nobody hands in a sheet in someone else's name, or changes someone else's figures. That includes the head miller.
- Nobody takes a name that looks like someone else's, even if that person has left, and no silo takes one like another's. Capitals, spacing and characters that don't show make no difference, and one that shows as a blank counts as a space.
- An accepted sheet's figures don't change. To mend them, the head miller has to return the sheet first.
- A waiting sheet can be accepted, returned or withdrawn, and a returned one handed in again or withdrawn. An accepted one can be set aside and counted again, and returned either way. A withdrawn one stays withdrawn.
- Correcting a sheet never moves it later past another of its silo's that isn't withdrawn, whichever fill that's in.
- The head miller never accepts figures that they haven't seen.
- Nothing is measured or emptied in the future.
- A depth is never more than the height that its fill has.
- Every change to a sheet is in its history. Every decision on a silo, apart from its name and its wheat's, is in its logbook, and so is setting a reading aside or counting it again, even by accepting its sheet after a return.
- No sheet or silo is ever deleted, and no line of a sheet's history or a silo's logbook is ever changed.

## Other rules that a user would notice
- Depths are in meters, to the centimeter, and weights are in tonnes, to 10 kg.
- A fill's settings include three *tolerances*: on its weight per meter, on weights in and on weights out. Each is a percentage of the written figure, either way, from 0 to 10, to two decimals. Blank means 0. The fill's screen and the logbook give those that aren't 0.
- A depth's range runs from the lowest level at the lightest weight per meter to the highest level at the heaviest. Levels stop at the floor and the top. It's rounded outward to 10 kg, once, at the end.
- Any name, note or reason wraps on every screen, even if it has no spaces. A figure is never parted from its unit.
- A sheet's *allowance* is its weight in times that tolerance, plus its weight out times that one, with the sum rounded up to 10 kg. It counts exactly when the sheet's weights do.
- Carrying a range through a later sheet moves it by that sheet's weights, and widens each end by its allowance. A reading isn't widened by its own sheet.
- The list of accepted sheets gives each one's weights, on a phone too, and its allowance where that isn't 0. The download always has the allowance, in its last column.
- New settings apply to every sheet of the present fill, even those that were already accepted. They never apply to an earlier fill.
- A time that's typed can't be more than a year ago. A corrected sheet may keep its time, however old.
- The weights on a sheet are those that were moved since the silo's previous sheet, or since it was empty if that's later, and before this depth was measured. The form names that sheet for the time that's typed, and warns of the silo's next one that isn't withdrawn, whichever fill it's in, since that may already have the same loads. So does the form for a correction, which never names the sheet itself.
- A correction that would move a sheet past a later one is refused, naming the first that it would pass. The hand is told to keep the time, ask for the depth to be set aside, and put the new depth on a new sheet. A sheet may move earlier past any others.
- Sheets count in the order that they were measured, whenever they were handed in or accepted. Two from the same moment count in the order of their numbers.
- A time that's typed, for a sheet or an emptying, means the same moment as the last sheet from that minute, since no screen shows seconds.
- If a silo gets another sheet, has the weights on one changed or withdrawn, or is declared empty while a hand is filling in a new one, they're asked to check their weights first, so that no load is counted twice. If they left the form or reloaded it meanwhile, what they had typed is shown, and they enter it again.
- Someone who signs in again at the dialog keeps what they had typed, and their first press is stopped if what it rests on changed meanwhile. A new sheet, a correction to the book, an emptying or a take-back is also stopped once by any two changes to the silo's sheets, since the second may have undone the first.
- The head miller is told what a sheet would do to the range before accepting it, including how much wider it would make it. A hand isn't, so that they aren't nudged to make a depth fit.
- If a waiting sheet has a weight in or out, and its silo's next sheet that isn't withdrawn has a lower number, whichever fill that's in, they're also warned that it may hold the same load, and told its weights, even if it has none. They may still accept the sheet.
- A sheet may be accepted while an earlier one is still open. The open sheet's weights aren't counted, and the screens say so.
- The head miller may accept a sheet of their own.
- Any number of sheets may be waiting.
- Setting a reading aside leaves out its depth. The weights on its sheet still count.
- A reading that was set aside counts again if its sheet is returned and accepted again. The head miller is told so before accepting, with the reason that they gave.
- Returning a sheet, setting a reading aside and correcting the book each need a reason.
- The head miller can withdraw a sheet that has been returned, in case its hand is away.
- A withdrawn sheet never counts. If it has a weight in or out, its fill's screen lists it for everyone, with those weights, and points to it as a possible cause of a conflict or a wrong book.
- A fill's *capacity* is the most that a depth of 0.00 can mean, with the tolerance on its weight per meter.
- If the newest readings are set aside, the weights can carry a range below zero or above the capacity. It's stated as it is, with a warning once all of it is past that limit.
- A range that's wholly below zero or above the capacity is left out of the mill's total, and its silo is named under "Not counting". Any other counts from zero at the least, and up to the capacity at the most.
- While a range is stated, a book above the capacity is too high, by at least its distance from the capacity or the range's top, whichever is lower. That's so even if the whole range is higher still.
- A fill's *estimate* is halfway between the ends of its stated range, rounded down to 10 kg. Its ends count as they do in the mill's total. A fill whose readings conflict has no estimate, and nor does one with no reading, or a range that's wholly below zero or above the capacity.
- Everyone sees it as "About 383.50 t", after the range and smaller, on the silo's card and on any fill's screen. The download and the notes on a waiting sheet don't have it.
- The mill's estimate is shown in the same way with its total. If no silo in use has an estimate, nor does the mill.
- The form for correcting the book offers the estimate, and one press fills it in. The field starts blank, and nothing is saved until the form is sent with a reason. An estimate of over 1,000,000 t is offered too, and then refused like any such figure.
- Two ranges that only touch still overlap.
- A conflict ends once later allowances have closed its gap, and the overlap is then stated. Before accepting such a sheet, the head miller is told that it would settle the conflict.
- When several pairs of readings conflict, the pair that's furthest apart is named.
- Declaring a silo empty starts a new *fill*, with no readings. It isn't a reading of zero.
- The book figure is the opening figure, plus the accepted weights in, less the accepted weights out, plus the head miller's corrections. An emptying starts the book again at zero, apart from any corrections that it moves.
- Where a fill's screen calls the book wrong, it also says whether the weighing could account for that, unless both weighing tolerances are 0. It could if the least that the book is wrong by is no more than the sum that's shown. That adds up the allowances of the fill's counted sheets that were measured after its latest correction was made, or all of them if it has none.
  - A correction that an emptying moved is the new fill's, and one that was dropped is no fill's. Corrections that cancel out still count.
  - A sheet from the very moment of the correction isn't after it.
- A silo can be declared empty as of an earlier time, but not before it was last empty. A sheet that was measured at or before that time belongs to the earlier fill, even if it's handed in later.
- If the fill's height, weight per meter, error, tolerances or book was changed after that time, those changes are shown, and the silo isn't emptied until the head miller has chosen one wheat for all of them. The logbook says which.
  - *The old wheat:* they stay with the fill that ends. The new fill has the present settings.
  - *The new wheat:* the fill that ends gets back the settings that it had at that time, or its first if it had none yet. The new fill has the present settings, and the amounts of the corrections move to its book. That's refused, naming the sheet, if a depth would then be below its fill's floor. The changes are then the new fill's own, so another emptying from before they were made asks about them again.
  - If corrections are among the changes, the dialog says what they'd add to the new fill's book or take off it, and doesn't say that it starts at zero.
  - Either way, both fills have the wheat's present name. Changing only that name asks for no choice.
- If the new fill's first sheet that isn't withdrawn has a weight out, it's named before the emptying, with a warning that this may be old wheat.
- The head miller can take back the latest emptying. The earlier fill then goes on with its own settings and book, and later changes to those are dropped, along with any that the emptying moved. Dropped changes are never shown or moved by another emptying.
- The question before a take-back names the first sheet since the emptying that isn't withdrawn, and warns that it may lack earlier loads, and should then be returned. The head miller may still go on. If another sheet has become the first since they were asked, they're stopped.
- Taking back an emptying is refused if a later depth would be below the earlier fill's floor, until that sheet is corrected or withdrawn.
- A silo that's out of use takes no new sheets, and is left out of the mill's total.
- A person's or a silo's new name is refused if it has a mark that changes the direction of writing, or if none of it shows. A name that's already saved still works.
- A character that's a blank in some fonts and nothing in others, such as a Hangul filler, counts as either. So a name that has one is compared without its spaces.
- Hands may change their own names, and their old sheets then show the new one. A name that's nearly another's, or uses letters from another alphabet, isn't refused.
