# Notes

## Open questions
The brief leaves these open. Each says what the app does until the owner decides otherwise.

- **When the changes were for the new wheat, does the fill that ends get back its wheat's name too?** No, both fills have the present name, and changing only the name asks for no choice. The logbook doesn't record that name, so the earlier one isn't known.

## Rules that must always hold
### Who may see and do what
- A **visitor** sees only the sign-in form. Nobody joins without an invitation from a head miller.
- A **mill hand** sees every silo and the figures on every sheet. They hand in sheets, and correct or withdraw their own until those are accepted.
- The **head miller** may do all that a hand may. Only the head miller adds a silo, sets its weight per meter and measuring error, accepts or returns a sheet, sets a reading aside or counts it again, declares a silo empty, corrects the book, and sees or changes people's accounts.
- A sheet's history, with the reasons why it was returned, is seen only by the hand who wrote it and the head miller.

### The ranges
- A depth's range holds every weight that the depth could mean, given the measuring error.
- The stated range is exactly the overlap of all accepted ranges, carried forward through the weights moved, since the silo was last empty. Readings that were set aside are left out.
- Conflicting readings are never averaged. When the ranges don't all overlap, no range is stated, and two readings that really conflict are named.
- If every depth is within its error and every weight moved is right, the true weight is in the stated range.
- A newer reading never widens the stated range.
- Every sheet belongs to exactly one fill. An earlier fill's settings, opening figure and corrections never change, unless the emptying that ended it is taken back.
- An emptying never loses or doubles a correction or a load: the two fills' books add up to what the book said before it.
- Every weight on a fill's sheets is either counted, or shown on its screen as not counted.
- A correction to the book never moves a range.
- While a range is stated, the book figure is called wrong exactly when it's outside that range or below zero.
- The mill's total is never below zero, and holds the true sum of the silos that it counts, if each one's range holds its weight.

### The sheets
- Nobody hands in a sheet in someone else's name, or changes someone else's figures. That includes the head miller.
- Nobody takes a name that looks like someone else's, even if that person has left, and no silo takes one like another's. Capitals, spacing and characters that don't show make no difference.
- An accepted sheet's figures don't change. To mend them, the head miller has to return the sheet first.
- A waiting sheet can be accepted, returned or withdrawn, and a returned one handed in again or withdrawn. An accepted one can be set aside and counted again, and returned either way. A withdrawn one stays withdrawn.
- The head miller never accepts figures that they haven't seen.
- Nothing is measured or emptied in the future.
- A depth is never more than the height that its fill has.
- Every change to a sheet is in its history. Every decision on a silo, apart from its name and its wheat's, is in its logbook, and so is setting a reading aside or counting it again, even by accepting its sheet after a return.
- No sheet or silo is ever deleted, and no line of a sheet's history or a silo's logbook is ever changed.

## Other rules that a user would notice
- Depths are in meters, to the centimeter, and weights are in tonnes, to 10 kg. A depth's range is rounded outward to 10 kg, and is cut off at an empty silo and a full one.
- Any name, note or reason wraps on every screen, even if it has no spaces. A figure is never parted from its unit.
- The weights moved are taken as exact, so carrying a range forward moves it and never widens it. Shrinkage, or a weighbridge that's off, shows up as a conflict or as a book figure that can't be right.
- New settings apply to every depth of the present fill, even those that were already accepted. They never apply to an earlier fill.
- A time that's typed can't be more than a year ago. A corrected sheet may keep its time, however old.
- The weights on a sheet are those that were moved since the silo's previous sheet, or since it was empty if that's later, and before this depth was measured. The form names that sheet for the time that's typed, and warns of a later one that may already have the same loads.
- Sheets count in the order that they were measured, whenever they were handed in or accepted. Two from the same moment count in the order of their numbers.
- A time that's typed, for a sheet or an emptying, means the same moment as the last sheet from that minute, since no screen shows seconds.
- If a silo gets another sheet, has the weights on one changed or withdrawn, or is declared empty while a hand is filling one in, they're asked to check their weights first, so that no load is counted twice. If they left the form or reloaded it meanwhile, what they had typed is shown, and they enter it again.
- The head miller is told what a sheet would do to the range before accepting it. A hand isn't, so that they aren't nudged to make a depth fit.
- If a waiting sheet has a weight in or out, and the next sheet of its fill that isn't withdrawn has a lower number, they're also warned that it may hold the same load, and told its weights, even if it has none. They may still accept the sheet.
- A sheet may be accepted while an earlier one is still open. The open sheet's weights aren't counted, and the screens say so.
- The head miller may accept a sheet of their own.
- Any number of sheets may be waiting.
- Setting a reading aside leaves out its depth. The weights on its sheet still count.
- A reading that was set aside counts again if its sheet is returned and accepted again. The head miller is told so before accepting, with the reason that they gave.
- Returning a sheet, setting a reading aside and correcting the book each need a reason.
- The head miller can withdraw a sheet that has been returned, in case its hand is away.
- A withdrawn sheet never counts. If it has a weight in or out, its fill's screen lists it for everyone, with those weights, and points to it as a possible cause of a conflict or a wrong book.
- If the newest readings are set aside, the weights out can carry a range below zero. It's stated as it is, with a warning once all of it is below zero.
- A range that's wholly below zero is left out of the mill's total, and its silo is named under "Not counting". One that's partly below zero, or ends at zero, counts from zero.
- Two ranges that only touch still overlap.
- When several pairs of readings conflict, the pair that's furthest apart is named.
- Declaring a silo empty starts a new *fill*, with no readings. It isn't a reading of zero.
- The book figure is the opening figure, plus the accepted weights in, less the accepted weights out, plus the head miller's corrections. An emptying starts the book again at zero, apart from any corrections that it moves.
- A silo can be declared empty as of an earlier time, but not before it was last empty. A sheet that was measured at or before that time belongs to the earlier fill, even if it's handed in later.
- If the fill's height, weight per meter, error or book was changed after that time, those changes are shown, and the silo isn't emptied until the head miller has chosen one wheat for all of them. The logbook says which.
  - *The old wheat:* they stay with the fill that ends. The new fill has the present settings.
  - *The new wheat:* the fill that ends gets back the settings that it had at that time, or its first if it had none yet. The new fill has the present settings, and the amounts of the corrections move to its book. That's refused, naming the sheet, if a depth would then be below its fill's floor. The changes are then the new fill's own, so another emptying from before they were made asks about them again.
- If the new fill's first sheet that isn't withdrawn has a weight out, it's named before the emptying, with a warning that this may be old wheat.
- The head miller can take back the latest emptying. The earlier fill then goes on with its own settings and book, and later changes to those are dropped, along with any that the emptying moved. Dropped changes are never shown or moved by another emptying.
- Taking back an emptying is refused if a later depth would be below the earlier fill's floor, until that sheet is corrected or withdrawn.
- A silo that's out of use takes no new sheets, and is left out of the mill's total.
- Hands may change their own names, and their old sheets then show the new one. A name that's nearly another's, or uses letters from another alphabet, isn't refused.
