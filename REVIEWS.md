# Reviews

## 2027-01-09, of b510b79
This looks where the review below didn't, and uses the same silo. The code hasn't changed, so that review's bugs still stand.

**Tried, with nothing wrong:**
- The built page in Chromium, with real keys and taps: half-typed and impossible times in all three forms, double clicks on Accept, a second person signing in over a half-typed sheet, and 20 tabs following a fill of 400 readings.
- Accounts on the built server: links whose invitation was sent again, disabled or deleted, a demoted and a disabled head miller, restarts with their address or a hand's in ADMIN_EMAIL, and mail that isn't set up or is down.
- In scenes: a sheet that arrives while another hand's tab is hidden or offline, or after a restart. Also Back with a dialog open, a slow preview of an emptying, two edits of the settings, sorting and paging across fills, a full or failing disk, and a clock that's set back.

I couldn't try the Dockerfile or a backup, since `stet deploy` needs a tool that isn't installed here.

### Bugs, worst first
**1. Taking back an emptying can lose a load, and the range then misses the true weight with no warning.**
- *Input.* The silo really holds 400 t.
  1. At 9:00, sheet 1 has a depth of 10.00, and is accepted. Then 12 t goes out, which leaves 388 t, or a true depth of 10.30.
  2. At 11:00, the head miller declares it empty by mistake.
  3. At 12:00, Ann's form says "The silo was empty on Mar 1, 2027, 11:00 AM. Count only what has moved since then." Nothing has, so sheet 2 has no weights, and a depth of 10.25. It's accepted.
  4. The head miller takes the emptying back.
- *Right answer.* A range that holds 388 t, or else a warning that sheet 2 was counted from the emptying, and may lack earlier loads. Both depths are within the error, and each sheet has just the weights that NOTES.md and the form ask for.
- *What it did.* The silo states **390 – 400 t, about 395 t**. Its book of 400 t "can be right", and no silo needs a look. The question before the take-back only says that "the sheets since then join it". A third honest depth, of 10.52, is then said to conflict with sheet 1.

**2. After signing in again, nobody is stopped by what changed while they were signed out.** Every session ends after 30 days, or when its password is changed on another device. Each case below is stopped once, as it should be, if the session doesn't end.
- *Input.* Sheet 1 has a depth of 10.00. Ann has typed a depth of 10.30 and 12 t out when her session ends. Bo then hands in sheet 2, with the same depth and load. Ann signs in at the dialog, finds her figures still there, and presses "Hand in".
- *Right answer.* She's asked to check her weights first, as NOTES.md says of a silo that "gets another sheet … while a hand is filling one in".
- *What it did.* The first press saved it. The head miller was told "It fits" of both sheets, with no word of a repeated load. The silo holds 388 t, but states **378 – 386 t**, with a book of 376 t.
- *The head miller isn't stopped either.*
  - They fill in an estimate of 392 t to correct the book. While they're signed out, a sheet with a depth of 12.90 and 100 t out is accepted. The first press after signing in changes the book from 300 t to 392 t, against a range of 290 – 294 t.
  - Ann changes a waiting depth from 10.30 to 10.40 while they're signed out. The first press of Accept takes the new one.

**3. A late sheet isn't warned of the next one if an emptying is between them, so a load is counted twice.**
- *Input.* Sheet 1, at 9:00, has a depth of 10.00. Sheet 2, at 10:00, has a depth of 15.00, 200 t in and 400 t out. The silo is declared empty as of 9:40. Ann then fills in a sheet for 9:35, with a depth of 20.00 and that same 400 t out.
- *Right answer.* The form warns her of sheet 2, as it does if there's no emptying. NOTES.md says that it "warns of a later one that may already have the same loads".
- *What it did.* It only said to count from sheet 1. The head miller was told "It fits", and that it only changes an earlier fill. Once it was accepted, the two books were 0 t and -200 t, where they had added up to the true 200 t.

**4. A hand can take a name that doesn't show at all.**
- *Input.* Under Your account, a hand takes the name `\u{ad}` (a soft hyphen), and hands in a sheet. `\u{3164}` is saved too.
- *Right answer.* It's refused as blank, as `\u{200b}` is. NOTES.md says that characters that don't show make no difference to a name.
- *What it did.* In Chromium, the inbox gives no hand for the sheet, and the dialog is headed "Return sheet 2 to". No screen lets the head miller rename them.

### For the owner to decide
I saw each of these. They may be deliberate, but could hurt.
- **An open settings form is saved to whichever fill is then the present one.** The head miller types 36 t per meter for a new fill, and meanwhile the emptying is taken back elsewhere. The first Save puts that on the old wheat, whose 390 – 410 t becomes 351 – 369 t. After an emptying, a change for the old wheat likewise goes to the new fill. A take-back or a correction from such a screen is stopped.
- **A correction that moves to the new wheat no longer makes the book say what was typed.** The old book has 8 t left over, and 200 t of new wheat comes in. The head miller corrects 208 t to 200 t, backdates the emptying, and chooses the new wheat. The new book is 192 t, and nothing said beforehand that it would be.
- **A card says "Measured now" of a depth that was set aside.** The only depth that counts was 20 days old, so a stocktake would take the estimate for a fresh one.
- **An invitation outlasts the head miller who sent it.** One invited a new head miller, and was then demoted and disabled. The link still made a head miller. People lists the invitation, but not who sent it.

## 2027-01-09, of 19d68e8
Unless it says otherwise, a silo is 20 m high, with 40 t per meter, an error of 0.25 m, no tolerances and an opening book of 400 t.

**Tried, with nothing wrong:**
- The built server: a stranger, a repeated call, eight copies of one sheet at once, a kill and a restart, and a data file cut short. With 5,000 accepted and 500 waiting sheets in one fill, or 2,000 emptyings, no query took over a second.
- The page, in scenes: weights typed 14 ways in four locales, a correction in the hour that the clocks repeat, double presses, lost replies, going offline, abandoned forms, odd addresses, formulas and negative figures in the download, and a fill of 1,000 readings. Two head millers demoted each other at once, and one was always left.

I found no fault in the arithmetic of the ranges, the book or the estimates.

### Bugs, worst first
**1. Measuring a returned sheet again, as its form says to, gives a range that misses the true weight.**
- *Input.* The silo really holds 400 t.
  1. At 6:00, sheet 1 has a depth of 10.00, and is accepted.
  2. At 7:00, Ann's sheet 2 has 15 t out and a misread depth. It's returned with "Measure it again."
  3. At 8:00, Bo's form says "Count from sheet 2". His sheet 3 has 5 t out and a depth of 10.50, and is accepted. The silo now holds 380 t.
  4. At 9:00, Ann opens Correct, and measures 10.50. The form says "If you've measured it again, change the time too", so she clears the time. She hands it in again, and it's accepted.
- *Right answer.* A range that holds 380 t and a book of 380 t that can be right, or else a warning that the sheet has moved past sheet 3. Every depth and weight is true, and NOTES.md says that the range then holds the true weight. It also says that the form names the sheet to count from, for the time that's typed.
- *What it did.* The form named no sheet and gave no warning. Either thing that Ann can do with her weight goes wrong:
  - She leaves the 15 t, so each load is counted once. The silo states **370 – 375 t, about 372.50 t**, and the true book of 380 t "can't be right".
  - She counts from the previous sheet, as the form says, and so clears the 15 t. The silo states **385 – 390 t, about 387.50 t**, and the book is 395 t. The load is gone from the fill's screen, which doesn't list it as not counted.

  Both times the head miller was told "It fits", and that the book would be too high by at least 5 t. Nothing pointed to the sheet's new place.

**2. A hand who is correcting a sheet isn't stopped when another arrives, so a load is counted twice.**
- *Input.* Sheet 1 has a depth of 10.00. Ann's sheet 2, with 20 t in, is returned. Another 5 t goes in, so she opens Correct, clears the time, and types a depth of 9.38 and 25 t in. Meanwhile sheet 3, with that same 5 t and depth, is handed in and accepted. Twenty seconds later she presses "Hand in again".
- *Right answer.* She's asked to check her weights first, as NOTES.md says of a silo that "gets another sheet … while a hand is filling one in", and as the form for a new sheet does.
- *What it did.* The first press saved it. The head miller was told of a conflict, but not that sheet 3 may hold the same load. Once it was accepted, the book said 430 t, where the silo holds 425 t.

**3. A hand can take a name that looks exactly like the head miller's.**
- *Input.* The head miller is "Marta Lind". Under Your account, a hand takes the name `Marta Lind\u{2800}` (a blank Braille cell), or `\u{202e}dniL atraM\u{202c}` (written backwards, between marks that don't show). Then they hand in a sheet.
- *Right answer.* "Someone else has that name." NOTES.md says that nobody takes a name that looks like someone else's, that characters that don't show make no difference, and that nobody hands in a sheet in another's name.
- *What it did.* Both names were saved. In Chromium, the list of sheets gives "Marta Lind" for all three people, with nothing to tell them apart. A silo named `North\u{2800}` was also added beside North.

**4. A name can scramble the figures that follow it.**
- *Input.* A silo's wheat is "قمح صلب". Or a hand named `Ann\u{202e}` has a depth of 10.25 that's in a conflict.
- *Right answer.* "20.00 m high", and "measured 10.25 m". NOTES.md says that a figure is never parted from its unit.
- *What it did.* In Chromium, the silo's screen has 20.00 on one side of the wheat's name, and "m high" on the other. The conflict shows Ann's whole line backwards, with her depth as "m 52.01".

**5. A time that's typed in the minute of an emptying puts the sheet in the old fill.** This takes three steps within a minute, so it's rare.
- *Input.* The silo is declared empty at 9:00:10, and sheet 2 is measured at 9:00:20, both with the time left blank. A hand then types 9:00 for sheet 3.
- *Right answer.* The new fill, after sheet 2. NOTES.md says that a typed time means the same moment as the last sheet from that minute.
- *What it did.* The form said to count from the old fill's sheet 1, and sheet 3 went in the old fill. The head miller's inbox did say so.

### For the owner to decide
Each of these looks deliberate, or is a gap that README.md or NOTES.md names. I saw each one, and it could hurt.
- **The board gives no sign of a withdrawn load.** After a depth of 10.00, a sheet with 12 t out is withdrawn. The card says "About 400.00 t" and "The book can be right", with no silo that needs a look, though it holds 388 t. Only the silo's own screen lists the load. A stocktake that's read from the board misses it.
- **The estimate is offered for the book while a load is still waiting.** In a new fill, a sheet with 200 t in is waiting, and a later depth of 15.00 is accepted. The form offers 200 t, and doesn't mention that sheet. Once the book is corrected and the sheet accepted, the book says 400 t. The head miller is told that it would be too high, but only after the correction.
- **A range can be more than the silo holds, with no warning.** In a silo of 800 t, a depth of 1.00 is followed by 100 t in, whose reading is set aside. It states 850 – 870 t, about 860 t, which goes in the mill's total, and a book of 860 t "can be right". A range below zero does get a warning.
- **A sheet that spans an emptying, and is handed in after it, gets no warning of that.** With 400 t of old wheat out and 200 t of new wheat in, the old book stays at 400 t and the new one is -200 t.
- **"Sheets not yet accepted" on the board can say 0 while the inbox has one.** It leaves out those of an earlier fill, and of a silo that's out of use.
- **A silo whose readings conflict has no estimate,** so the mill's leaves out all of its wheat, and says so. That's the first open question in NOTES.md. The ticket asks for one, but I agree that SPEC.md rules it out.
