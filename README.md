# How Full Is the Silo

A web app for a flour mill, written in Stet. Mill hands measure the empty depth above the wheat, and hand it in with the weights moved in and out. The head miller accepts or returns each sheet. Every accepted depth becomes a range of weights, earlier ranges are carried forward through the movements, and the app states where they all overlap. Readings narrow that range, and the head miller's tolerances for uneven wheat and inexact scales widen it. It shows up a book figure that can't be right, and the app says whether the weighing could account for that. For a stocktake, each range comes with one figure, its estimate, and so does the mill's total. When the ranges don't overlap, it names two readings that conflict, and states no range or estimate at all.

[NOTES.md](NOTES.md) has the rules, and [Limits](#limits) says what the app can't do.

## Starting it

    ADMIN_EMAIL=you@example.com ADMIN_PASSWORD='a long password' stet run --watch

Open http://127.0.0.1:8081 and sign in with those, as the head miller. Add a silo, and invite the hands under People. `stet run` prints the mail that it would send them, with the link for choosing a password. Nobody can join without an invitation, so with no settings the server starts, but has no account to sign in to. A head miller can make others, and any of them can demote or disable the rest.

    stet prove --thorough
    stet test --thorough --scripts              # needs Node 22.15 or later, and Chromium
    stet test src/busy_mill.tests --browser     # checks that the main screens fit a phone

## What's proved
`stet prove` shows these for every input. They cover the server and the arithmetic, but not the screens: reading what's typed in a form, and showing the answers, are only tested. They trust the store to keep its tables and indexes right, and sign-in to say who is calling. They say nothing about a sum that's too large for 64 bits, which stops the request.

### The ranges and the book
A *fill* is the wheat that a silo holds from one emptying to the next. Its *capacity* is the most that a depth of 0.00 can mean. An *open* sheet is one that's waiting or has been returned.
- **A depth's range** holds the weight of every level that's within the measuring error, at every weight per meter that's within its tolerance, and is rounded outward by less than 10 kg (share/gauge.stet).
- **A sheet's allowance** is its weight in times that tolerance, plus its weight out times that one, rounded up by less than 10 kg.
- **The stated range is exactly the overlap** of all the accepted readings since the silo was last empty, each moved by the later sheets' weights and widened by their allowances, without those that are set aside. If they have no overlap, there's no range, and the two that are named really conflict. This holds for every silo on the board, and for every fill's screen (src/meaning.stet). One step is checked on every call instead: that the store's index gives each sheet once, and in order.
- **The book figure** is the opening figure, plus the accepted weights in, less those out, plus the corrections.
- **How far the weighing could have put the book off** is the sum of the allowances on the fill's accepted sheets that were measured after its latest correction. It's given unless both weighing tolerances are 0. Finding that correction, and comparing the sum with what the book is wrong by, are only tested.
- **Every weight on a fill's sheets** is either counted, or listed for its screen as open or withdrawn. That means the sheets as they are now, and not a weight that a hand has since corrected away.
- **A correction** makes the book say what was typed. It moves no range, and no other fill's book.
- **An emptying** loses and doubles no load or correction: the two fills' books add up to what the book said before it. Which fill gets each correction is only tested. Taking an emptying back is different: it drops the new fill's corrections.
- **Every sheet belongs to exactly one fill,** by the time that it was measured. The note on what accepting it would do starts from that fill's range and book. The outcome that it foretells is only tested.
- **Honest readings never conflict.** Their range also holds the true weight at the last accepted sheet, and that's never above the capacity (src/ledger.stet). "Honest" means all of these:
  - Every depth is within its error, and every weight moved is within its tolerance.
  - The wheat has one true weight per meter throughout the fill, which is within its tolerance.
  - Each load is on the first accepted sheet that was measured after it moved, and on no other. Nothing proves that it is (see Limits).
- **A sheet that's later than all the rest** never takes the stated range outside the earlier one, moved and widened by that sheet (share/overlap.stet). If the readings conflicted, there was no earlier range, and its allowance can end the conflict.
- **Raising a tolerance** keeps every weight that was in the stated range, and never moves the book (src/ledger.stet). That saving the settings changes nothing else is only tested. With all three at 0, a depth's range allows for the measuring error alone, and every allowance is 0.
- **A book figure** is called possible exactly when it's in the stated range, and is neither below zero nor above the capacity. While a range is stated, one above the capacity is always too high. One that's too high is off by its distance from the range's top, or from the capacity if that's lower. One that's too low is off by its distance from the range's bottom, or from zero if that's higher (share/standing.stet).
- **The mill's total** adds up the ends of the stated ranges, each counted from zero and up to its capacity, and leaves out those that are wholly outside those limits. It's never below zero or below what it counts for any one silo. It holds the true sum of the silos that it counts, if each one's weight is in its range and within those limits.
- **An estimate** is halfway between the stated range's ends, counted in the same way and rounded down to 10 kg. There's one exactly when a range is stated that isn't wholly below zero or above the capacity. It's never below zero or above the capacity, every reading that counts allows it, and a book that says the same is called possible (share/standing.stet and src/ledger.stet).
- **The mill's estimate** is exactly the sum of its silos' estimates, and there's none just if none of them has one. It's never outside the total's range.

For the mill's total and its estimate, picking the silos that are in use and naming those that are left out are only tested.

### What's saved
No request can break these rules, which are also checked on every save (src/state.stet and src/changes.stet). They're about changes, so they say nothing of rows that were saved before a rule was added.
- Only the head miller changes a silo, which includes its settings, its emptyings and corrections to its book. Only they accept or return a sheet, or set a reading aside.
- Only its author writes a sheet's figures. New figures always wait for the head miller, and an accepted sheet's don't change.
- No sheet is given a later time that takes it past another of its silo's that isn't withdrawn, in any fill. That the refusal names that sheet, and that other changes of time are allowed, are only tested.
- A sheet's status moves one step at a time, as NOTES.md lists. So a withdrawn sheet stays withdrawn, and a returned one isn't accepted until its author hands it in again.
- Nothing is measured or emptied in the future. The time and the book figure that a fill began with never change. Nor do an earlier fill's settings and corrections, unless the emptying that ended it is taken back. Its sheets can still be accepted, returned or set aside, which moves its range and its book.
- An emptying leaves the settings and corrections of the fill that ends as they were, unless the logbook says that the changes were for the new wheat.
- A new sheet is for a silo that's in use. No new depth is below its fill's floor, and none is put there by new settings, by an emptying or by taking one back.
- No silo or sheet is deleted, and no line of a history or a logbook is changed. Every change to a sheet adds a line to its history, which says what was done, by whom and when.
- A logbook gets a line, with its true writer and time, whenever a silo is added, emptied or put in or out of use, its height, weight per meter, error or a tolerance changes, its book is corrected, an emptying is taken back, or a reading is set aside or counted again. For a reading that counts again after a return, finding its earlier line is only tested. No rule forbids an extra line.

Two more are proved in the same way, and checked on all the saved rows when a new release starts: a silo's emptyings are in order, and a sheet's history belongs to its author.

### Sheets and their histories
- **A sheet that's handed in or corrected** is saved with the depth and weights that were typed, and with that time to the minute.
- **An open sheet can always be mended** by its author, however old it is, if they leave its time alone, its depth is above the floor and it hasn't changed meanwhile.
- **Accepting a sheet** works exactly when the caller is the head miller, the sheet is waiting, and it hasn't changed since they saw it.
- **A sheet's history** is shown only to the head miller and the sheet's author. Anyone who is signed in can tell how many lines it has, and can read in the logbook why a reading was set aside.
- **A hand isn't told** what accepting a sheet would do.

## What's only tested
- That the other valid requests are accepted, and that the rest are refused with a reason. src/ledger.tests has three people make every kind of move at two silos, and compares each answer, the board and every fill with the plain model in src/plain_mill.tests.
- A fill's list of readings, which the chart and the spreadsheet are drawn from, and the range and book that accepting a sheet would give. That model checks these too, and that the lists of open and withdrawn sheets have no extra ones.
- Which changes a backdated emptying shows and moves, which settings the old fill gets back, what it says would move to the new book, which sheet it warns of, and that it waits for a choice. That model checks these as the hours go by.
- That the question before a take-back names the first sheet since the emptying, even one that arrives while it's open (src/taking_back.tests).
- Which correction is a fill's latest, after any emptyings have moved or dropped some. That model checks this too.
- That the form for correcting the book starts blank, fills in the estimate that it offers, and saves nothing until it's sent (src/estimates.tests).
- That a blank tolerance is 0, and that data from before the tolerances opens as it was. src/before_tolerances/ has such data.
- That the furthest pair of conflicting readings is the one named, that no typed time is over a year old, and that an emptying has the time that was typed.
- Which sheet a hand is told to count a new or corrected one from, and the warnings to them and to the head miller that its load may be on the silo's next one too. That model checks these.
- That a hand is stopped if the silo's loads change while they type a new sheet, and the order of sheets within one minute.
- That signing in again lets no press through that would have been stopped. src/sessions.tests tries each such press, with a session that ends in six ways.
- That a visitor sees nothing, that only the head miller manages accounts, and that no reply gives a hand another's email address or depends on why another's sheet was returned. Three rules about names are checked on every save: only the head miller sets someone else's, no person or silo takes one that looks like another's, and no new one is unseen or changes the direction of writing (src/naming.stet).
- Screens that are out of date, people who act at once, lost replies and crashes. The gate tries each race in only 4 to 15 orders, and `stet test FILE --for 30s` tries many more.
- All that the page shows. Its tests read back the figures, the drawings and the chart. src/wrapping.tests opens the screens in Chromium with the longest texts, and checks that those wrap and that figures keep their units.

## Limits
The app can't know whether the weight per meter, the measuring error, a tolerance or a weight moved is true. A range is as honest as those are. The true weight may be anywhere in it, and nothing says that it's near the estimate.

**Nor can it know which sheet a load belongs on.** It says where to count from, and warns where a load may be missed or counted twice, but people have to act on that. So honest figures can still give a range that misses the true weight, in these ways:
- A load's sheet is open or withdrawn.
- A late sheet has a load that the next one has too, or a sheet is moved earlier past another, and both are accepted as they are.
- An emptying is taken back, and the first sheet since it isn't returned for the loads that it lacks.
- A hand is correcting a sheet when another arrives. Their form names the new sheet if it's the one before or after theirs, but they're only stopped if theirs would pass it.
- A sheet spans an emptying. It goes whole into the new fill, even if its weight out was the last of the old wheat, which leaves the old book too high and the new one too low. The head miller is warned of it beforehand, but not if the sheet is handed in afterwards.

The reviews also found these, which remain. [REVIEWS.md](REVIEWS.md) has an input for each.
- **The board** gives no sign of a withdrawn load, which only the silo's own screen lists. A card's "Measured" time may be that of a depth that was set aside. "Sheets not yet accepted" leaves out those of earlier fills and of silos that are out of use.
- **The mill's total and estimate** leave out all the wheat in a silo whose readings conflict, and name that silo.
- **The estimate is offered for the book** even while a load is waiting. If the book is corrected to it and that sheet is then accepted, the load may be in the book twice.
- **A correction that moves to the new wheat** keeps its amount, so the new book may not say what was typed. The dialog gives that amount first.
- **An open settings form** is saved to whichever fill is then the present one, even if the silo was emptied or an emptying was taken back meanwhile, so long as that fill's settings are the same.
- **A time that's typed in the minute of an emptying** puts the sheet in the old fill, even if the new one has a sheet from that minute.
- **Text that runs from right to left,** such as a wheat's name in Arabic, can jumble the figures that follow it on its line. So can a mark that changes the direction of writing, in any text but a person's or a silo's new name.
- **Names** that were saved before a check was added may still look like others. So may one that's nearly another's, or that uses letters from another alphabet.
- **An invitation** still works after the head miller who sent it has been demoted or disabled, and People doesn't say who sent it.

## Finding your way
- share/ has the arithmetic, which the server and the page both use. Start at share/overlap.stet.
- src/ is the server. src/records.stet has what's saved, and src/state.stet and src/changes.stet have its rules. src/access.stet says who may do what. src/fill_sheets.stet finds a fill's sheets, src/ledger.stet turns them into readings, and both are proved against src/meaning.stet. src/backdating.stet finds a fill's changes in the logbook.
- proofs/found/ has the proofs that took a long search. `stet prove` writes it.
- site/src/ is the page, with a file for each screen. site/src/basis_watch.stet stops a press that rests on something that has changed.

The page uses Stet's look, data table, dialogs, menus, toasts, tooltips, avatars and icons. Stet has no part for charts, so the chart and the silos are drawn by hand. It leaves out extra/zoomable, since the chart has at most 30 bars and fits a phone, and tabs and the combobox, since a silo's screen reads from top to bottom and a hand picks a silo from the board.

## Putting it online
Stet's pages are experimental, and `stet doc KNOWN.pages` lists their known bugs.

For a hosting service, run `stet release --verify --target x86_64-linux-gnu` and then `stet deploy docker`, which adds a Dockerfile and out/backup. Ship everything in out/, and give it these settings. `stet doc DEPLOY BACKUPS` has the rest.
- HOST=0.0.0.0 serves other machines, and PORT is 8080 by default. HOSTS lists the names that people call it by, separated by commas, such as notes.example.com or a router's nas.lan or nas.fritz.box. The server refuses any other, apart from an address or a local name such as localhost.
- STET_BEHIND_PROXY=https says that a proxy in front of it handles TLS. With no proxy, as on a local network, set it to `none`. Passwords and cookies then travel unencrypted.
- DATA is the folder that it saves in, which has to be on a disk that lasts. After the first start, set DATA_THERE=1, so that it won't start empty if that disk is missing. Back it up with `out/backup --from FOLDER --to NEW_FOLDER`, and never with cp.
- ADMIN_EMAIL and ADMIN_PASSWORD add a head miller. Use an address that's yours, since its mail can reset the password. If no head miller can sign in, a new address adds another.
- SMTP is the mail relay's HOST:PORT, and SMTP_LOGIN is user:password@HOST if it needs a login. MAIL_FROM is the sender's address, and SITE_URL is where a mail's links lead. Nobody can be invited without these. To try a built server on your own machine, SMTP=log prints the mail instead.
