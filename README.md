# How Full Is the Silo

This web app tells a flour mill how much wheat is in each silo, and shows up a book figure that can't be right.

A mill hand measures the empty depth above the wheat, and hands it in on a *sheet* with the weights that were moved in and out. The head miller accepts or returns each sheet. A tape can't weigh wheat, so the app turns each accepted depth into a range of weights, which is a *reading*. It carries the earlier readings forward through the weights moved, and states where they all overlap, with one figure as an *estimate* for the stocktake. If they don't overlap, it names two that conflict, and states nothing. When the head miller declares a silo empty, a new *fill* begins, with no readings.

## Starting it
The app is written in Stet. Run this in the project's folder:

    ADMIN_EMAIL=you@example.com ADMIN_PASSWORD='a long password' stet run --watch

Open http://127.0.0.1:8081, and sign in with that address and password. You're now the head miller. Nobody can join without an invitation, so without those two settings a new server has no account to sign in to.

## An example
The head miller can hand in sheets too, so you can try this alone.

**1. Add a silo.** Press **Add a silo**, and type these. Leave the other fields blank.

| Field | Type |
|-|-|
| Name | `North` |
| Height (m) | `20` |
| Weight per meter (t) | `40` |
| Measuring error (± m) | `0.25` |
| Opening book figure (t) | `400` |

Press **Add silo**. North's screen says "No reading yet", and gives a book figure of "400.00 t".

**2. Hand in a sheet.** Press **Hand in a sheet**, and type `10.00` under "Empty depth (m)". The form says "That means 390.00 – 410.00 t", since the wheat stands 10 m high, give or take 0.25 m. Press **Hand in**.

**3. Accept it.** Open **Inbox**, press **Accept**, and go back to **Silos**. North's card says:

    390.00 – 410.00 t
    About 400.00 t
    Book 400.00 t
    The book can be right

**4. Narrow the range.** Suppose that 40 t has now gone out. Press **Hand in** on North's card. Type `11.40` under "Empty depth (m)" and `40` under "Moved out (t)". The form says "That means 334.00 – 354.00 t". Press **Hand in**, and open **Inbox**, which says:

    It fits. The range would be 350.00 – 354.00 t, 16.00 t narrower.
    The book would be too high by at least 6.00 t.

The first reading, less the 40 t, allows 350 to 370 t. Only the weights from 350 to 354 t fit both.

**5. See that the book can't be right.** Press **Accept**, and go back to **Silos**. The card now says:

    350.00 – 354.00 t
    About 352.00 t
    Book 360.00 t
    Too high by at least 6.00 t

Press **North** to see the working. Its screen says "The book can't be right. It's at least 6.00 t more than the silo can be holding." You can correct the book there, under **Manage**.

At a real mill, invite the hands under **People**. Each is mailed a link for choosing a password, and `stet run` prints that mail instead of sending it. A head miller can make others, and any of them can demote or disable the rest. If your wheat packs unevenly or your scales aren't exact, set the silo's *tolerances*, which widen its ranges to allow for that. [NOTES.md](NOTES.md) has the exact rules.

## What's proved
`stet prove` shows these for every input. They cover the server and the arithmetic, but not the screens. They trust the store and the sign-in, and say nothing about a sum that's too large for 64 bits, which stops the request.

- **A reading** holds every weight that its depth could mean, within the measuring error and the tolerance on the weight per meter.
- **The stated range** is exactly the overlap of the fill's readings, carried forward, without those that are set aside. If there's no overlap, the two that are named really conflict. One step is checked on every call instead: that the store gives each sheet once, and in order.
- **Honest sheets** never conflict, and their range holds the true weight. Sheets are honest if every figure is within its error or tolerance, the fill has one true weight per meter, and each load is on just the first accepted sheet that was measured after it moved.
- **Raising a tolerance** never rules out a weight that was in the stated range.
- **The book figure** is the opening figure, plus the accepted weights in, less those out, plus the corrections. It's called possible exactly when it's in the stated range, and is neither below zero nor more than the silo holds. Correcting it moves no range, and an emptying loses and doubles nothing in the book.
- **An estimate** is halfway along the part of the range that the silo could hold, rounded down to 10 kg. The mill's total adds up those parts, and its estimate adds up the silos' estimates. Picking the silos that are in use is only tested.
- **Every sheet** belongs to exactly one fill, and its weights are either counted or listed for that fill's screen as not counted.
- **Only the head miller** changes or empties a silo, corrects its book, accepts or returns a sheet, or sets a reading aside. The server only accepts a sheet if it hasn't changed since their screen showed it.
- **Only its author** writes a sheet's figures, and an accepted sheet's don't change. Only its author and the head miller are shown its history.
- **No change** puts a depth below the floor, measures or empties anything in the future, or moves a sheet later past another of its silo's that isn't withdrawn.
- **Nothing is lost.** No silo or sheet is deleted, and every change to a sheet adds a line to its history. No line of a history or a logbook is ever changed.

The rules about who may change what, and what a change may do, are also checked on every save. They say nothing of rows that were saved before a rule was added.

## What's only tested
- Everything that the page reads and shows is only tested, and so is the example above.
- So are the warnings, the words of each refusal, the note on what accepting a sheet would do, and which fill gets each change in a backdated emptying. Three people make random moves in src/ledger.tests, which compares the server with a plain model after each.
- So are the accounts and who may see them, and that data from before the tolerances still opens. The rules about names are checked on every save.
- So are the other checks for a screen that's out of date, signing in again, lost replies, crashes and people who act at once. The tests try each race in only a few orders, and `stet test FILE --for 30s` tries many more.

These commands run the proofs and the tests:

    stet prove --thorough
    stet test --thorough --scripts              # needs Node 22.15 or later, and Chromium
    stet test src/busy_mill.tests --browser     # checks that the main screens fit a phone

## Limits
The app can't know whether the weight per meter, the measuring error, a tolerance or a weight moved is true. A range is as honest as those are. The true weight may be anywhere in it, and nothing says that it's near the estimate.

**Nor can it know which sheet a load belongs on.** It says where to count from, and warns where a load may be missed or counted twice, but people have to act on that. So honest figures can still give a range that misses the true weight, in these ways:
- A load's sheet is waiting, returned or withdrawn.
- A late sheet has a load that the next one has too, or a sheet is moved earlier past another, and both are accepted as they are.
- An emptying is taken back, and the first sheet since it isn't returned for the loads that it lacks.
- A hand is correcting a sheet when another arrives. Their form names the new sheet if it's the one before or after theirs, but they're only stopped if theirs would pass it.
- A sheet spans an emptying. It goes whole into the new fill, even if its weight out was the last of the old wheat, which leaves the old book too high and the new one too low. The head miller is warned of it beforehand, but not if the sheet is handed in afterwards.

It also has these smaller limits:
- **The board** gives no sign of a withdrawn load, which only the silo's own screen lists. A card's "Measured" time may be that of a depth that was set aside, so an old estimate can look fresh. "Sheets not yet accepted" leaves out those of earlier fills and of silos that are out of use.
- **The mill's total and estimate** leave out all the wheat in a silo whose readings conflict, and name that silo.
- **The estimate is offered for the book** even while a load is waiting. If the book is corrected to it and that sheet is then accepted, the load may be in the book twice.
- **A correction that moves to the new wheat** keeps its amount, so the new book may not say what was typed. The dialog gives that amount first.
- **An open settings form** is saved to whichever fill is then the present one, even if the silo was emptied or an emptying was taken back meanwhile, so long as that fill's settings are the same.
- **A time that's typed in the minute of an emptying** puts the sheet in the old fill, even if the new one has a sheet from that minute.
- **Text that runs from right to left,** such as a wheat's name in Arabic, can jumble the figures that follow it on its line. So can a mark that changes the direction of writing, in any text but a person's or a silo's new name.
- **Names** that were saved before a check was added still work, and may look like others or not show at all. No screen lets the head miller rename a person. A new name isn't refused for being nearly another's, or for using letters from another alphabet.
- **An invitation** still works after the head miller who sent it has been demoted or disabled, and People doesn't say who sent it.

## Changing it
[AGENTS.md](AGENTS.md) says where the code and the tests of each rule are.

The page uses Stet's look, data table, dialogs, menus, toasts, tooltips, avatars and icons. Stet has no part for charts, so the chart and the silos are drawn by hand. It leaves out extra/zoomable, since the chart has at most 30 bars and fits a phone, and tabs and the combobox, since a silo's screen reads from top to bottom and a hand picks a silo from the board.

## Putting it online
Stet's pages are experimental, and `stet doc KNOWN.pages` lists their known bugs.

For a hosting service, run `stet release --verify --target x86_64-linux-gnu` and then `stet deploy docker`, which adds a Dockerfile and out/backup. Ship everything in out/, and give it these settings. `stet doc DEPLOY BACKUPS` has the rest. Neither the Dockerfile nor a backup has been tried with this app.
- HOST=0.0.0.0 serves other machines, and PORT is 8080 by default. HOSTS lists the names that people call it by, separated by commas, such as notes.example.com or a router's nas.lan or nas.fritz.box. The server refuses any other, apart from an address or a local name such as localhost.
- STET_BEHIND_PROXY=https says that a proxy in front of it handles TLS. With no proxy, as on a local network, set it to `none`. Passwords and cookies then travel unencrypted.
- DATA is the folder that it saves in, which has to be on a disk that lasts. After the first start, set DATA_THERE=1, so that it won't start empty if that disk is missing. Back it up with `out/backup --from FOLDER --to NEW_FOLDER`, and never with cp.
- ADMIN_EMAIL and ADMIN_PASSWORD add a head miller. Use an address that's yours, since its mail can reset the password. If no head miller can sign in, a new address adds another.
- SMTP is the mail relay's HOST:PORT, and SMTP_LOGIN is user:password@HOST if it needs a login. MAIL_FROM is the sender's address, and SITE_URL is where a mail's links lead. Nobody can be invited without these. To try a built server on your own machine, SMTP=log prints the mail instead.
