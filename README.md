# How Full Is the Silo

A web app for a flour mill, written in Stet. Mill hands measure the empty depth above the wheat, and hand it in with the weights moved in and out. The head miller accepts or returns each sheet. Every accepted depth becomes a range of weights, earlier ranges are carried forward through the movements, and the app states where they all overlap. That range narrows as readings come in, and shows up a book figure that can't be right. When the ranges don't overlap, it names two readings that conflict, and states no range at all.

[NOTES.md](NOTES.md) has the rules, and the questions that the brief left open.

## Starting it

    ADMIN_EMAIL=you@example.com ADMIN_PASSWORD='a long password' stet run --watch

Open http://127.0.0.1:8081 and sign in with those, as the head miller. Add a silo, and invite the hands under People. `stet run` prints the mail that it would send them, with the link for choosing a password. Nobody can join without an invitation, so with no settings the server starts, but has no account to sign in to. A head miller can make others, and any of them can demote or disable the rest.

    stet prove --thorough
    stet test --thorough --scripts              # needs Node 22.15 or later, and Chromium
    stet test src/busy_mill.tests --browser     # checks that the main screens fit a phone

## What's proved
`stet prove` shows these for every input. They say nothing about a sum that's too large for 64 bits, which stops the request.

- **A depth's range** holds the weight of every level that's within the measuring error, and is rounded outward by less than 10 kg (share/gauge.stet).
- **The stated range is exactly the overlap** of a list of readings, carried forward, without those that are set aside. If they have no overlap, there's no range, and the two that are named really conflict (share/overlap.stet).
- **Honest readings never conflict.** If each one's range held the true weight and the weights moved are right, the stated range holds the true weight now. A newer reading never widens the range.
- **A book figure** is called possible exactly when it's in the stated range and isn't below zero. The amount that it's said to be off by is the least that it can be (share/standing.stet).
- **No mutation breaks these rules,** which are also checked on every save (src/state.stet):
  - Only the head miller changes a silo, which includes its settings, its emptyings and corrections to its book. Only they accept or return a sheet, or set a reading aside.
  - Only its author writes a sheet's figures. New figures always wait for the head miller, and an accepted sheet's don't change.
  - Nothing is measured or emptied in the future.
  - No silo or sheet is deleted, every change to a sheet adds a line to its history, and no line of a history or a logbook is changed.
- **A sheet's history** is only opened for the head miller, or for the person that it was saved for.

## What's only tested
- Making that list of readings: finding a silo's sheets since it was last empty, putting them in order, and taking each one's figures. src/ledger.tests compares the whole server with a plain model of this.
- Adding up the book figure, and the mill's total.
- That each person can do what they should be able to, that a history is saved for its sheet's author, and that no reply gives a hand another's email address or the reason for another's returned sheet.
- Screens that are out of date, people who act at once, lost replies and crashes.
- All that the page shows. Its tests read back the figures, the drawings and the chart.

The app can't know whether the weight per meter, the measuring error or a weight moved is true. A range is as honest as those are.

## Finding your way
- share/ has the arithmetic, which the server and the page both use. Start at share/overlap.stet.
- src/ is the server. src/records.stet and src/state.stet have what's saved and its rules, src/access.stet says who may do what, and src/ledger.stet turns a fill's sheets into readings.
- site/src/ is the page, with a file for each screen.

The page uses Stet's look, data table, dialogs, menus, toasts, tooltips, avatars and icons. Stet has no part for charts, so the chart and the silos are drawn by hand. It leaves out extra/zoomable, since the chart has at most 30 bars and fits a phone, and tabs and the combobox, since a silo's screen reads from top to bottom and a hand picks a silo from the board.

## Putting it online
Stet's pages are experimental, and `stet doc KNOWN.pages` lists their known bugs.

For a hosting service, run `stet release --verify --target x86_64-linux-gnu` and then `stet deploy docker`, which adds a Dockerfile and out/backup. Ship everything in out/, and give it these settings. `stet doc DEPLOY BACKUPS` has the rest.
- HOST=0.0.0.0 serves other machines, and PORT is 8080 by default. HOSTS lists the names that people call it by, separated by commas, such as notes.example.com or a router's nas.lan or nas.fritz.box. The server refuses any other, apart from an address or a local name such as localhost.
- STET_BEHIND_PROXY=https says that a proxy in front of it handles TLS. With no proxy, as on a local network, set it to `none`. Passwords and cookies then travel unencrypted.
- DATA is the folder that it saves in, which has to be on a disk that lasts. After the first start, set DATA_THERE=1, so that it won't start empty if that disk is missing. Back it up with `out/backup --from FOLDER --to NEW_FOLDER`, and never with cp.
- ADMIN_EMAIL and ADMIN_PASSWORD add a head miller. Use an address that's yours, since its mail can reset the password. If no head miller can sign in, a new address adds another.
- SMTP is the mail relay's HOST:PORT, and SMTP_LOGIN is user:password@HOST if it needs a login. MAIL_FROM is the sender's address, and SITE_URL is where a mail's links lead. Nobody can be invited without these. To try a built server on your own machine, SMTP=log prints the mail instead.
