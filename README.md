# Waiting for the Kiln

A community pottery's shelf list. Members list their pots, and the app builds each kiln load in layers by height, starting with the pot that has waited longest. Pots share a load if they're of one kind, bisque or glaze, and their ranges of temperature meet. The technician starts loading, which holds the plan still, stacks the kiln from a drawing and a sheet, can change its temperature to another that its pots accept, confirms the load, and later marks it unloaded. Members see when their turn will come and which shelf their pots are on, and get an email when they're out.

    ADMIN_EMAIL=you@example.com ADMIN_PASSWORD=a-long-password stet run --watch

Open http://127.0.0.1:8081, sign in as that admin, and measure the kiln. An admin can do all that a technician can, and makes technicians under People. Admins can demote or disable each other. Anyone can join with a code that's mailed to them, and `stet run` prints the mail. It needs Node 22.15 or later.

**Fit goes by area alone.** Pots' areas are added up, and not laid out, so a tray of 60 by 6 cm is planned for a shelf of 400 cm², however narrow that is. The technician should enter the area that's really usable, and set aside a pot that won't go in.

**The kinds of older pots and loads are a guess.** Those from before kinds were recorded count as bisque if they're at 1000 °C, and as glaze otherwise, and those pots accept only their own temperature. Makers of waiting pots can correct that by editing them. Take a backup before you upgrade, since an earlier release can't open the data afterward.

[NOTES.md](NOTES.md) has the rules.

## What's proved
`stet prove` shows these, with four limits:
- **They're about the server, and go by the numbers that it was sent.** Apart from its two questions below, the page is only tested. That includes working out an area from a width and a depth, and sending back the load that the technician was looking at.
- **They don't rule out a crash.** They're about the requests that the server answers.
- **They take the saved data to be in order when the server starts.** It isn't checked then, even if another release saved it.
- **They take Stet's own libraries on trust,** such as the store and signing in. That each person has the right role is only tested.

**Of the planner, for any kiln and any queue** (src/planner.stet):
- A proposal includes the oldest waiting pot that fits. Its pots are of one kind, and all accept its temperature. Of the temperatures that they share, that's the nearest to what the oldest prefers.
- It stays within the kiln's height, its number of shelves and each shelf's area. Each shelf is as tall as its tallest pot, and no taller than those above it.
- It has only pots that are waiting, each of them once.
- No pot is left out if it suits the load's kind and range, and could join a shelf, or have a new one, with nothing else moved. A load still isn't always the fullest possible.
- No pot is left waiting while a newer one of its kind goes in that's at least as tall, needs at least as much area, and has a range that lies within its own.
- Listing more pots never takes one out of the proposal. A change in the middle of the queue can.

**Of proposing, loading and confirming** (src/loads.stet):
- The proposal that people are sent has just the planner's shelves and pots, with each pot's saved name, measurements and maker. Each pot's maker asked for its kind and accepts its temperature. There is one whenever the kiln has been measured and a pot that fits is waiting.
- Starting to load holds just the plan that the technician saw, with its kind, temperature, shelves and pots. It's accepted if the kiln is empty, nothing is being loaded and that plan is still the proposal, and otherwise refused.
- The held load that people are sent has its saved kind and temperature, and its shelves in their order, with just the pots that are still being loaded and no empty shelf.
- A technician's change of temperature is accepted just when the load that they saw is still held, at the temperature that they saw, and all the pots still in it accept the new one. The load then has the new temperature, with the same kind, shelves and pots. No pot or firing changes, and a refused change leaves the load as it was.
- Confirming records the load that the technician saw, at the temperature that they saw. It's accepted just when that's the held load as it is now.
- Stopping returns just the held pots to the queue, and records no firing.

These are proved of today's requests, so a new way to load the kiln would need the same claims. It's only tested that changing the temperature and stopping mail nobody, and that a large plan gets past the limit on a request's size.

**Of the other requests about pots** (src/pots.stet, src/shelf_list.stet, src/loads.stet, src/people.stet):
- Listing, editing, removing, collecting, setting aside, putting back and unloading are accepted whenever the rules allow them and the screen was up to date, and each saves what was asked for. The exception is an edit that says that the pot must still fit. That's also refused just when it would take the pot from fitting the kiln to not fitting.
- An edit never overwrites a newer one, and a pot is only put back if the request has the reason that it's now set aside for.
- A member is refused a new pot just when they have 200 waiting, being loaded or set aside.
- Disabling a member sets aside just their pots that are waiting or being loaded, as "Account disabled". Enabling them changes no pot.

**Of the page's questions,** on every screen (site/src/app.stet):
- It never asks the server to disable someone unless a question has been answered yes since the press.
- Every edit that it sends says that the pot must still fit, unless a question has been answered yes since the press. So no pot is edited there from fitting to not fitting without one.

What the questions say, that they're about the right person or pot, and that nothing else asks are only tested. Someone who calls the server without the page isn't asked.

**Of what members are told** (src/firings.stet, src/pots.stet, src/whereabouts.stet, src/forecast.stet):
- The load in the kiln and each firing's own page are sent the saved load's kind, temperature, shelves and pots. The log's rows and the mail are only tested.
- A member's own list has only their pots. Each comes with its load's temperature once it's being loaded or has been fired, and with none before.
- A pot is said to be set aside, being loaded, in the kiln, ready or collected just when it is, and the shelf that's given for it is the one that it's on. The forecast puts a pot in the next load just when it's in the proposal. That's proved of the code that works these answers out. That the lists give it the right load and show its answers is only tested.

**Of every change to the saved data,** whichever route or job makes it (src/rules.stet). These are also checked each time that a change is saved:
- Only its owner edits or removes a pot, and only while it's waiting or set aside.
- A pot joins the back of the queue in its lister's name, and keeps its owner and its place. It isn't edited from not fitting to fitting once a load has been confirmed since it was listed. If the latest load is from a release that didn't record tickets, that goes by the clock.
- Only a technician sets a pot aside or puts one back. The one exception is that the server may itself set aside the pots of a member whom an earlier release disabled, once.
- Only its owner collects a pot, once it's out of the kiln.
- A member is only recorded as disabled with none of their pots waiting or being loaded, and none is then put back. That they can't list more rests on their being signed out, which is only tested.
- Only a technician measures, loads or unloads the kiln, and it holds one load at a time. It isn't measured while it's being loaded.
- Loading starts with the oldest pot that fits, and only with pots that were waiting. No pot joins later, and one only leaves by being set aside, unless loading stops for them all.
- Only a technician changes a load's temperature, and only while it's being loaded.
- A confirmed load is exactly what loading started with, less the pots set aside since. It has the same kind, and the temperature that it was last held at. It then never changes, except to be unloaded once.

**Of the saved data as a whole** (src/records.stet). These are true of a new studio, and every change keeps them true:
- No pot is in two loads, or twice in one.
- Only the latest load can be in the kiln, and no pot is being loaded meanwhile.
- A load's pots stay saved as they were measured.
- No pot is held or recorded in a load of the other kind, or at a temperature outside its range. This rests on the check below, which is made each time that a load is saved.

## What's checked as it runs
A load's kind, temperature, height and area are checked against its pots each time that one is saved, by any route. So are the limits on each measurement, name and note, and that a pot's preferred temperature is in its range.

## What's only tested
`stet test --scripts` covers the rest:
- That pots of a similar height share a shelf, that an older pot is offered the place of a newer one of another shape or range, that age decides between pots whose ranges don't meet, why a pot is said not to fit, and each pot's turn beyond the next load.
- That a load of 7,000 tiny pots is planned quickly.
- That the lists of pots have the right rows, and that the shelf list leaves out a disabled member's. One test runs drawn steps and crashes on both the server and a plain list of pots, and compares them after each step.
- That data from before kinds opens with the guesses above. src/earlier_data has a store that the last release wrote.
- The rows of the log of firings, measuring the kiln, accounts and roles, and setting aside the pots of members whom an earlier release disabled.
- All that the page shows, including the area that it works out from a ruler's measurements, the range that a load's pots share, the shelf list's counts, what a new form copies, the step from the proposal to the drawing and the sheet, and that it sends back the plan and the temperature that the technician saw.
- That a width, depth or diameter that can't be used blanks the area, keeps its text and stops its form. One test draws what's typed and pressed in each form.
- That a right-to-left name doesn't reorder the numbers beside it. The sheet is measured in Chromium. Elsewhere, and in the mail, it's tested that the name is marked as separate.
- That typed text wraps on each screen, and that a pot's kind and range fit a phone. Those tests need Chromium.
- The mail, including one that's delayed until its pots have been collected.
- Lost replies, crashes, and people acting at once.
- That every route but those for joining, signing in and resetting a password refuses visitors, and that no reply gives a member someone's email address. For signing in, that's only tried on an address that has been invited. Pots and firings are open to every member, so no table is private.

## The code
src/ is the server, site/ is the page, and share/ is for both. Start with src/planner.stet, then src/state.stet for the data and src/access.stet for who may do what. After changing a saved type, run `stet accept`.

The page uses Stet's look, icons, data table, dialogs, toasts and tooltips. A member's own pots and a load's sheet are lists and not data tables, since their grouping and order are fixed.

## Putting it online
Stet's pages are experimental, and `stet doc KNOWN.pages` lists their known bugs.

For a hosting service, run `stet release --verify --target x86_64-linux-gnu` and then `stet deploy docker`, which adds a Dockerfile and out/backup. Ship everything in out/, and give it these settings. `stet doc DEPLOY BACKUPS` has the rest.
- HOST=0.0.0.0 serves other machines, and PORT is 8080 by default. HOSTS lists the names that people call it by, separated by commas, such as notes.example.com or a router's nas.lan or nas.fritz.box. The server refuses any other, apart from an address or a local name such as localhost.
- STET_BEHIND_PROXY=https says that a proxy in front of it handles TLS. With no proxy, as on a local network, set it to `none`. Passwords and cookies then travel unencrypted.
- DATA is the folder that it saves in, which has to be on a disk that lasts. After the first start, set DATA_THERE=1, so that it won't start empty if that disk is missing. Back it up with `out/backup --from FOLDER --to NEW_FOLDER`, and never with cp.
- ADMIN_EMAIL and ADMIN_PASSWORD add an admin. Use an address that's yours, since its mail can reset the password. If no admin can sign in, a new address adds another.
- SMTP is the mail relay's HOST:PORT, and SMTP_LOGIN is user:password@HOST if it needs a login. MAIL_FROM is the sender's address, and SITE_URL is where a mail's links lead.
