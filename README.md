# Waiting for the Kiln

A community pottery's shelf list. Members list their pots, and the app builds each kiln load in layers by height, starting with the pot that has waited longest. The technician loads from a drawing and a sheet, confirms the load, and later marks it unloaded. Members see when their turn will come and which shelf their pots are on, and get an email when they're out.

    ADMIN_EMAIL=you@example.com ADMIN_PASSWORD=a-long-password stet run --watch

Open http://127.0.0.1:8081, sign in as that admin, and measure the kiln. An admin can do all that a technician can, and makes technicians under People. Admins can demote or disable each other. Anyone can join with a code that's mailed to them, and `stet run` prints the mail. It needs Node 22.15 or later.

[NOTES.md](NOTES.md) has the rules, and the questions that the spec left open.

## What's proved
`stet prove` shows these, taking Stet's own libraries on trust.

**Of the planner, for any kiln and any queue** (src/planner.stet):
- A load includes the oldest waiting pot that fits, and never mixes temperatures.
- It stays within the kiln's height, its number of shelves and each shelf's area, and each shelf is as tall as its tallest pot.
- It has only pots that are waiting, each of them once.
- No shelf is taller than one above it.
- No pot of its temperature is left out if it could join a shelf, or have a new one, with nothing else moved.
- Listing more pots never takes one out of the load.

**Of the proposal and its confirmation** (src/loads.stet):
- The proposal that people are sent has just the planner's shelves and pots, with each pot's saved name, measurements and maker. There is one whenever a pot that fits is waiting.
- The load that's saved has just the shelves and pots of the plan that the technician sent back. That's accepted if the kiln is empty and the plan is still the proposal, and otherwise refused.

**Of the other mutations** (src/pots.stet, src/shelf_list.stet, src/loads.stet):
- Listing, editing, removing, collecting, setting aside, putting back and unloading are accepted whenever the rules allow them and the screen was up to date. Each saves what was asked for, and those about a pot change no other pot.
- A member is refused a new pot just when they have 200 waiting or set aside.

**Of what members are told** (src/firings.stet, src/whereabouts.stet, src/forecast.stet):
- A firing that they're sent has the saved load's shelves and pots.
- A loaded pot's shelf is the one that it's on, and it's ready to collect just when its load has been unloaded.
- A pot's turn is the next load just when it's in the proposal.

**Of every change to the saved data** (src/rules.stet):
- Only its owner edits or removes a pot, and only until its load is confirmed.
- A pot joins the back of the queue in its lister's name, and keeps its owner and its place.
- Only a technician sets a pot aside, and only they or its owner put it back. Only its owner collects it, once it's out of the kiln.
- Only a technician measures, loads or unloads the kiln, and it holds one load at a time.
- A confirmed load includes the oldest pot that fitted, and only pots that were waiting. It then never changes, except to be unloaded once.
- So, however long the studio runs, no pot is in two loads, only the latest load can be in the kiln, and a load's pots stay saved as they were measured (src/records.stet).

A load's temperature, height and area are also checked each time that one is saved.

## What's only tested
`stet test --scripts` covers the rest:
- That pots of a similar height share a shelf. A load isn't always the fullest possible.
- That the server accepts what it should, and that the page sends back the plan that it showed.
- All that the page shows, including the step from the proposal to the drawing, the sheet and each pot's turn.
- The mail, lost replies, crashes, and people acting at once.
- That visitors see nothing, and members see no email addresses. Pots and firings are open to every member, so no table is private.

## The code
src/ is the server, site/ is the page, and share/ is for both. Start with src/planner.stet, then src/state.stet for the data and src/access.stet for who may do what. After changing a saved type, run `stet accept`.

The page uses Stet's look, icons, data table, dialogs, toasts and tooltips. A member's own pots and a load's sheet are lists and not data tables, since their grouping and order are fixed.

## Putting it online
Stet's pages are experimental, and `stet doc KNOWN.pages` lists their known bugs.

For a hosting service, run `stet release --verify --target x86_64-linux-gnu` and then `stet deploy docker`, which adds a Dockerfile and out/backup. Ship everything in out/, and give it these settings. `stet doc DEPLOY BACKUPS` has the rest.
- HOST=0.0.0.0 serves other machines, and PORT is 8080 by default. HOSTS lists the names that people call it by, separated by commas, such as notes.example.com or a router's nas.lan or nas.fritz.box. The server refuses any other, apart from an address or a local name such as localhost.
- STET_BEHIND_PROXY=https says that a proxy in front of it handles TLS. With no proxy, as on a local network, set it to `none`. Passwords and cookies then travel unencrypted.
- DATA is the folder that it saves in, which has to be on a disk that lasts. After the first start, set DATA_THERE=1, so that it won't start empty if that disk is missing. Back it up with `out/backup --from FOLDER --to NEW_FOLDER`, and never with cp.
- ADMIN_EMAIL and ADMIN_PASSWORD add an admin. Use an address that's yours, since its mail can reset the password. If no admin can sign in, a new address adds another.
- SMTP is the mail relay's HOST:PORT, and SMTP_LOGIN is user:password@HOST if it needs a login. MAIL_FROM is the sender's address, and SITE_URL is where a mail's links lead.
