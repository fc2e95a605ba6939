# Notes

## Open questions about the spec
- **Should the proposal hold still while the kiln is being loaded?** Here it follows the shelf list until it's confirmed, so a pot that's listed, edited or set aside meanwhile can restack it, and the load that's really in the kiln can then no longer be confirmed. The technician is warned if their screen stayed open, but not after a reload or after setting a pot aside themselves. They could then confirm a pot that they never put in, and its maker would be told that it was fired. A "start loading" step would prevent that, but would lock pots before the confirmation, which the spec doesn't provide for.
- **What if the oldest pot can't be fired,** because it's damp, cracked or missing? Every load has to include it, so it would block the kiln. Here the technician can set a pot aside, with a reason that everyone sees. It then isn't waiting, and gets its old place back when it's returned. Its maker can return it without asking, even if the reason is "wrong clay". The alternative is that only a technician can.
- **Does "a shelf is as tall as its tallest piece" leave room for the shelf itself?** Here the kiln has a spacing for that, which is counted once for each shelf. It can be 0.
- **Does editing a pot send it to the back?** Not here, so that nobody is punished for correcting a measurement. But a member can list a pot that's too tall to hold a place, and later edit it into one that they made today, which then goes first and sets the temperature. The alternative is a new ticket when the temperature changes, or when a pot that didn't fit is made to.
- **Should a pot that was passed over get a gap that newer pots open?** Here it does, which fills the kiln better. But that place depends on those newer pots, so in rare cases it's lost when one of them is edited, removed, set aside or put back. src/planner.tests has an example. If it never got the gap, no newer pot could affect it at all, but it would always wait for another load.
- **Who is a member?** Here it's anyone who confirms an email address. share/joining.stet can require an invitation instead. With open joining, a stranger can fill the queue with pots that don't exist, 200 for each address, and can take another member's name. Disabling them leaves those pots in the queue, and a technician has to set each aside, after which it stays on the shelf list for good. Should disabling set them all aside?
- **Is area enough to say that a pot fits?** Here it is, as the spec has it, so a tray of 60 by 6 cm is planned for a shelf of 400 cm², however narrow. The alternative is to save widths and depths.

## Rules that must always hold
A load, whether it's proposed or confirmed:
1. Includes the oldest waiting pot that fits the kiln.
2. Never mixes temperatures.
3. Is never taller than the kiln, where each shelf is as tall as its tallest pot.
4. Never has more on a shelf than the shelf has area for.
5. Has only pots that were waiting, each of them once, as their owners measured them.

A pot:

6. Can only be edited or removed by its owner, and only until its load is confirmed.
7. Joins the back of the queue, in the name of whoever listed it. Nobody can change its owner or its place.
8. Is only set aside by a technician, and only put back by a technician or its owner. If the reason has changed since they saw it, they're asked to look again.
9. Is fired once, and only collected by its owner, after the kiln has been unloaded.

The kiln:

10. Is only measured, loaded and unloaded by a technician.
11. Holds one load at a time.
12. Is loaded with just what the technician saw. If the proposal has changed, they're asked to look again.
13. Keeps its record: a confirmed load never changes, except to be marked unloaded, once.

## Who may see and do what
- **A visitor** sees only the forms to join and sign in.
- **A member** sees the shelf list, the kiln and past firings, with each pot's maker and note. They list, edit, remove and collect their own pots. They never see anyone's email address.
- **A technician** is a member who also runs the kiln, sets pots aside, and invites and disables members. They can't edit anyone else's pot.
- **An admin** is a technician who also gives out roles.

## Other rules
- Heights are whole centimeters, areas are square centimeters, and temperatures are °C, from 500 to 1400. Two temperatures that differ by one degree are different.
- Each pot gets the next ticket number, and the lowest ticket is the oldest. A number is never used again.
- The forms can work an area out from a width and a depth, or a shelf's from its diameter, each to two decimals. A pot's is rounded up and a shelf's down. Changing one of those replaces the area, and blanks it if there's none to work out.
- Shelf area is added up, and not laid out, so the technician should enter the area that's really usable.
- A pot that doesn't fit the empty kiln keeps its place, holds nobody up, and its owner is told why.
- After the oldest pot, the others of its temperature are offered a place, oldest first. One that there's no room for is passed over. If the load is then restacked for a later pot, it's offered any gap that this opens, and then that pot's own place. No pot is left out of a gap that it fits, or while a newer one goes in that's at least as tall and as wide. A newer pot never pushes out one that has been given a place.
- A load has no more shelves than the studio owns. They're numbered from the bottom, and the tall pots go on top: no shelf is taller than one above it. A load that's on record keeps the order that it was confirmed in.
- A waiting pot's turn is estimated up to 8 loads ahead, as if nothing else were listed.
- A second firing is a new pot, with a new ticket.
- When the kiln is unloaded, each maker gets one email that lists their pots, unless they've been disabled. After a crash it may come twice.
- A mail that can't be sent is tried again for three days, unless the relay refuses it for good, as it may for a full mailbox. It lists only the pots that haven't been collected by then, and isn't sent if that's none.
- A disabled member's pots stay in the queue, and a technician can set them aside.
- A member can have up to 200 pots waiting or set aside, so that one account can't slow the planner down for everyone.
- A load can be confirmed if its plan is under 30 MB, which has room for 10,000 pots with the longest names and notes.
