# Notes

## Open questions about the spec
None.

## Rules that must always hold
A load, whether it's proposed, being loaded or confirmed:
1. Includes, as it's proposed, the oldest waiting pot that fits the kiln.
2. Has pots of one kind, bisque or glaze, and is fired at one temperature, which is in every pot's range.
3. Is never taller than the kiln, where each shelf is as tall as its tallest pot.
4. Never has more on a shelf than the shelf has area for.
5. Has only pots that were waiting when it was proposed, each of them once, as their owners measured them.

A pot:

6. Can only be edited or removed by its owner, and not while it's being loaded or once its load is confirmed.
7. Joins the back of the queue, in the name of whoever listed it. Nobody can change its owner or its place. Once any load has been confirmed since it was listed, it can't be edited from not fitting the kiln to fitting.
8. Is only set aside by a technician, or as the server starts if an earlier release disabled its maker. Only a technician puts it back, and never while its maker is disabled. If the reason has changed since they saw it, they're asked to look again.
9. Is fired once, and only collected by its owner, after the kiln has been unloaded.

The kiln:

10. Is only measured, loaded and unloaded by a technician, and isn't measured while it's being loaded. Only a technician changes a load's temperature, and only while it's being loaded.
11. Holds one load at a time. Loading only starts when it's empty and nothing is being loaded.
12. Is loaded with just what the technician saw, at the temperature that they saw, both when they start loading and when they confirm. If that has changed, they're asked to look again.
13. Fires only a held load, which is exactly the proposal that loading started with, less the pots set aside since. No pot joins it, even one that's put back. Its kind is the one that loading started with, whichever pots go. So is its temperature, unless a technician changes that.
14. Keeps its record: a confirmed load never changes, except to be marked unloaded, once.

The page:

15. Works an area out from just the measurements that were typed.
16. Never disables anyone without a question first.
17. Never edits a pot from fitting the kiln to not fitting without a question first. That goes by the kiln as it is when the edit reaches the server.

## Who may see and do what
- **A visitor** sees only the forms to join and sign in.
- **A member** sees the shelf list, the kiln and past firings, with each pot's maker and note. They list, edit, remove and collect their own pots. They never see anyone's email address.
- **A technician** is a member who also runs the kiln, sets pots aside and puts them back, and invites and disables members. They can't edit anyone else's pot.
- **An admin** is a technician who also gives out roles.

## Other rules
- Anyone who confirms an email address can join, and two members may have the same name. share/joining.stet can require an invitation instead.
- Heights are whole centimeters, areas are square centimeters, and temperatures are whole °C, from 500 to 1400.
- A pot is for a bisque or a glaze firing, and a new form has neither chosen. It has a temperature that its maker prefers, and may have a lowest and a highest, both included. The preferred one has to be in that range. A blank end means the preferred temperature, and follows it when that's edited.
- The form's Bisque button chooses bisque, and the other three choose glaze. Each sets its temperature and clears the range.
- "List another" and "Fire again" copy a pot's kind, temperature and range. But "Fire again" on a bisque pot chooses glaze, and leaves the temperatures blank.
- Each pot gets the next ticket number, and the lowest ticket is the oldest. A number is never used again.
- The forms can work an area out from a width and a depth, or a shelf's from its diameter, each to two decimals. A pot's is rounded up and a shelf's down. Changing one of those replaces the area, and blanks it if there's none to work out. A blank depth means the same as the width.
- A width, depth or diameter that's typed but can't be used blanks the area, and none is worked out until it's changed. Its text stays, the form isn't saved even if an area is typed by hand, and trying to save says at the field what it takes.
- Each shelf takes up the kiln's spacing as well as its tallest pot's height. The spacing can be 0.
- A pot that doesn't fit the empty kiln keeps its place, holds nobody up, and its owner is told why.
- An edit keeps a pot's place, even if it changes the kind, the temperature or the range. If rule 7 refuses one, its maker is told to remove the pot and list it again.
- Saving an edit that stops a pot from fitting asks first, whether it's waiting or set aside, and even if no load has been confirmed. The question gives each limit that it's over, and warns of rule 7. Declining saves nothing, and leaves the form as it was typed. No other edit asks, and nor does listing a pot.
- A pot that can't be fired is set aside, with a reason that everyone sees. It isn't waiting then, and gets its old place when it's put back. Its maker is told to ask a technician for that, and can still edit or remove it.
- The oldest pot sets the load's kind, and the others of that kind are offered a place, oldest first. One can join only if some temperature suits both it and every pot already in. Age decides, even if another choice would fill the kiln better.
- A pot that there's no room for is passed over, and doesn't narrow the load's range. If the load is then restacked for a later pot, it's offered any gap that this opens, and then that pot's own place. Both offers come before the later pot narrows the range, so an older pot that gets room keeps out a later one whose range doesn't meet its own.
- No pot is left out of a gap that it fits, if it could join by kind and range. None is left waiting while a newer one of its kind goes in that's at least as tall and as wide, and whose range lies within its own.
- Listing a pot never takes another out of the proposal, though it can change the temperature. But a pot can lose its place in it if another is edited, removed, set aside or put back.
- Of the temperatures that all its pots accept, a proposal has the nearest to what its oldest pot prefers.
- Cards, the shelf list and a load's sheet give each pot's kind, temperature and any range. The shelf list can be searched by kind. It sorts and filters temperatures by the preferred one.
- The shelf list counts its pots that aren't set aside, by kind: bisque and then glaze, leaving out a kind that has none.
- Every load gives its kind and temperature, as do the question before confirming, the log and the mail. A proposal also gives the range that its pots share, if that's more than one temperature. Once a pot is being loaded or has been fired, its card gives its load's temperature too.
- A load has no more shelves than the studio owns. They're numbered from the bottom, and the tall pots go on top: no shelf of a proposal is taller than one above it. A load that's on record keeps the order that it was confirmed in.
- Everyone sees a held load as "Being loaded". Its pots stay on the shelf list, with their shelves, and the next load is proposed from the others.
- Setting aside a pot that's being loaded takes just that one off, even the oldest. The shelves keep their order, and each is as tall as its tallest remaining pot. An emptied shelf goes, and those above are renumbered. If no pot is left, loading stops.
- Any technician can change a held load's temperature, any number of times, to one that all the pots still in it accept, since the maker knows what the clay and glaze can take. A pot that has been set aside has no say, even once it's put back. Nothing else changes, and nobody is mailed. A refusal names a pot that doesn't accept it.
- A change of temperature is refused if the load's has changed since the technician saw it, and they're asked to look again. A pot that's set aside meanwhile doesn't stop it.
- Any technician can confirm a held load, or stop loading. Stopping asks first, returns its pots to their old places, forgets any change of temperature, uses no firing number and mails nobody. A screen that's behind can't stop, change or confirm a later loading, even of the same pots.
- A waiting pot's turn is estimated up to 8 loads ahead, as if nothing else were listed.
- A second firing is a new pot, with a new ticket.
- When the kiln is unloaded, each maker gets one email that lists their pots, unless they've been disabled. After a crash it may come twice.
- A mail that can't be sent is tried again for three days, unless the relay refuses it for good, as it may for a full mailbox. It lists only the pots that haven't been collected by then, and isn't sent if that's none.
- Disable always asks first, with the person's name and email address, and says what it does to their pots and that enabling them won't undo that. Enable doesn't ask.
- Disabling a member sets aside their pots that are waiting or being loaded, as "Account disabled". Those already set aside keep their reasons, and confirmed loads are untouched. Their pots are left off the shelf list until they're enabled, and are still set aside then. If an earlier release disabled them, this is done when the server starts.
- A member can have up to 200 pots waiting, being loaded or set aside, so that one account can't slow the planner down for everyone.
- A load can be started and confirmed if its plan is under 30 MB, which has room for 10,000 pots with the longest names and notes.
- A person's or a pot's name never reorders a ticket number or a measurement beside it, whatever its script. That goes for the mail too.
- Whatever people type wraps to fit the screen, even if it has no spaces.
