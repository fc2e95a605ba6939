# Reviews

## 2027-01-09, at 9ad48fd

### Bug: a depth that the form can't read is dropped, and the pot is saved with the wrong area
- **Input.** In "List a pot", going down the form: Name `Tray`, Height `5`, Width `10`, Depth `30 cm`. Press Stoneware, and then "Add to the queue". A depth of `30,5` (in an English browser) or `30.125` does the same, and so does the Bisque button.
- **Right answer.** The pot isn't listed until the depth is corrected, or it's listed at 300 cm². NOTES.md says that changing the width or depth "blanks [the area] if there's none to work out". The area is blanked for a width of `12,5` or a diameter of `45 cm`.
- **What it did.** The area showed 100, which is 10 by 10. Pressing Stoneware emptied the Depth field, with no message, and the pot was listed at 100 cm². Four such trays, which need 1,200 cm², were proposed for one shelf of 400, as "400 of 400 cm²". The wrong listing was seen both in a scene and in Chromium against the built server.
- If no usual firing is pressed after the depth is typed, the area is still wrong, but saving is refused with "This isn't valid." The kiln's form is like that too: a width of `50` and a depth of `30,5` show 2500 cm².

### For the owner to decide
These follow README.md or NOTES.md, but could hurt someone.
1. **A load's temperature can't be changed if any of its pots has no range.** A mug at 1222 °C is refused 1220, which is the ticket's own example. A range is optional, the usual firings clear it, and older pots have none. Its maker can't add one while it's being loaded. So the technician may run 1220 anyway, and the log and the mail then say 1222. This is the open question in NOTES.md.
2. **A typing slip can cost a pot its place.** Once a load has been confirmed since a pot was listed, editing its height from 10 to 100 is accepted, under "It keeps its place in the queue". Editing it back to 10 is refused by rule 7, so it has to go to the back.
3. **An older bisque pot that isn't at exactly 1000 °C counts as glaze,** as at 950, 999 or 1060. It can then share a load with glazed pots, and the page doesn't say that its kind was guessed.
4. **Fit goes by area alone.** A tray of 60 by 6 cm is put in the next load for shelves of 400 cm².
5. **Any stranger with an email address can join,** and then sees every maker's name and pots, and can list 200 of their own. share/joining.stet can require an invitation.

### What else was tried, with no bug found
- **Changing the temperature, in scenes:** odd numbers, a reload, a lost reply, a long outage and a hidden tab. With the form or the question open, another technician changed the load, confirmed it, or stopped and started again. No load was confirmed at a temperature that the question hadn't given.
- **6,000 random steps by five people on the built server,** with 150 firings and 12 kills. After each step, a separate script checked the oldest pot, the kiln's limits, kinds, ranges and each card's temperature.
- **10,000 waiting pots:** the lists and starting a load of 5,525 each took under 0.7 s on the built server.
- **Accounts:** joining or inviting with an address that's invited, taken or disabled, a technician inviting over an admin's invitation, and being demoted with a form open.
- **The page:** one pot edited or removed in two tabs, odd addresses, 600 random steps, and a phone's width.
