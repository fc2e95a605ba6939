# Reviews

## 2027-01-09, at 9ad48fd

### Bug: a depth that the form can't read is dropped, and the pot is saved with the wrong area
- **Input.** In "List a pot", going down the form: Name `Tray`, Height `5`, Width `10`, Depth `30 cm`. Press Stoneware, and then "Add to the queue". A depth of `30,5` (in an English browser) or `30.125` does the same, and so does the Bisque button.
- **Right answer.** The pot isn't listed until the depth is corrected, or it's listed at 300 cm². NOTES.md says that changing the width or depth "blanks [the area] if there's none to work out". The area is blanked for a width of `12,5` or a diameter of `45 cm`.
- **What it did.** The area showed 100, which is 10 by 10. Pressing Stoneware emptied the Depth field, with no message, and the pot was listed at 100 cm². Four such trays, which need 1,200 cm², were proposed for one shelf of 400, as "400 of 400 cm²". The wrong listing was seen both in a scene and in Chromium against the built server.
- If no usual firing is pressed after the depth is typed, the area is still wrong, but saving is refused with "This isn't valid." The kiln's form is like that too: a width of `50` and a depth of `30,5` show 2500 cm².

### For the owner to decide
These follow README.md or NOTES.md, but could hurt someone.
1. **A load's temperature can't be changed if any of its pots has no range.** A mug at 1222 °C is refused 1220, which is the ticket's own example. A range is optional, the usual firings clear it, and older pots have none. Its maker can't add one while it's being loaded. So the technician may run 1220 anyway, and the log and the mail then say 1222. This is the open question in NOTES.md.
2. **A typing slip can cost a pot its place.** Once a load has been confirmed since a pot was listed, editing its height from 10 to 100 is accepted, under "It keeps its place in the queue". Editing it back to 10 is refused by rule 7, so it has to go to the back.
3. **An older bisque pot that isn't at exactly 1000 °C counts as glaze,** as at 950, 999 or 1060. It can then share a load with glazed pots, and the page doesn't say that its kind was guessed.
4. **Fit goes by area alone.** A tray of 60 by 6 cm is put in the next load for shelves of 400 cm².
5. **Any stranger with an email address can join,** and then sees every maker's name and pots, and can list 200 of their own. share/joining.stet can require an invitation.

### What else was tried, with no bug found
- **Changing the temperature, in scenes:** odd numbers, a reload, a lost reply, a long outage and a hidden tab. With the form or the question open, another technician changed the load, confirmed it, or stopped and started again. No load was confirmed at a temperature that the question hadn't given.
- **6,000 random steps by five people on the built server,** with 150 firings and 12 kills. After each step, a separate script checked the oldest pot, the kiln's limits, kinds, ranges and each card's temperature.
- **10,000 waiting pots:** the lists and starting a load of 5,525 each took under 0.7 s on the built server.
- **Accounts:** joining or inviting with an address that's invited, taken or disabled, a technician inviting over an admin's invitation, and being demoted with a form open.
- **The page:** one pot edited or removed in two tabs, odd addresses, 600 random steps, and a phone's width.

## 2027-01-09, a second review, at a90efb4

**No new bug was found.** The code hasn't changed since the review above, so its bug and its five questions still stand.

### For the owner to decide
These follow NOTES.md, but could hurt someone.
1. **One press of Disable takes a member's pots off the load that's being stacked, and Enable doesn't undo it.** Nothing asks first. With four pots held, disabling Bo and enabling Bo at once left two held, and Bo's two set aside. They can't rejoin unless loading is stopped and started again. If they're already in the kiln and the load is confirmed, the log and the mail leave them out.
2. **A maker isn't mailed when their pot is set aside.** They only find out by opening the page, and the pot misses every load until a technician puts it back.
3. **A maker whose mailbox is full may never hear that their pots are out.** When the relay answered 552, the mail was given up after one try. Only the server's log says so.

### Cosmetic
- A maker's name in a right-to-left script gets between the height and its unit on a load's sheet. For `דנה` and a pot of 11 cm, Chromium draws the 11 first, then the name, and then "cm".

### What was tried
All of this was on the built server, and the page in Chromium, unless it says scenes.
- **Mail over SMTP:** international and mixed-case addresses, and pots named with emoji, line breaks or a lone dot. Six deferred mailboxes didn't hold up the others, and a deferred mail came after five minutes.
- **Upgrading from the first release's own build** (95ff383), with a load in the kiln, a disabled member and a mail still to send. Nothing was lost, and the mail was sent.
- **The data folder:** a second server on it is refused, and so is a journal with its latest writes cut off.
- **The limits in NOTES.md:** 10,000 mixed pots with the longest names and notes in emoji made a plan of 20 MB, which was started, changed, confirmed and unloaded in under 2 s a request. The kiln's page opened in 1.5 s with 2,000 pots, and in 8 s with 10,000.
- **A long history:** after 1,500 firings of 40 pots, the log and a member's list each took 0.03 s.
- **The shelf list:** searching, sorting, filters and pages, with a comma in a maker's name, and with rows leaving a later page or a filter.
- **The forms:** decimal points and commas in six locales, and typing while the list changes. In scenes, unreadable ends of a range, Cancel or a reload before "List another", and a second try after a lost reply.
- **A technician's own slow or lost change of temperature,** followed by Cancel and confirming, in scenes. No load was confirmed at a temperature that the question hadn't given.
- **Accounts:** an ADMIN_EMAIL that's already a member's, nine tabs at once, and Back after signing out. In scenes, expired invitations, deleting an accepted one, and a session that ends with a form open.

**Not tried:** `stet deploy docker` and out/backup, which need Stet's extra tools. `stet release --verify` passed, but couldn't verify without them.
