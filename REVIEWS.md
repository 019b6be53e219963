# Reviews

## 2027-01-09, at 541bac4
There are two small bugs. I found no wrong sum, and no leak or lost data beyond the gaps that README.md and NOTES.md name.

### Bugs
1. **The date of the fire can be tomorrow.**
   - Input: at 15:00 on 2027-03-01, on a device set to UTC, an organizer enters 2027-03-02 as "Date of the fire" and presses "Save details".
   - Right answer: "That date hasn't come yet." NOTES.md says that this date can't be in the future, and "Date sent" refuses the same date on the same device.
   - What it did: it said "The details are saved." The instalment that she then recorded downloads with `Date of fire,2027-03-02` above `Date sent,2027-03-01`. It does refuse 2027-03-03.
2. **An instalment's row can take six lines on a narrow phone.** This is only cosmetic.
   - Input: in a house that uses CHF, record "Diamond engagement ring", with the details "Platinum, appraised in 2019", at 12,000. Change it to 25,000, record that, and open instalment 2 on a phone of 360 by 800.
   - Right answer: five lines at most, as the ticket and NOTES.md say, since no words wrap.
   - What it did: six lines, with the figures on three. It takes five at 375 and 390 wide, and in USD or CAD.

### For the owner to decide
I tried each of these. README.md or NOTES.md allows them all, but they could hurt a family. The worst come first.
1. **Undoing a link can erase a price for good, with no warning.** Ann links Bo's "Ring" and "Gold ring" in the Kitchen to Cy's "Diamond ring" in the Bedroom. Cy, an organizer who has finished only the Bedroom, prices it at $5,000, and Ann records that. Bo, an organizer who has finished only the Kitchen, presses "Undo last link". He's asked nothing, none of the three entries has a price afterward, and the next instalment withdraws $5,000. Should the price stay with the entry that it was given to?
2. **Linking can cut a price that the linker can't see.** With README.md's ring and band, once the ring has been sent, the next instalment has "Changed", "Band", $5.00, and a difference of -$4,995.00. Nobody is told why, and nothing is named as passed over. Should Ann be warned before she records it?
3. **Some of the family get no balance,** which is the open question in NOTES.md. A relative who joins after instalment 1 gets only "Paid so far". One who had the balance loses it when an instalment needs a room that they haven't finished. The quick way to get it is to finish that room with an empty list, which spoils their turn at remembering it.
4. **A house is stuck while its only organizer is disabled.** A relative can't enter a payment, and an admin can't make anyone else an organizer.
5. **An instalment can be dated long before the fire.** 2026-03-01 was recorded for a fire on 2026-11-02. So was 0027-01-09, which the list shows as "Jan 9, 27". Correcting a date means taking back that instalment and every later one.
6. **Pricing a linked object can share words from a hidden room.** Ann describes a Garage entry, links it to the Kitchen's "Kettle", and then enters only a price. Cy, who hasn't finished the Garage, now reads that description. The dialog does say who will see it.

### What I tried
I used the built server, Chromium and `stet eval`, and these all behaved:
- **Payments:** odd amounts in five locales, and straight to the server. Eight saves at once. Another organizer's save before a press, a double click, a reload, or a retry after being offline. A relative, a stranger and an admin. Eight more tabs following a change, and `kill -9` during a stream of payments.
- **Instalments:** changed, withdrawn and "Same as line 1" rows on a phone and a laptop. Formulas, quotes, line breaks and HTML in the downloads. Numbers that name no instalment. A balance of $100 trillion, which was right to the cent on both screens.
- **Lists and links:** double clicks on "Same object", "Different" and "Remove". Rooms with names that are nearly alike. A room of 4,800 entries, whose screens each opened within 2 s. Quick typing with a delay of 1 s, where the page didn't take one entry, and said so.
- **Rule 19, at 512 MB:** another family's entries were never refused while one account held about 10,000 of the longest entries and read them 24 at a time. Nor were they during 2,500 rounds of linking, valuing and unlinking one object, though the data folder briefly passed 2 GB. A room of 10,000 made-up entries of 50 to 100 words each took 21 s to rank, or timed out, which held up only that account.

I didn't try an upgrade from an earlier release's data, a damaged data folder, or a real mail relay.

## 2027-01-09, at 9f69971
This looked where the review above didn't. There are two more small bugs, both on the page. I found no wrong sum, leak or lost data. The code hasn't changed since that review, so its bugs are still open.

### Bugs
1. **The inventory doesn't fit across a phone, so names and details are cut off.**
   - Input: finish a room with "Samsung stainless steel refrigerator with French doors and ice maker", and open the Inventory screen on a phone of 390 by 800.
   - Right answer: the name wraps, as it does on a laptop and in the room's own list.
   - What it did: the name ran off the screen after "French", along with its pencil. Details are cut off in the same way. The table scrolls sideways by 278 px, or 308 px on a phone of 360, even if its only object is "Toaster". Scrolling it to the end takes the tick boxes and every figure out of view.
2. **A site that's by invitation only tells relatives to create an account.**
   - Input: set `anyone_may_join` to false, as README.md advises, and open a house's invitation link with no account.
   - Right answer: say that the site's staff have to invite them first, since they can't create an account.
   - What it did: it said "You've been invited to help. Create an account, or sign in if you have one." There's no way to create one there, and nothing says whom to ask.

### For the owner to decide
I tried each of these. The docs allow them or say nothing, but they could hurt a family. The worst come first.
1. **Whatever a relative types as details goes to the insurer, and nobody can change it.** Bo finishes with "Gold necklace" and the details "Probably fake? Ask Mum". Ann links it to her own entry, describes it and prices it at $3,000. His words are then in the instalment's download. Her description replaces only the name, so to keep them out she has to unlink his entry. Nothing tells him that the insurer will read it. Should an organizer be able to reword the details?
2. **"Link as one object" doesn't show all that's ticked.** The bar stops after two lines, with no count or "…", and asks nothing. On a phone, I ticked a $5,000 ring and two entries for a $2,000 fridge. The bar read "Samsung stainless steel refrigerator + Big fridge with the", and the total fell to $2,000. "Select all" took a house of 4,800 objects from $60,192 to $12 in two presses. "Undo last link" brought that back, but it's only on a room's list. Should the bar give a count, and ask before it drops a price?
3. **Searching the inventory clears the ticks.** Search for "sofa", tick it, and search for "davenport", and the sofa is no longer ticked. So linking two names from different rooms takes scrolling between them, and duplicates that stay unlinked are both sent.
4. **A stranger who gets the invitation link leaves entries that stay for good.** One joined as "Bo", and the Family screen showed two rows that were just alike, with no address. He finished a list of 300 made-up entries. After he was removed, they were still in the inventory and its download, and the room ranked as "Probably a lot more". Each has to be left off in its own dialog, unless they're linked as one first.
5. **Any organizer can remove the person who started the house.** Ann made Bo an organizer, and he removed her, which took away her access to her own claim.
6. **Nine accounts can fill a server of 512 MB in 25 s,** with the longest entries. README.md warns of this. Another family's entry was refused then, though the next few were taken once the flood stopped. Disabling those accounts and restarting freed almost no memory, and an admin can't delete what they saved.

### What I tried
I used the built server and Chromium, and these all behaved:
- **Upgrades:** random links, values, unlinks and undos in eight houses, saved by d4b20ec, f10abad and 40db2bd, the last with instalments. I upgraded each directly, and also through all three in turn. Three organizers who had finished different rooms each kept the same inventory, ranking and instalment downloads. A tab that was open across an upgrade kept its typing, and asked for a reload.
- **Damaged data:** a journal that was cut short, emptied, deleted or had a bit flipped. The server refused to start, except that after `kill -9` it took a cut as a crash, and logged that. A linked data folder worked. When writes began to fail, it said so, and kept all 1,839 entries that it had accepted.
- **Mail:** an SMTP relay on this machine that refused, deferred, hung or was down, and a crash with a code still to send. Other people's mail wasn't held up. Odd addresses, a staff invitation, and a used link.
- **Accounts:** joining by a link on a phone, two people on one browser with the Back button, a session that ends while typing, and being demoted or removed with a dialog open. Two organizers demoting each other at once.
- **Values:** odd quantities and prices in English and German, a double press of "Save and next", and another organizer valuing or linking the object meanwhile.
- **A house of 4,800 entries by four people:** each value took under 1 s with five other tabs following, or about 3 s as a slow phone. Its inventory and an instalment printed to PDF within 13 s. A printout from dark mode was readable.

I didn't try `out/backup` or Docker, since `stet deploy` doesn't run on this machine. Nor did I try a relay with TLS or a login, a proxy, or any browser but Chromium.
