# Reviews

## 2027-01-09, at 541bac4
There are two small bugs. I found no wrong sum, and no leak or lost data beyond the gaps that README.md and NOTES.md name.

### Bugs
1. **The date of the fire can be tomorrow.**
   - Input: at 15:00 on 2027-03-01, on a device set to UTC, an organizer enters 2027-03-02 as "Date of the fire" and presses "Save details".
   - Right answer: "That date hasn't come yet." NOTES.md says that this date can't be in the future, and "Date sent" refuses the same date on the same device.
   - What it did: it said "The details are saved." The instalment that she then recorded downloads with `Date of fire,2027-03-02` above `Date sent,2027-03-01`. It does refuse 2027-03-03.
2. **An instalment's row can take six lines on a narrow phone.** This is only cosmetic.
   - Input: in a house that uses CHF, record "Diamond engagement ring", with the details "Platinum, appraised in 2019", at 12,000. Change it to 25,000, record that, and open instalment 2 on a phone of 360 by 800.
   - Right answer: five lines at most, as the ticket and NOTES.md say, since no words wrap.
   - What it did: six lines, with the figures on three. It takes five at 375 and 390 wide, and in USD or CAD.

### For the owner to decide
I tried each of these. README.md or NOTES.md allows them all, but they could hurt a family. The worst come first.
1. **Undoing a link can erase a price for good, with no warning.** Ann links Bo's "Ring" and "Gold ring" in the Kitchen to Cy's "Diamond ring" in the Bedroom. Cy, an organizer who has finished only the Bedroom, prices it at $5,000, and Ann records that. Bo, an organizer who has finished only the Kitchen, presses "Undo last link". He's asked nothing, none of the three entries has a price afterward, and the next instalment withdraws $5,000. Should the price stay with the entry that it was given to?
2. **Linking can cut a price that the linker can't see.** With README.md's ring and band, once the ring has been sent, the next instalment has "Changed", "Band", $5.00, and a difference of -$4,995.00. Nobody is told why, and nothing is named as passed over. Should Ann be warned before she records it?
3. **Some of the family get no balance,** which is the open question in NOTES.md. A relative who joins after instalment 1 gets only "Paid so far". One who had the balance loses it when an instalment needs a room that they haven't finished. The quick way to get it is to finish that room with an empty list, which spoils their turn at remembering it.
4. **A house is stuck while its only organizer is disabled.** A relative can't enter a payment, and an admin can't make anyone else an organizer.
5. **An instalment can be dated long before the fire.** 2026-03-01 was recorded for a fire on 2026-11-02. So was 0027-01-09, which the list shows as "Jan 9, 27". Correcting a date means taking back that instalment and every later one.
6. **Pricing a linked object can share words from a hidden room.** Ann describes a Garage entry, links it to the Kitchen's "Kettle", and then enters only a price. Cy, who hasn't finished the Garage, now reads that description. The dialog does say who will see it.

### What I tried
I used the built server, Chromium and `stet eval`, and these all behaved:
- **Payments:** odd amounts in five locales, and straight to the server. Eight saves at once. Another organizer's save before a press, a double click, a reload, or a retry after being offline. A relative, a stranger and an admin. Eight more tabs following a change, and `kill -9` during a stream of payments.
- **Instalments:** changed, withdrawn and "Same as line 1" rows on a phone and a laptop. Formulas, quotes, line breaks and HTML in the downloads. Numbers that name no instalment. A balance of $100 trillion, which was right to the cent on both screens.
- **Lists and links:** double clicks on "Same object", "Different" and "Remove". Rooms with names that are nearly alike. A room of 4,800 entries, whose screens each opened within 2 s. Quick typing with a delay of 1 s, where the page didn't take one entry, and said so.
- **Rule 19, at 512 MB:** another family's entries were never refused while one account held about 10,000 of the longest entries and read them 24 at a time. Nor were they during 2,500 rounds of linking, valuing and unlinking one object, though the data folder briefly passed 2 GB. A room of 10,000 made-up entries of 50 to 100 words each took 21 s to rank, or timed out, which held up only that account.

I didn't try an upgrade from an earlier release's data, a damaged data folder, or a real mail relay.
