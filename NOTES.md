# Notes

## Open questions about the spec
None.

## Rules that must always hold
Who may see what:
1. Nobody outside a house's family sees or changes anything in it. That includes the site's admins.
2. I can't see anyone else's entries for a room until I've finished my own. That covers the counts, the ranking, the inventory and the download too. It goes for organizers as well, who finish a room, even with an empty list, before they see or link anything in it.
3. Nobody else sees what I'm typing until I finish, so a half-typed list isn't in the inventory.
4. Only an organizer sees the invitation link.

Who may do what:

5. Only I can add, change or remove my entries, and only I can finish my list.
6. Finishing can't be undone, and a finished entry is never changed or lost. I can add more in another pass.
7. Only an organizer changes the house, its rooms and its family, links entries, undoes links or values objects.
8. A house always has an organizer, though nobody runs it while its only one is disabled.
9. A room that someone has begun can't be removed.

What's counted:

10. Linked entries count as one object, and every entry is in exactly one object. Entries from different rooms can be linked, and the object counts once, in the room where it was first listed.
11. Unlinking restores the originals, with the values that they had before they were linked.
12. Someone who lists the same object twice counts as one person remembering it. An entry from a later pass counts like any other.
13. Rooms are ranked by the share of their objects that only one person recalled, with the highest first.

What a linked object is worth:

14. Linking never raises the total, and if any part was on the claim with a price, so is the linked object.
15. Linking and then undoing that link leaves every object, value, total and ranking as it was.
16. Nothing that was written only about entries I may not see is shown to me.
17. A price or left-off mark that I see is never replaced by a value from someone who couldn't see it. This is about saving a value. A link may drop a price that its maker can't see, which README.md gives as a limit.
18. People who have finished the same rooms see the same values and total.

What one account can do to the rest:

19. Whatever one account saves, a 512 MB server goes on taking other families' entries.

What's sent to the insurer:

20. Once an instalment is recorded, the standing lines are exactly the ready objects, one line each, with their names, quantities and prices. So all the differences add up to the inventory's total.
21. A recorded instalment reads the same until it's taken back, whatever else changes.
22. Instalments show me no words or figures from a room that I haven't finished. That covers "Sent" and the balance too, so someone who can't see every recorded instalment gets no balance.

What has come back:

23. Only an organizer changes what has been paid.
24. The balance is exactly "Sent" less "Paid so far", and is the same on the Claim screen and on "Your houses".

What mustn't reach the insurer, or leave the claim, by mistake:

25. With "Send without relatives' details" on, an object's new or changed row in the next instalment has no details.
26. No instalment is recorded with a date before the fire date that heads it.
27. My link never takes more off the total that I see than I agreed to, even if someone changes a price meanwhile.

## Other rules that a user would notice
- Anyone with an account can start a house, and becomes its organizer. A house can't be deleted.
- README.md has the limits on what an account can save. A refusal names the limit, saves nothing and keeps what was typed. Whatever is already past a limit still opens, and can be corrected, finished, unlinked or undone.
- A house that I started counts toward my limit even if I'm removed from it, and so do my entries there. Links, values and turned-down matches from before there were limits aren't counted.
- Any list within the limits can be finished, and only as it was shown.
- Anyone who has the invitation link can join as a relative. Replacing the link, or removing someone, ends the old one.
- An organizer can make another relative an organizer, or remove them, but can't change or remove themselves.
- Someone who is removed loses all access. The lists that they finished stay in the inventory, and those rooms still name them. A half-typed one is never shown, unless they join again and finish it.
- The whole family sees who has begun or finished each room, but not how much they've typed. The Rooms and Inventory screens name whoever has a half-typed list.
- A list can't be finished while a new entry or a correction is typed but not saved.
- On a later pass, the page asks for only what isn't listed yet.
- Two rooms in a house can't have the same name.
- Rooms with the same share are ranked by how many objects only one person recalled, and then in the house's order. A room with no objects isn't ranked.
- A ranked room says "Probably a lot more" from a share of two thirds, "Probably some more" from one third, and otherwise "Well remembered". If only one person has listed anything there that's on the claim, it says that instead. That goes by where each entry was typed, even if its object counts in another room.
- An object is called by its first entry, unless an organizer describes it.
- An object's value has an option, "Send without relatives' details", which starts off. With it on, the object has no details in the inventory, its printout and download, or the next instalment. The room's list and the value dialog still show them. Wherever details are typed, the page says that the insurer may read them.
- An organizer can leave an object off the claim, as when it survived. It's then out of the totals, the ranking and the download.
- Possible matches are only suggestions, from the words that two objects in a room share. An object that's left off the claim is suggested like any other, and marked, unless both are left off. Nothing is linked until an organizer says so. One that's turned down goes for everyone, in each room where that organizer sees both objects.
- The download keeps each room's rows together. After its total, it has a row for each room that I haven't finished, and then one for each that I have where someone has a half-typed list, with their names. Both go in the house's order.
- The inventory's ticks last through searching, sorting and folding, and the link bar counts and names those that are out of view too. "Select all" ticks, or unticks, only the rows that are shown, and "Clear" clears every tick. An object that leaves the table, as when it's left off the claim, loses its tick.
- A printout has every object that's on the claim, in the screen's order, whatever is searched for or folded there.
- A room's list and its matches show each object's price, with its quantity if that isn't 1, even if it's left off the claim.
- On a phone, the inventory's first object is on the first screen. Its names and details wrap, and nothing there scrolls sideways, down to 360 wide.
- The date of the fire can't be before 1900, or in the future by the device's calendar. It can be corrected after an instalment, even to a day after that was sent. One that's already saved isn't tested again, so it doesn't stop the other details from being saved.
- Changing the currency doesn't convert any value or what has been paid, and is refused while there's an instalment.

Linked objects, whose *parts* are the objects that went into the link, in the order that their first entries were typed:
- Linking throws no value away. Until a linked object is given one of its own, it takes its quantity, price and left-off mark together from one part: the first that's on the claim and has a price, or else the first that's left off, or else the first with a quantity other than 1. It takes that part's description, or failing that, the first that any part has. It's sent without details if any part is. The order of ticking makes no difference.
- The page asks first just when a link would lower the total that I see, whether by ticks or by "Same object". It names the object whose price stays, with its amount, and says how far the total falls. Cancelling links nothing, and keeps the ticks. So does a refusal, which comes if the fall has grown meanwhile. If it has shrunk, the link is made.
- The link bar counts what's ticked, and its names end in "…" if they're cut.
- Unlinking an entry doesn't reorder the parts. Each reader's order goes by the entries that they may see.
- A value is given only to the entries that its giver sees. The latest value wins, unless the one before it has a price or is left off, and was only for entries that the new giver can't see. Whoever may see both then keeps the earlier one, whole, and whoever may see only the new one gets that.
- The value dialog names each value that has been passed over since the one that it shows, apart from any that a later one of those replaced.
- A value that was saved before that rule replaces whatever came before it. It's kept from later ones like any other.
- A value that was given to a linked object counts only while the object still has one of the entries that it was given to, and only for someone who may see one of those. An entry that ends up alone has its own earlier value.
- Saving a value unchanged gives nothing. Otherwise it gives all that the dialog shows, even a borrowed description. So if the organizer sees the object's entries in several rooms, the dialog says who will see it.
- A value dialog closes if its object is linked into an earlier one, and stays closed if that's undone.
- On a room's list, an organizer can press "Undo last link" on a linked object. Its parts come back, each with the entries and value that it had just before that link. Entries that were unlinked meanwhile stay out, and a link that no longer joins anything is passed over. Pressing it on a part goes back another link.
- Undoing passes over a link that only added entries the organizer can't see, and that hidden part comes back as an object of its own.
- Undoing and unlinking may discard, unasked, a value that the organizer can't see.
- Neither gives away a hidden entry's words or figures. A value may hint that there's a hidden link, as when it stays on an entry that seems to be alone.
- The page asks first whenever unlinking or undoing would discard a value that the organizer may see, even one that another value is covering. It says that the value may be discarded, since it can stay on a hidden link. It also asks before unlinking takes a valued object fully apart.
- Objects that were linked before parts were recorded count as made from single entries.

Instalments, in which an object is *ready* if it's on the claim with a price, even 0:
- A sent line has a number, and follows one entry: the first that its object had when the line was new. It *stands* until it's withdrawn, and its number isn't reused.
- The next instalment's rows go by line number. A standing line whose entry's object isn't ready is "Withdrawn". A ready object with several keeps the lowest, N, and the others are withdrawn as "Same as line N". The one that it keeps is "Changed" if its name, quantity or price isn't as last sent, and nothing else is a change, not even sending it without details. A ready object with none is "New", and those take the next numbers, from 1, in the inventory download's order.
- A withdrawn line's row is as last sent, even its details, with a quantity of 0. A changed one has its object's room and details as they are now.
- To see the next instalment, I must have finished every room that anyone has, even someone who has since been removed. The Claim screen then says how many objects await a price, and its "Claim so far" counts the next instalment as if it were sent. It names the half-typed lists to the whole family, even in a room that nobody has finished.
- The inventory's screen and printout then show each object's lowest standing line too. An object that has none, such as one that's still to be sent, has no number. The inventory's download has no line numbers.
- A recorded instalment needs only the rooms that anyone had finished when it was recorded. Otherwise I see just its number, its date and the rooms that I must finish.
- An organizer who sees the next instalment can record it as sent. That's refused if it has no rows, or if its rows, their currency or its number aren't those that were shown. Instalments are numbered from 1.
- An instalment's date is today unless it's changed, and can't be before 1900, or in the future by the device's calendar. One before the house's fire date gets "That's before the fire.", and the same day is fine. It may be earlier than the last one's. Instalments that were recorded before these rules keep their dates.
- An organizer who may see the latest instalment can take it back, after confirming, as if it had never been recorded. That's refused if the latest is no longer the one that they were shown, even if it has the same number.
- Whoever may see a recorded instalment can open, print and download it, and has a "Download" button for it in the Claim screen's list. It's headed by the house's name, claim number and fire date as they were, its number and its date. It ends with the sum of its differences, and that sum over all instalments up to it. Its printout has every row, whatever is searched for.
- In an instalment's download, words that a spreadsheet would run or convert get a `'` before them. That includes a house named "=1+1" and a claim number such as 007.
- The Claim screen says to record an instalment first and then download it, and reminds organizers to link duplicates before recording, since unlinked entries are each sent.
- On a phone, an instalment's row takes five lines at most, unless long words or amounts wrap. On a laptop, its status stays on one line.

Payments:
- "Paid so far" is one amount for the house, from 0 to 10,000,000 with two decimals at most, and starts at 0. Anything else is refused, even a blank. It needs no instalment, can be more than was sent, and stays when an instalment is taken back. No download has it.
- It isn't from any room, so the whole family sees it, and any organizer can change it, whichever rooms they've finished. A change is refused if another organizer has changed it meanwhile, and theirs is shown. As on the other forms, I then press "Keep mine" or "Use theirs" before I can save again.
- "Sent" is the sum of the recorded instalments' amounts, without the next one. The balance reads "Still owed", even at 0, or "Paid ahead", with no minus sign, if it's negative.
- The Claim screen begins with those three figures. "Your houses" has the balance under each house's name, unless the house has no instalment and nothing paid. Both follow other people's changes.
- If there's a recorded instalment that I may not see, both screens tell me to finish its rooms, in place of "Sent" and the balance. They don't say whether it's owed or paid ahead.
