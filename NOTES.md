# Notes

## Open questions about the spec
None.

## Rules that must always hold
Who may see what:
1. Nobody outside a house's family sees or changes anything in it. That includes the site's admins, and someone who has been removed.
2. I can't see anyone else's entries for a room until I've finished my own. That covers the counts, the ranking, the inventory and the download too. It goes for organizers as well, who finish a room, even with an empty list, before they see or link anything in it.
3. Nobody else sees what or how much I'm typing until I finish, so a half-typed list isn't in the inventory.
4. Only an organizer sees the invitation link.

Who may do what:

5. Only I can add, change or remove my entries, and only I can finish my list.
6. Finishing can't be undone, and a finished entry is never changed or lost. I can add more in another pass.
7. Only an organizer changes the house, its rooms, its family or what has been paid, links entries, undoes links, values objects, or records or takes back instalments.
8. A house always has an organizer.
9. A room that someone has begun can't be removed.

What's counted:

10. Linked entries count as one object, and every entry is in exactly one object. Entries from different rooms can be linked, and the object counts once, in the room where it was first listed.
11. Unlinking restores the originals, with the values that they had before they were linked.
12. Someone who lists the same object twice counts as one person remembering it. An entry from a later pass counts like any other.
13. Rooms are ranked by the share of their objects that only one person recalled, with the highest first. Ties go by how many only one person recalled, and then in the house's order. A room with no objects isn't ranked.

What a linked object is worth:

14. Linking never raises the total, and if any part was on the claim with a price, so is the linked object.
15. Linking and then undoing that link leaves every object, value, total and ranking as it was.
16. Nothing that was written only about entries I may not see is shown to me, even by undoing or unlinking. A value may still hint that there's a hidden link, as when it stays on an entry that seems to be alone.
17. Saving a value never replaces a price or a left-off mark that its giver couldn't see. A value is given only to the entries that its giver sees, and the latest wins, unless the one before it has a price or is left off, and was only for entries that the new giver can't see. Whoever may see both then keeps the earlier one, whole, and whoever may see only the new one gets that.
18. People who have finished the same rooms see the same values and total.

What one account can do to the rest:

19. Whatever one account saves, a 512 MB server goes on taking other families' entries.

What's sent to the insurer, and what has come back:

20. Once an instalment is recorded, the standing lines are exactly the ready objects, one line each, with their names, quantities and prices. So all the differences add up to the inventory's total.
21. A recorded instalment reads the same until it's taken back, whatever else changes.
22. Instalments show me no words or figures from a room that I haven't finished.
    - The next one needs every room that anyone has finished, even someone who has since been removed.
    - A recorded one needs the rooms that anyone had finished when it was recorded. Until I've finished those, I see just its number, its date and those rooms.
    - "Sent" and the balance need every recorded one. Until then, the Claim screen and "Your houses" tell me to finish more rooms, and don't say whether it's owed or paid ahead. "Paid so far" isn't from any room, so the whole family sees it.
23. The balance is exactly "Sent" less "Paid so far", and is the same on the Claim screen and on "Your houses". "Sent" is the sum of the recorded instalments' amounts, without the next one.

What mustn't reach the insurer, or leave the claim, by mistake:

24. With "Send without relatives' details" on, an object has no details in the inventory, its printout and download, or a new or changed row of the next instalment. The room's list and the value dialog still show them.
25. No fire date or date sent is entered that's before 1900, or in the future by the device's calendar, and no instalment is recorded with a date before the fire date that heads it.
    - That gets "That's before the fire." The same day is fine, and so is one before the last instalment's.
    - The fire date can be corrected, even to a day after an instalment was sent. One that's already saved isn't tested again, so it doesn't stop the other details from being saved.
26. My link never takes more off the total that I see than I agreed to, even if someone changes a price meanwhile.
    - The page asks first just when a link would lower that total, whether by ticks or by "Same object". It names the object whose price stays, with its amount, and says how far the total falls.
    - Cancelling links nothing, and keeps the ticks. So does a refusal, which comes if the fall has grown meanwhile. If it has shrunk, the link is made.

## Other rules that a user would notice
Houses and families:
- A house can't be deleted, and no two of its rooms can have the same name.
- Changing the currency doesn't convert any value or what has been paid, and is refused while there's an instalment.
- Replacing the invitation link, or removing someone, ends the old link.
- An organizer can make another relative an organizer, or remove them, but can't change or remove themselves.
- The rooms that someone finished still name them after they're removed. A half-typed list of theirs is never shown, unless they join again and finish it.

Lists and the ranking:
- Each room has prompts to jog the memory. On a later pass, the page asks for only what isn't listed yet.
- Wherever details are typed, the page says that the insurer may read them.
- Any list within the limits can be finished, but only as it was shown, and not while a new entry or a correction is typed but not saved.
- The whole family sees who has begun or finished each room. The Rooms, Inventory and Claim screens name whoever has a half-typed list. The inventory does so for the rooms that I've finished, and the other two for every room.
- A ranked room says "Probably a lot more" from a share of two thirds, "Probably some more" from one third, and otherwise "Well remembered". If only one person has listed anything there that's on the claim, it says that instead. That goes by where each entry was typed, even if its object counts in another room.
- Possible matches are only suggestions, from the words that two objects in a room share, and can miss a pair in a room that repeats a word many times. An object that's left off the claim is suggested like any other, and marked, unless both are left off. One that's turned down goes for everyone, in each room where that organizer sees both objects.
- A room's list and its matches show each object's price, with its quantity if that isn't 1, even if it's left off the claim.

The inventory:
- An object is called by its first entry, unless an organizer describes it. "Send without relatives' details" starts off.
- An organizer can leave an object off the claim, as when it survived. It's then out of the totals, the ranking and the download.
- The download keeps each room's rows together. After its total, it has a row for each room that I haven't finished, and then one for each that I have where someone has a half-typed list, with their names. Both go in the house's order.
- Ticks last through searching, sorting and folding. The link bar counts and names them, even those that are out of view, and its names end in "…" if they're cut. "Select all" ticks, or unticks, only the rows that are shown, and "Clear" clears every tick. An object that leaves the table, as when it's left off the claim, loses its tick.
- A printout has every object that's on the claim, in the screen's order, whatever is searched for or folded there.
- If I may see the next instalment, the screen and the printout, but not the download, show each object's lowest standing line. An object that's still to be sent has none.
- On a phone, the first object is on the first screen. Names and details wrap, and nothing scrolls sideways, down to 360 wide.

Linked objects, whose *parts* are the objects that went into the link, in the order that their first entries were typed:
- Linking throws no value away. Until a linked object is given one of its own, it takes its quantity, price and left-off mark together from one part: the first that's on the claim and has a price, or else the first that's left off, or else the first with a quantity other than 1. It takes that part's description, or failing that, the first that any part has. It's sent without details if any part is.
- Neither the order of ticking nor unlinking an entry reorders the parts. Each reader's order goes by the entries that they may see.
- A value that was given to a linked object counts only while the object still has one of the entries that it was given to, and only for someone who may see one of those.
- Saving a value unchanged gives nothing. Otherwise it gives all that the dialog shows, even a borrowed description. So if the organizer sees the object's entries in several rooms, the dialog says who will see it.
- The value dialog names each value that rule 17 has passed over since the one that it shows, apart from any that a later one of those replaced. It closes if its object is linked into an earlier one, and stays closed if that's undone.
- On a room's list, an organizer can press "Undo last link" on a linked object. Its parts come back, each with the entries and value that it had just before that link, though entries that were unlinked meanwhile stay out. Pressing it on a part goes back another link. It passes over a link that no longer joins anything, or that only added entries the organizer can't see, and such a hidden part comes back as an object of its own.
- The page asks first whenever unlinking or undoing would discard a value that the organizer may see, even one that another value is covering. It says that the value may be discarded, since it can stay on a hidden link. It also asks before unlinking takes a valued object fully apart. Either may discard, unasked, a value that the organizer can't see.
- An object that was linked before parts were recorded counts as made from single entries. A value that was saved before rule 17 replaces whatever came before it, and is kept from later ones like any other.

Instalments, in which an object is *ready* if it's on the claim with a price, even 0:
- A sent line has a number, and follows one entry: the first that its object had when the line was new. It *stands* until it's withdrawn, and its number isn't reused.
- The next instalment's rows go by line number. A standing line whose entry's object isn't ready is "Withdrawn". A ready object with several keeps the lowest, N, and the others are withdrawn as "Same as line N". The one that it keeps is "Changed" if its name, quantity or price isn't as last sent, and nothing else is a change, not even sending it without details. A ready object with none is "New", and those take the next numbers, from 1, in the inventory download's order.
- A withdrawn line's row is as last sent, even its details, with a quantity of 0. A changed one has its object's room and details as they are now.
- With the next instalment, the Claim screen says how many objects await a price, and its "Claim so far" counts that instalment as if it were sent. The screen says to record an instalment first and then download it, and reminds organizers to link duplicates before recording, since unlinked entries are each sent.
- An organizer who sees the next instalment can record it, dated today unless they change that. It's refused if it has no rows, or if its rows, their currency or its number aren't those that were shown. Instalments are numbered from 1.
- An organizer who may see the latest instalment can take it back, after confirming, as if it had never been recorded. That's refused if the latest is no longer the one that they were shown, even if it has the same number.
- Whoever may see a recorded instalment can open, print and download it, and has a "Download" button for it in the Claim screen's list. It's headed by the house's name, claim number and fire date as they were, its number and its date. It ends with the sum of its differences, and that sum over all instalments up to it. Its printout has every row, whatever is searched for.
- In an instalment's download, words that a spreadsheet would run or convert get a `'` before them. That includes a house named "=1+1" and a claim number such as 007.
- On a phone, an instalment's row takes five lines at most, unless long words or amounts wrap. On a laptop, its status stays on one line.

Payments:
- "Paid so far" is one amount for the house, from 0 to 10,000,000 with two decimals at most, and starts at 0. Anything else is refused, even a blank. It needs no instalment, can be more than was sent, stays when an instalment is taken back, and is in no download.
- Any organizer can change it, whichever rooms they've finished. That's refused if another has changed it meanwhile, and theirs is shown. As on the other forms, I then press "Keep mine" or "Use theirs" before I can save again.
- The Claim screen begins with "Sent", "Paid so far" and the balance. That reads "Still owed", even at 0, or "Paid ahead", with no minus sign, if it's negative. "Your houses" has it under each house's name, unless the house has no instalment and nothing paid. Both follow other people's changes.

The limits that keep rule 19:

| An account can | Up to |
|-|-|
| Start houses | 10 |
| Join a house by invitation | Until it's in 100 |
| Add rooms to a house | 100 in that house |
| Have entries, across all houses | 10,000. Removing one that isn't finished frees its place |
| Link entries | 100,000 in all. A link counts each entry that the organizer sees in it |
| Value entries | 50,000 in all. A changed value counts each entry that it's given to |
| Turn down matches | 50,000 in all, counting one for each room that has both objects |
| Record instalments | 500 across all houses, with 100,000 rows and 20 MB of text between them. The text is each row's room, object and details. Taking one back frees its share |
| Save changes of any kind | 40,000 in 24 hours. The page tries again for half a minute before it says so |

- A refusal names the limit, saves nothing and keeps what was typed. Whatever is already past a limit still opens, and can be corrected, finished, unlinked or undone.
- A house that I started counts toward my limit even if I'm removed from it, and so do my entries there.
- Unlinking or undoing gives nothing back to the three limits "in all", and they don't count what was saved before there were limits. Another organizer has their own, as they do for instalments.
- The server keeps no reply of over 1 KB. So if the reply to a very long correction or value is lost, the page says that it was saved and asks for a reload.
