# What Was in the Room

After a house fire, a family needs a list of what it lost. Here each relative goes through the rooms alone, with prompts to jog the memory, and sees the others' entries for a room only after finishing it. An organizer links the entries that describe the same object, helped by suggested matches, and adds values. They can send an object without the details that relatives typed, and are asked before a link lowers the total. A link that was a mistake can be undone, and its parts come back with their values. The app makes one inventory to print or download, and ranks the rooms by the share of objects that only one person recalled, since those probably hold more. The claim goes to the insurer in numbered instalments, each with just the lines that are new, changed or withdrawn since the last. An organizer enters what the insurer has paid, and the family sees what it still owes, once they've finished the rooms that the instalments need.

    stet run --watch    # serves it at http://127.0.0.1:8081, and needs Node 22.15 or later
    stet test           # runs the tests. With --scripts, which needs Python 3, it tries the built server too
    stet prove          # proves the claims

Create an account, with the code that `stet run` prints in place of a mail. Then start a house, and send the link on its Family screen to your relatives. NOTES.md has the rules.

## Limits
These keep one account from filling the server. src/limits.stet has them.

| An account can | Up to |
|-|-|
| Start houses | 10 |
| Join a house by invitation | Until it's in 100 |
| Add rooms to a house | 100 in that house |
| Have entries, across all houses | 10,000. Removing one that isn't finished frees its place |
| Link entries | 100,000 in all. A link counts each entry that the organizer sees in it |
| Value entries | 50,000 in all. A changed value counts each entry that it's given to |
| Turn down matches | 50,000 in all, counting one for each room that has both objects |
| Record instalments | 500 across all houses, with 100,000 rows and 20 MB of text between them. The text is each row's room, object and details. Taking one back frees its share |
| Save changes of any kind | 40,000 in 24 hours. The page tries again for half a minute before it says so |

Unlinking or undoing gives nothing back to the three limits "in all", but another organizer has their own, as they do for instalments. The server also keeps no reply of over 1 KB, so if the reply to a very long correction or value is lost, the page says that it was saved and asks for a reload.

An account at every limit takes about 220 MB, of which 50 MB is instalments, and more while it's being read. Anyone may still make an account, so a few accounts together can fill a server of 512 MB. Against someone who makes many, let people join only by invitation, as "Putting it online" describes.

Linking two priced objects drops one price. The page asks first if that lowers its maker's total, but **a link may drop a price that its maker can't see.** Say that Bo's "Ring" is already linked to Ann's $5,000 one, in a room that he hasn't finished. If he prices an earlier "Band" at $5 and links it to his "Ring", she gets $5. Undoing that link brings hers back.

## What's proved
The proofs are about the server. They trust Stet's store, and say nothing of a call that panics. These gaps apply to all of them, and are only tested:
- Everything that the page does, including how it words the figures and when it warns.
- That a valid change is accepted, and a valid query answered.
- That the entry, value or payment that's saved is the one that was typed.
- That no other count, reply or refusal gives away something that's hidden below.

**Who can change what.** This holds for every change that the server can save.
- Only you add, change or remove your entries, and only you finish your list.
- Finishing is never undone, and a finished entry is never changed or removed. So linking and unlinking can't harm the originals.
- Only an organizer changes the house, its rooms, its family, its links, its values or what has been paid. The one exception is that someone with the current invitation may add themselves, as a relative.
- A house always has an organizer, though their account may have been disabled.
- A room that someone has begun isn't removed.
- An entry's own value is only set while it's unlinked, by someone who may see it.
- An instalment *needs* every room that anyone had finished when it was recorded. Only an organizer who has finished those rooms records it or takes it back.
- Instalments are numbered from 1, only the latest is taken back, and what's saved of one never changes. The currency doesn't change while there's one.
- No new fire date or date sent is before 1900. A new instalment isn't dated before the house's fire date, which is the one that heads it.
- Nothing is added past the limits on houses, joining, rooms, entries or instalments. The proof takes its figures from src/limits.stet, and tests check them.
- Your *tallies* count your links, values and turned-down matches. Only you add to them, and they never go down or pass their limits. That each one is counted isn't proved.

**Who can see what.** This holds whatever is saved.
- You can read an entry only if you're in that family, and either you wrote it, or you've finished the room and its author has finished that list.
- Only organizers get the invitation link with the family's list.
- A value that you're shown was saved for an entry that you may read. But saving a linked object's value saves it for every entry that the organizer sees, even if its description came from one that you can't read.
- You can read a recorded instalment only if you're in that family and have finished the rooms that it needs.
- You get the next instalment just when you've finished every room that anyone has. Nobody else gets the inventory's line numbers.

**The inventory and the ranking**
- Each finished entry in a room that you've finished is in exactly one of your objects, with just the entries that it's linked to. No other entry is in one.
- Someone who lists an object twice counts as one person.
- The inventory has one line for each object, with its entries and its value, and each room's lines are together. Its total is price times quantity, over the lines that are on the claim.
- A line has no details if its object is to be sent without them.
- The ranking has each room that you've finished and that has an object on the claim, once. It counts those objects, and the ones that only one person recalled. Rooms go by that share, then by how many only one person recalled, and then in the house's order.

Only tested: a line's name, room and people, that it otherwise has its entries' details, that the inventory is sent to the page unchanged, a room's own list, the download, the verdicts, and the lists of unranked rooms.

**Linking and valuing.** The objects that went into a link are its *parts*, and a linked object's *history* is the record of its links and values. Every new link is saved with one. The first four of these assume that the checks in the next section held before the change, and the first also that a new link's id isn't an entry's.
- Linking puts just the chosen objects' entries in the new object, even hidden ones, and saves a history that has all of each part's.
- Unlinking makes each chosen entry an object of its own, keeps the rest together with their values, and moves no other object's entries.
- Undoing takes away the link that the organizer was shown, and any later one that was built on it. The other links stay.
- Valuing links and unlinks nothing. The value is saved for the entries that the organizer saw, and not for hidden ones. The organizer is recorded as having seen only values that were given to those entries.
- An entry that's alone has its own value.
- A linked object starts with the figures of the part that NOTES.md names, has a description if any part does, and is sent without details just if any part is. It then takes each later value that was given to an entry that you may see. One is only passed over to keep a price or a left-off mark that its giver isn't recorded as having seen.

A link takes no more off your inventory's total than the fall that was sent with it. That's checked on every call, by working out the total before and after. That the page sends only a fall that you agreed to, and names the right price, is only tested.

Three more are proved of one object's history by itself, if its parts share no entry or link. They're the heart of rules 14, 15 and 17 in NOTES.md.
- A new link comes to what one of its parts did, or to nothing. It's on the claim with a price if any part was.
- Undoing a link straight away gives each part that was itself linked its history back, values and all.
- A new value doesn't replace a price or a left-off mark that was only for entries that its giver couldn't see.

Only tested: that those three hold for each person's whole inventory, so that linking never raises their total, undoing brings back their inventory and ranking, and they keep a price that another organizer couldn't see. So is that every chosen object reaches the link, that other objects' values are left alone, and that a value does replace one that its giver could see. So are the order of the parts, whose description is used, and which values the dialog names as passed over.

**The next instalment.** A line *stands* from when it's sent until it's withdrawn. These start from a list of the lines sent so far. Gathering that list from the recorded instalments is only tested, so it isn't proved that nothing is sent twice.
- Once the next instalment is added to that list, the standing lines are exactly the inventory's objects that are on the claim with a price. Each has one line, with its name, quantity and price.
- A new or changed row has no details if its object is to be sent without them.
- Its differences, added to what the standing lines came to, make the inventory's total.
- Its rows go by line number, and a new line takes a number that isn't in the list. Any other row is for a line that still stands, and has that line's entry and last total. One that withdraws a line has its words and price as they were last sent.

Only tested: that these rows are the ones that are shown, saved and downloaded, that a recorded instalment reads the same afterward, and that "Claim so far" is then the inventory's total. So are each row's status, which of several lines an object keeps, the order of new lines, and that an unchanged line has no row.

**The balance**
- "Sent" is the sum of the differences in all the recorded instalments, "Paid so far" is what's saved, and the balance is exactly the first less the second.
- A house that's on "Your houses" is sent the same figures as its Claim screen. It may get none if it has no instalment and nothing paid.
- You get "Sent" and the balance just when you may read every recorded instalment.
- Saving a payment changes no other house's.

Only tested: that each of your houses is listed, that a payment is refused if it's not a valid amount or another organizer has changed it meanwhile, and that other changes leave it alone.

## What's checked at run time
A change that breaks one of these isn't saved. A new release also tests all the saved rows against the first two, and doesn't start if one fails.
- Only finished entries are linked, a linked object has at least two, and no link has an entry's id.
- An object's history has just the entries that are linked into it, each once. It's one tree that ends in that object, and its values are recorded only for those entries.
- A history isn't removed while its object has entries.
- Only staff can set someone else's name.
- A change that links a lone entry, values one or turns down a match adds to that tally.

## What's only tested
- Random steps by four people in three rooms are compared with a plain model of the inventory, its values, the ranking, the download, the instalments, the balance and everyone's progress. The steps correct entries, change roles, remove people, record and take back instalments, enter payments, and link, unlink, undo and value objects. Each link is also undone, to see that everything comes back and that nobody's total rose.
- Random values from organizers with any set of three rooms, as every kind of reader sees them, and that people who have finished the same rooms see the same.
- That objects linked by the first release act just like newer ones, under random changes.
- That you're shown the same whatever was typed, valued, turned down, linked, unlinked, undone or sent where you can't see. The exception is that a value on an object that spans rooms can hint that it does.
- That the page asks before discarding a value that you may see, and won't finish a list while something is typed but not saved.
- That a long list can be finished, and only as it was shown. The page sends a fingerprint of it, and of an object's values when it unlinks or undoes.
- That an instalment is only recorded or taken back as it was shown, and once if two organizers press together.
- That neither an instalment's date nor the fire's is in the future, which the page tests by the device's calendar and the server by the latest time zone's. That a fire date which is already saved still opens, and can be corrected.
- That the page asks just when a link would lower your total, and that the inventory's ticks last through any searching, sorting and folding.
- That a value dialog stays closed once its object has gone.
- That the printout has the download's objects, whatever is searched for or folded.
- Which matches are suggested. Leaving one of a pair off the claim doesn't hide it. They're guesses, and can miss a pair in a room that repeats a word many times.
- That families are kept apart on every route.
- The screens' lists and figures, stale screens, two organizers at once, lost replies, crashes and restarts.
- A house of 4,800 entries, on the built server, and all of them linked as one object. On the page, all of them are ticked, searched and asked about.
- Instalments of 4,800 rows, on the screen, on paper and in the download. slow/large_claim.py tries them and their balance on the built server, even with an earlier release's data, and has to be run by hand.
- That no download has a payment in it.
- That the Claim screen and "Your houses" fit across a phone, that an instalment's row takes five lines at most there unless long words or amounts wrap, and that the inventory's first object is on its first screen.
- That nothing in the inventory scrolls sideways, from 360 wide, even with the longest words and figures.
- That linked objects' histories grow no faster than the tallies, and that houses started before there were limits are counted.
- That a built server of 512 MB goes on taking a family's entries while a stranger reaches the limits on houses, rooms, entries, links, values, matches, instalments and changes. slow/greedy_account.py tries that, and has to be run by hand.

The app can't stop a relative from finishing a room with an empty list in order to look, or from using a second account. Ids begin with a time, so they show roughly when an entry was typed.

## Finding your way
src/ is the server. Start with state.stet, which has the data, rules.stet and invariants.stet, and access.stet, which says who may see what. objects.stet and ranking.stet do the counting, and histories.stet and valuations.stet work out what a linked object is worth. sent_lines.stet works out an instalment's rows, and instalments.stet records them. payments.stet has what's paid and still owed. src/proofs/ has the longer proofs, and the terms that they use. site/src/ is the page, with a file for each screen. The .tests files are the tests.

The page uses Stet's look, data table, dialogs, menus, toasts, avatars and icons. It leaves out the data table's grid, since an organizer needs to see what everyone wrote while valuing an object, often on a phone, which a dialog does better. The inventory's ticks are kept by a second data table that isn't drawn, since a table unticks the rows that its search hides. The printouts are plain tables, since a data table prints only what a search or a fold leaves, and prints blank rows if the screen hides it. The page also leaves out the combobox, since suggestions while typing would steer people's memories, and tabs, since each screen has its own address.

## Putting it online
Stet's pages are experimental. Anyone who can get mail can make an account, and the limits above are for each account. If strangers can reach the server, it's safer to have people join by invitation. To let in only the people that staff invite, set `anyone_may_join` to false in share/joining.stet.

For a hosting service, run `stet release --verify --target x86_64-linux-gnu` and then `stet deploy docker`, which adds a Dockerfile and out/backup. Ship everything in out/, and give it these settings. `stet doc DEPLOY BACKUPS` has the rest.
- HOST=0.0.0.0 serves other machines, and PORT is 8080 by default. HOSTS lists the names that people call it by, separated by commas, such as notes.example.com or a router's nas.lan or nas.fritz.box. The server refuses any other, apart from an address or a local name such as localhost.
- STET_BEHIND_PROXY=https says that a proxy in front of it handles TLS. With no proxy, as on a local network, set it to `none`. Passwords and cookies then travel unencrypted.
- DATA is the folder that it saves in, which has to be on a disk that lasts. After the first start, set DATA_THERE=1, so that it won't start empty if that disk is missing. Back it up with `out/backup --from FOLDER --to NEW_FOLDER`, and never with cp.
- STET_MEMORY is the most memory that it may use, such as 512M, if that's less than its machine or container has.
- ADMIN_EMAIL and ADMIN_PASSWORD add an admin. Use an address that's yours, since its mail can reset the password. If no admin can sign in, a new address adds another. The app works without one. At /people, admins give the site's roles and can demote or disable each other, and staff invite and disable accounts. None of them can see a house.
- SMTP is the mail relay's HOST:PORT, and SMTP_LOGIN is user:password@HOST if it needs a login. MAIL_FROM is the sender's address, and SITE_URL is where a mail's links lead. Joining takes a mailed code, so nobody can until these are set. On your own machine, SMTP=log prints the mail instead.
