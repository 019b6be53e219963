# What Was in the Room

After a house fire, a family needs a list of what it lost. Here each relative goes through the rooms alone, with prompts to jog the memory, and sees the others' entries for a room only after finishing it. An organizer links the entries that describe the same object, helped by suggested matches, and adds values. A link that was a mistake can be undone, and its parts come back with their values. The app makes one inventory to print or download, and ranks the rooms by the share of objects that only one person recalled, since those probably hold more. The claim goes to the insurer in numbered instalments, each with just the lines that are new, changed or withdrawn since the last. An organizer enters what the insurer has paid, and the family sees what it still owes, once they've finished the rooms that the instalments need.

    stet run --watch    # serves it at http://127.0.0.1:8081, and needs Node 22.15 or later
    stet test           # runs the tests. With --scripts, which needs Python 3, it tries the built server too
    stet prove          # proves the claims

Create an account, with the code that `stet run` prints in place of a mail. Then start a house, and send the link on its Family screen to your relatives. NOTES.md has the rules.

## Limits
These keep one account from filling the server. src/limits.stet has them.

| An account can | Up to |
|-|-|
| Start houses | 10 |
| Join a house by invitation | Until it's in 100 |
| Add rooms to a house | 100 in that house |
| Have entries, across all houses | 10,000. Removing one that isn't finished frees its place |
| Link entries | 100,000 in all. A link counts each entry that the organizer sees in it |
| Value entries | 50,000 in all. A changed value counts each entry that it's given to |
| Turn down matches | 50,000 in all, counting one for each room that has both objects |
| Record instalments | 500 across all houses, with 100,000 rows and 20 MB of text between them. The text is each row's room, object and details. Taking one back frees its share |
| Save changes of any kind | 40,000 in 24 hours. The page tries again for half a minute before it says so |

Unlinking or undoing gives nothing back to the three limits "in all", but another organizer has their own, as they do for instalments. The server also keeps no reply of over 1 KB, so if the reply to a very long correction or value is lost, the page says that it was saved and asks for a reload.

An account at every limit takes about 220 MB, of which 50 MB is instalments, and more while it's being read. Anyone may still make an account, so a few accounts together can fill a server of 512 MB. Against someone who makes many, let people join only by invitation, as "Putting it online" describes.

Linking two priced objects drops one price, and **a link may drop a price that its maker can't see.** Say that Bo's "Ring" is already linked to Ann's $5,000 one, in a room that he hasn't finished. If he prices an earlier "Band" at $5 and links it to his "Ring", she gets $5. Undoing that link brings hers back.

## What's proved
For every change that the server can save:
- Only you add, change or remove your entries, and only you finish your list.
- Finishing is never undone, and a finished entry is never changed or removed. So linking and unlinking can't harm the originals.
- Only an organizer changes the house, its rooms, its family, its links, its values or what has been paid. The one exception is that someone with the current invitation may add themselves, as a relative.
- A house always has an organizer, though their account may have been disabled. A room that someone has begun isn't removed.
- An entry is only given a value of its own while it's alone, by someone who may see it. Every new link is saved with a history.
- An instalment is only recorded or taken back by an organizer who has finished the rooms that it needs. A new one needs every room that anyone has finished. They're numbered from 1, only the latest is taken back, and what's saved of one never changes. The currency doesn't change while there's one.
- No entry is added past its author's limit, no instalment past its recorder's, no room to a house that's full, and nobody to a house if they're in 100. Each new house adds to its starter's tally. Only you add to your tallies, which never go down or pass their limits. The proof takes the figures from src/limits.stet, and tests check them.

For what's shown, whatever is saved:
- A saved entry's words can be read in only one way, which gives them to a member of that family if they wrote the entry, or if they and its author have both finished. The family's list has the invitation link just for organizers. That no other count, reply or refusal gives these away is only tested.
- Each finished entry in a room that you've finished is in exactly one of your objects, as it was typed, with just those that it's linked to. No other entry is in one. Someone who lists an object twice counts as one person.
- The inventory has one line for each of those objects, with its entries and its value. Each room's lines are together. The total is price times quantity, over the lines that are on the claim. A line's name, room and people, a room's own list, the download, and that the route sends this inventory as it is, are only tested.
- The ranking has each room that you've finished and that has an object on the claim, once. Its two figures count those objects, and those that one person recalled. Rooms go by share, then by that second figure, and then in the house's order. The verdicts and the lists of unranked rooms are only tested.
- An entry that's alone has its own value. A linked object takes its figures from the part that NOTES.md names, and has a description if any part does. It then takes each value that it has been given since its last link, counting only those given to an entry that you may see, unless that would replace a price or a left-off mark that the giver isn't recorded as having seen. The order of the parts, whose description is used if that part has none, and which values the dialog names as passed over, are only tested.
- An object's description and figures are blank, or were saved for an entry that you may read. The same goes for each value that was passed over, and each in the history that you're handed. Saving a linked object's value saves all of it, even words that it had borrowed from an entry that you can't read. That the page's warnings are made from just those is only tested.
- What a recorded instalment says can be read in only one way, which gives it to a member of that family who has finished the rooms that it needs. The next instalment is given to just those who have finished every room that anyone has, and nobody else gets line numbers. That no other reply or refusal gives these away is only tested.

For the next instalment, whatever was sent before:
- Once its rows are added to those, the standing lines are exactly the inventory's objects that are on the claim with a price, one line each, with their names, quantities and prices.
- Its differences, added to what the standing lines came to, make the inventory's total.
- Its rows go by line number. A new line takes a number that has never been used. Any other row is for a line that still stands, and has that line's entry and last total. One that withdraws a line has its words and price as they were last sent.

Which of several lines an object keeps, which status a row has, that an unchanged line has no row, and the order of new lines are only tested. So is that these rows are the ones that are shown, saved and downloaded, that a recorded instalment reads the same afterward, and that "Claim so far" is the inventory's total once one is recorded.

For the balance that the server sends to the Claim screen and to "Your houses":
- "Sent" is the sum of the differences in all the recorded instalments, "Paid so far" is what's saved, and the balance is exactly the first less the second. Both screens are sent the same figures, except that "Your houses" may get none for a house with no instalment and nothing paid.
- You get "Sent" and the balance just when you may read every recorded instalment. So neither is made from one that needs a room you haven't finished.
- Saving a payment changes no other house's.

That it's the typed amount that's saved, that a bad or overtaken one is refused, that other changes leave it alone, and how the screens word the figures, are only tested.

For what an organizer's changes save, if they're accepted and the checks in the next section held before:
- Linking puts just the chosen objects' entries in the new object, even hidden ones, and keeps each part's history whole. This trusts that a new id isn't an entry's. That the route passes on all the objects that it found is only tested.
- Unlinking makes each chosen entry an object of its own, keeps the rest together with their values, and moves no other object's entries.
- Undoing takes away the link that the organizer was shown and those that rest on it, and links what's left by its histories.
- Valuing links and unlinks nothing, and saves a changed value for the entries that the organizer saw, and not for hidden ones. It records them as having seen only values that were given to one of those entries.

That these four leave other objects' values alone is only tested.

For a history by itself, whose parts share no entry or link:
- Linking doesn't change what a part is worth. The linked object comes to what one part did, or to nothing, and is on the claim with a price if any part was.
- Undoing that link gives each part that was itself linked its history back, values and all.
- A value for only some of the entries leaves a reader with what they had, or with that value. They keep a price or a left-off mark that wasn't for any of those entries.

Those three are the heart of rules 14, 15 and 17 in NOTES.md. No proof joins them to the two lists above, so that each person's total never rises, that their whole inventory and ranking come back, and that they keep an unseen price, are only tested. So is that a value does replace one that its giver could see, and that a valid change is accepted, or a valid query answered.

The proofs trust Stet's store, and say nothing of a call that panics. Nothing about the page is proved.

## What's checked at run time
A change that breaks one of these isn't saved. A new release also tests all the saved rows against the first two, and doesn't start if one fails.
- Only finished entries are linked, a linked object has at least two, and no link has an entry's id.
- An object's history has just the entries that are linked into it, each once. It's one tree that ends in that object, and its values are recorded only for those entries.
- A history isn't removed while its object has entries.
- Only staff can set someone else's name.
- A change that links a lone entry, values one or turns down a match adds to that tally.

## What's only tested
- Random steps by four people in three rooms are compared with a plain model of the inventory, its values, the ranking, the download, the instalments, the balance and everyone's progress. The steps correct entries, change roles, remove people, record and take back instalments, enter payments, and link, unlink, undo and value objects. Each link is also undone, to see that everything comes back and that nobody's total rose.
- Random values from organizers with any set of three rooms, as every kind of reader sees them, and that people who have finished the same rooms see the same.
- That objects linked by the first release act just like newer ones, under random changes.
- That you're shown the same whatever was typed, valued, turned down, linked, unlinked, undone or sent where you can't see. The exception is that a value on an object that spans rooms can hint that it does.
- That the page asks before discarding a value that you may see, and won't finish a list while something is typed but not saved.
- That a long list can be finished, and only as it was shown. The page sends a fingerprint of it, and of an object's values when it unlinks or undoes.
- That an instalment is only recorded or taken back as it was shown, and once if two organizers press together. That its date isn't in the future, which the page tests by the device's calendar and the server by the latest time zone's.
- That a value dialog stays closed once its object has gone.
- That the printout has the download's objects, whatever is searched for or folded.
- Which matches are suggested. Leaving one of a pair off the claim doesn't hide it. They're guesses, and can miss a pair in a room that repeats a word many times.
- That families are kept apart on every route.
- The screens' lists and figures, stale screens, two organizers at once, lost replies, crashes and restarts.
- A house of 4,800 entries, on the built server, and all of them linked as one object.
- Instalments of 4,800 rows, on the screen, on paper and in the download. slow/large_claim.py tries them and their balance on the built server, even with an earlier release's data, and has to be run by hand.
- That no download has a payment in it.
- That the Claim screen and "Your houses" fit across a phone, that an instalment's row takes five lines at most there, and that the inventory's first object is on its first screen.
- That linked objects' histories grow no faster than the tallies, and that houses started before there were limits are counted.
- That a built server of 512 MB goes on taking a family's entries while a stranger reaches the limits on houses, rooms, entries, links, values, matches, instalments and changes.

The app can't stop a relative from finishing a room with an empty list in order to look, or from using a second account. Ids begin with a time, so they show roughly when an entry was typed.

## Finding your way
src/ is the server. Start with state.stet, which has the data, rules.stet and invariants.stet, and access.stet, which says who may see what. objects.stet and ranking.stet do the counting, and histories.stet and valuations.stet work out what a linked object is worth. sent_lines.stet works out an instalment's rows, and instalments.stet records them. payments.stet has what's paid and still owed. src/proofs/ has the longer proofs, and the terms that they use. site/src/ is the page, with a file for each screen. The .tests files are the tests.

The page uses Stet's look, data table, dialogs, menus, toasts, avatars and icons. It leaves out the data table's grid, since an organizer needs to see what everyone wrote while valuing an object, often on a phone, which a dialog does better. The printouts are plain tables, since a data table prints only what a search or a fold leaves, and prints blank rows if the screen hides it. The page also leaves out the combobox, since suggestions while typing would steer people's memories, and tabs, since each screen has its own address.

## Putting it online
Stet's pages are experimental. Anyone who can get mail can make an account, and the limits above are for each account. If strangers can reach the server, it's safer to have people join by invitation. To let in only the people that staff invite, set `anyone_may_join` to false in share/joining.stet.

For a hosting service, run `stet release --verify --target x86_64-linux-gnu` and then `stet deploy docker`, which adds a Dockerfile and out/backup. Ship everything in out/, and give it these settings. `stet doc DEPLOY BACKUPS` has the rest.
- HOST=0.0.0.0 serves other machines, and PORT is 8080 by default. HOSTS lists the names that people call it by, separated by commas, such as notes.example.com or a router's nas.lan or nas.fritz.box. The server refuses any other, apart from an address or a local name such as localhost.
- STET_BEHIND_PROXY=https says that a proxy in front of it handles TLS. With no proxy, as on a local network, set it to `none`. Passwords and cookies then travel unencrypted.
- DATA is the folder that it saves in, which has to be on a disk that lasts. After the first start, set DATA_THERE=1, so that it won't start empty if that disk is missing. Back it up with `out/backup --from FOLDER --to NEW_FOLDER`, and never with cp.
- STET_MEMORY is the most memory that it may use, such as 512M, if that's less than its machine or container has.
- ADMIN_EMAIL and ADMIN_PASSWORD add an admin. Use an address that's yours, since its mail can reset the password. If no admin can sign in, a new address adds another. The app works without one. At /people, admins give the site's roles and can demote or disable each other, and staff invite and disable accounts. None of them can see a house.
- SMTP is the mail relay's HOST:PORT, and SMTP_LOGIN is user:password@HOST if it needs a login. MAIL_FROM is the sender's address, and SITE_URL is where a mail's links lead. Joining takes a mailed code, so nobody can until these are set. On your own machine, SMTP=log prints the mail instead.
