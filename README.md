# What Was in the Room

After a house fire, a family needs a list of what it lost for the insurer. In this web app, each relative goes through the rooms alone and types an *entry* for each thing that they remember. They see the others' entries for a room only after finishing their own list for it.

An *organizer* then *links* the entries that describe the same object, and gives each object a price. The app makes one inventory, and ranks the rooms by the share of objects that only one person recalled, since those rooms probably hold more. The claim goes to the insurer in numbered *instalments*, each with just what has changed since the last, and the app shows what the insurer still owes.

## Try it
You need Stet, and Node 22.15 or later. Start the server from this folder:

    stet run

1. Open http://127.0.0.1:8080 and press "Create an account". Enter ann@example.com, the name Ann and a password, and press "Join". No mail is sent, so copy the code from the terminal, where it follows "Your code to join", and press "Join" again.
2. Name the house "Elm Street", and press "Start the list". That makes Ann its organizer. Go to "Family", and press "Copy link".
3. Open that link in a private window. Create an account for Bo in the same way, as bo@example.com, and press "Join the family".
4. As Ann, go to "Rooms" and open the Kitchen. Add "Kettle" and "Table", and press "That's all I remember" and then "Finish". Do the same in the Living room with "Sofa".
5. As Bo, finish the Kitchen with "Red kettle", and the Living room with "Piano".
6. As Ann, open the Kitchen again. It suggests that the two kettles are one, so press "Same object".
7. Go to "Missing" for the ranking. The Living room is first at 100%, since Ann and Bo recalled nothing there in common. The Kitchen is at 50%.
8. Go to "Inventory", and press "Add values". Enter 30 for the kettle, 200 for the table, 800 for the sofa and 2000 for the piano. Press "Save and next" after each, and "Save" after the last.
9. Go to "Claim", and press "Record as sent". The screen now says that $3,030.00 is still owed, and "Download" saves instalment-1.csv for you to send to the insurer.

NOTES.md has the rest of the rules, including how much one account may save.

## What's proved
`stet prove` shows that the server does these things for every input. The proofs trust Stet's own storage, and say nothing of a request that crashes.
- Only you can write or finish your list, and a finished entry is never changed or removed.
- You can read someone else's entry only if you're in that family, they've finished that list, and you've finished that room.
- Only an organizer changes the house, its rooms, family, links, prices, instalments or payments. The one exception is that someone with the current invitation link can join as a relative.
- Each finished entry in a room that you've finished is in exactly one object of your inventory. Its total is price times quantity, over the objects that are on the claim.
- The rooms that you've finished are ranked by the share of those objects that only one person recalled. Someone who lists an object twice counts as one person.
- Linking joins just the chosen objects' entries, and unlinking moves no other object's. This assumes that the saved links and their ids are consistent, which the server checks after every change.
- What's saved of an instalment never changes, and only the latest can be taken back. You can read one only if you've finished every room that anyone had finished when it was recorded.
- Given the lines that were sent so far, the next instalment brings them up to date with the priced objects, and the amounts then add up to the inventory's total. Gathering those lines is only tested.
- An object that's marked to be sent without relatives' details has none in the inventory, or in a new or changed row of the next instalment.
- No instalment is recorded with a date before the fire date that heads it.
- The balance is exactly what was sent less what was paid, and you get it only if you may read every recorded instalment.

One more rule is checked on every call: a link takes no more off your total than the page says that you agreed to.

## What's only tested
`stet test` runs the tests. With `--scripts`, which needs Python 3, it tries the built server too.
- Everything that the page does is only tested, including its warnings, its printouts and how it fits a phone. So are the downloads, the suggested matches and the example above.
- Tests show that a valid change is accepted, that what's saved is what was typed, and that the page is sent the inventory and instalments that the server worked out.
- Tests show that no count, reply or refusal gives away a hidden entry, and that families are kept apart.
- What a linked object is worth is only partly proved. That linking never raises anyone's total, and that undoing a link brings everything back, are tested by comparing random steps with a plain model of the app.
- Tests cover out-of-date screens, two organizers acting at once, lost replies, crashes, older releases' data and a house of 4,800 entries.
- A script checks that one greedy account's entries and instalments don't stop a 512 MB server from taking another family's entries. slow/greedy_account.py tries all the limits. The scripts in slow/ take minutes, so you run them by hand, as each one's first lines describe.

## Known limits
- A link or an undo can drop a price that its maker can't see, because it's in a room that they haven't finished.
- Pricing a linked object can share a description from a hidden room.
- A house is stuck while its only organizer is disabled, and any organizer can remove the person who started it.
- A stranger who gets the invitation link can finish entries, and those stay after the stranger is removed.
- About a dozen accounts can fill a 512 MB server, and an admin can't delete what they saved. It takes fewer if they reach every limit, at about 220 MB each.
- On a site that's by invitation only, a house's link still says "Create an account".
- Nothing stops a relative from finishing a room with an empty list in order to look, or from using a second account. Ids show roughly when an entry was typed.

## Finding your way
The server is in src/, the page is in site/src/, and share/ has what they both use. AGENTS.md says where to start.

The page uses Stet's look, data table, dialogs, menus, toasts, avatars and icons. It leaves out the data table's grid, since a dialog does better at showing what everyone wrote while an object is valued on a phone. The printouts are plain tables, since a data table prints only what a search or a fold leaves. It has no combobox, since suggestions would steer people's memories, and no tabs, since each screen has its own address.

## Putting it online
Stet's pages are experimental. Anyone who can get mail can make an account, and the limits in NOTES.md are for each account. If strangers can reach the server, it's safer to have people join by invitation. To let in only the people that staff invite, set `anyone_may_join` to false in share/joining.stet.

For a hosting service, run `stet release --verify --target x86_64-linux-gnu` and then `stet deploy docker`, which adds a Dockerfile and out/backup. Ship everything in out/, and give it these settings. `stet doc DEPLOY BACKUPS` has the rest.
- HOST=0.0.0.0 serves other machines, and PORT is 8080 by default. HOSTS lists the names that people call it by, separated by commas, such as notes.example.com or a router's nas.lan or nas.fritz.box. The server refuses any other, apart from an address or a local name such as localhost.
- STET_BEHIND_PROXY=https says that a proxy in front of it handles TLS. With no proxy, as on a local network, set it to `none`. Passwords and cookies then travel unencrypted.
- DATA is the folder that it saves in, which has to be on a disk that lasts. After the first start, set DATA_THERE=1, so that it won't start empty if that disk is missing. Back it up with `out/backup --from FOLDER --to NEW_FOLDER`, and never with cp.
- STET_MEMORY is the most memory that it may use, such as 512M, if that's less than its machine or container has.
- ADMIN_EMAIL and ADMIN_PASSWORD add an admin. Use an address that's yours, since its mail can reset the password. If no admin can sign in, a new address adds another. The app works without one. At /people, admins give the site's roles and can demote or disable each other, and staff invite and disable accounts. None of them can see a house.
- SMTP is the mail relay's HOST:PORT, and SMTP_LOGIN is user:password@HOST if it needs a login. MAIL_FROM is the sender's address, and SITE_URL is where a mail's links lead. Joining takes a mailed code, so nobody can until these are set. On your own machine, SMTP=log prints the mail instead.
