# What Was in the Room

After a house fire, a family needs a list of what it lost. Here each relative goes through the rooms alone, with prompts to jog the memory, and sees the others' entries for a room only after finishing it. An organizer links the entries that describe the same object, helped by suggested matches, and adds values. A link that was a mistake can be undone, and its parts come back with their values. The app makes one inventory to print or download, and ranks the rooms by the share of objects that only one person recalled, since those probably hold more.

    stet run --watch    # serves it at http://127.0.0.1:8081, and needs Node 22.15 or later
    stet test           # runs the tests. With --scripts, which needs Python 3, it tries the built server too
    stet prove          # proves the claims

Create an account, with the code that `stet run` prints in place of a mail. Then start a house, and send the link on its Family screen to your relatives. NOTES.md has the rules, and the questions that are still open.

## What's proved
For every change that the server can save:
- Only you add, change or remove your entries, and only you finish your list.
- Finishing is never undone, and a finished entry is never changed or removed. So linking and unlinking can't harm the originals.
- Only an organizer changes the house, its rooms, its family, its links or its values. The one exception is that someone with the current invitation may add themselves, as a relative.
- A house always has an organizer, and a room that someone has begun isn't removed.

For the functions that decide what's shown:
- A saved entry's words can be read in only one way, which gives them to a member of that family if they wrote the entry, or if they and its author have both finished. That no count, total or refusal gives away the rest is only tested.
- Given the entries that you may see, each is in exactly one object, with just those that it's linked to. Someone who lists an object twice counts as one person. Fetching those entries and saving the right links are only tested.
- A room's two figures count its objects, and those that one person recalled. The ranking has each room that it's given once, and none has a higher share than the one above it. Which rooms and objects it's given, and the order of ties, are only tested.
- Given its parts' values, a linked object that has none of its own comes to what one part did, or to nothing. If a part was on the claim with a price, so is the object, and otherwise it's left off if a part was. Its quantity, price and left-off mark come from one part, and it has a description if any part does. Which part is chosen, and finding the parts' values, are only tested.
- You're only handed an entry's own value if you may read that entry, and a linked object's value if you may read one of the entries that it's recorded for. Recording the right entries, and showing nothing but those values, are only tested.

The proofs trust Stet's store. Nothing about the page is proved.

## What's only tested
- That unlinking and undoing bring back the same objects and values, and that the totals, the download and the suggested matches are right. Random steps, by organizers who have finished different rooms, are also compared with a plain model of the inventory, its values and the ranking.
- That the page asks before a value is discarded, that undoing gives away no hidden link, and that objects linked by the first release still work.
- That families are kept apart on every route, and that only organizers get the invitation link.
- The screens' lists and figures, stale screens, two organizers at once, lost replies, crashes and restarts.
- A house of 4,800 entries, on the built server, and all of them linked as one object.

The app can't stop a relative from finishing a room with an empty list in order to look, or from using a second account. Ids begin with a time, so they show roughly when an entry was typed.

## Finding your way
src/ is the server. Start with state.stet, which has the data, rules.stet, and access.stet, which says who may see what. objects.stet and ranking.stet do the counting, and histories.stet and valuations.stet work out what a linked object is worth. site/src/ is the page, with a file for each screen. The .tests files are the tests.

The page uses Stet's look, data table, dialogs, menus, toasts, avatars and icons. It leaves out the data table's grid, since an organizer needs to see what everyone wrote while valuing an object, often on a phone, which a dialog does better. It also leaves out the combobox, since suggestions while typing would steer people's memories, and tabs, since each screen has its own address.

## Putting it online
Stet's pages are experimental.

For a hosting service, run `stet release --verify --target x86_64-linux-gnu` and then `stet deploy docker`, which adds a Dockerfile and out/backup. Ship everything in out/, and give it these settings. `stet doc DEPLOY BACKUPS` has the rest.
- HOST=0.0.0.0 serves other machines, and PORT is 8080 by default. HOSTS lists the names that people call it by, separated by commas, such as notes.example.com or a router's nas.lan or nas.fritz.box. The server refuses any other, apart from an address or a local name such as localhost.
- STET_BEHIND_PROXY=https says that a proxy in front of it handles TLS. With no proxy, as on a local network, set it to `none`. Passwords and cookies then travel unencrypted.
- DATA is the folder that it saves in, which has to be on a disk that lasts. After the first start, set DATA_THERE=1, so that it won't start empty if that disk is missing. Back it up with `out/backup --from FOLDER --to NEW_FOLDER`, and never with cp.
- ADMIN_EMAIL and ADMIN_PASSWORD add an admin. Use an address that's yours, since its mail can reset the password. If no admin can sign in, a new address adds another. The app works without one. At /people, admins give the site's roles and can demote or disable each other, and staff invite and disable accounts. None of them can see a house.
- SMTP is the mail relay's HOST:PORT, and SMTP_LOGIN is user:password@HOST if it needs a login. MAIL_FROM is the sender's address, and SITE_URL is where a mail's links lead. Joining takes a mailed code, so nobody can until these are set. On your own machine, SMTP=log prints the mail instead.
