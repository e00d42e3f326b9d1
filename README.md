# Which Part Is Still Covered

A warranty desk for an appliance dealer. Clerks record sales, owners report faults, and technicians list the parts and the work. The desk splits each quote into covered and payable lines, says which warranty applies to each, and waits for the owner to accept. Every fitted part is then followed separately, with a warranty of its own. NOTES.md has the rules and the open questions.

## Starting it
    ADMIN_EMAIL=you@example.com ADMIN_PASSWORD=choose-a-password stet run --watch

Open http://127.0.0.1:8081 and sign in as that manager. Choose a time zone in Settings, add some parts in Parts, and invite the staff in People. Owners create their own accounts, with the address that's on their sale. To try the whole round alone, record a sale to your own address. `stet run` prints mail in place of sending it. It and the tests need Node 22.15 or later.

    stet prove --thorough && stet test --thorough --scripts    # checks everything

## What's proved
Of the arithmetic, for every sale, history and day:
- A part is free exactly when the sale's parts warranty, or one of that part's own, hadn't ended on the day of the report. Labor is free exactly when the labor warranty hadn't.
- Fitting more parts never takes a day of cover from any part.
- The total to pay is the sum of the lines that aren't covered, and labor is priced to the nearest cent.

Of every change that the server can save:
- A report gets the dealer's date of that moment, and never changes. Each new quote is judged on that day. Finding the date in a time zone is only tested.
- A changed quote is a new version with no answer, and the old one is kept. Only the account that has the sale's address can answer it.
- A repair is only completed by a technician or a manager, with its latest quote accepted. Each of its parts then starts a warranty, which is never changed or removed.
- A repair that has ended never changes.
- Sales, the lines of work, the parts list and the settings are only changed by the roles that may, and a repair only by its owner and the staff. The table of what each role may do is only tested, except that owners have none of those rights.

Of the functions that decide: an answer or a completion succeeds exactly when the repair is at the right stage and the version that it names is the latest. An appliance or a repair is only handed to its owner or the staff, and no query can look inside one any other way. That leaves out what they're indexed by, such as addresses and serial numbers.

## What's only tested
- That open quotes are judged again when a sale is corrected, and that an owner can't swap their account's address for another's. Both are also checked on every save.
- That a quote has just the work that was typed, and that the page sends the version that it shows.
- That an owner learns nothing of another's appliances from an index, a count or a refusal.
- Everything on the page, including the sentences, the list of changes and the chart.
- Canceling, messages, searches, mail and accounts, and what happens in races, lost replies and crashes.

## Where things are
Start with share/cover.stet and share/quote.stet, which decide what's free, for both the server and the editor's preview. src/repair.stet has a repair's steps, src/state.stet and src/rules.stet the rules on saved data, and src/access.stet who may see what. The page is in site/src/.

The page uses Stet's look, data tables, dialogs, tabs, menus, toasts, comboboxes and icons. Three parts that might fit were left:
- A quote's lines are a list and not a data table, since each has a paragraph of explanation, and none should be sorted or hidden.
- Changes between quotes are sentences and not extra/diff_view, which compares words and knows nothing of which line is which.
- The board isn't extra/sortable, since a repair moves only when the right person takes a step.

## Putting it online
For a hosting service, run `stet release --verify --target x86_64-linux-gnu` and then `stet deploy docker`, which adds a Dockerfile and out/backup. Ship everything in out/, and give it these settings. `stet doc DEPLOY BACKUPS` has the rest.
- HOST=0.0.0.0 serves other machines, and PORT is 8080 by default. HOSTS lists the names that people call it by, separated by commas, such as notes.example.com or a router's nas.lan or nas.fritz.box. The server refuses any other, apart from an address or a local name such as localhost.
- STET_BEHIND_PROXY=https says that a proxy in front of it handles TLS. With no proxy, as on a local network, set it to `none`. Passwords and cookies then travel unencrypted.
- DATA is the folder that it saves in, which has to be on a disk that lasts. After the first start, set DATA_THERE=1, so that it won't start empty if that disk is missing. Back it up with `out/backup --from FOLDER --to NEW_FOLDER`, and never with cp.
- ADMIN_EMAIL and ADMIN_PASSWORD add a manager. Use an address that's yours, since its mail can reset the password. If no manager can sign in, a new address adds another. Any manager can demote or disable the others.
- SMTP is the mail relay's HOST:PORT, and SMTP_LOGIN is user:password@HOST if it needs a login. MAIL_FROM is the sender's address, and SITE_URL is where a mail's links lead. Without them the server starts, but nobody can join or be invited, and mail to owners waits.
