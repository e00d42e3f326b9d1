# Which Part Is Still Covered

A warranty desk for an appliance dealer. Clerks record sales, owners report faults, and technicians list the parts and the work. The desk splits each quote into covered and payable lines, says which warranty applies to each, and waits for the owner to accept. Every fitted part is then followed separately, with a warranty of its own. NOTES.md has the rules.

A clerk or a manager can add extra warranties on an appliance's page. A maker's warranty runs from the sale, and also covers faults that are already open. A plan runs from its own first day, and covers only faults that are reported after it's recorded. A fault that's canceled and reported again counts as new, so a plan that was bought in between can cover it. An extra that was withdrawn by mistake can be put back from the appliance's history, unless 20 stand or one of its chosen parts is no longer listed for that kind. None can be edited, so withdraw a mistyped one and add it again. A plan that's added again is a new plan, with no bearing on the faults that were reported under the old one.

When a sale's address is corrected, the new address counts as another owner, since a buyer's new mailbox can't be told from a resale. It doesn't see the earlier descriptions of faults, messages, reasons or notes. Quotes stay visible with their findings, and extras with their names, so keep anything private out of those.

Demoting or disabling a manager withdraws the invitations that they sent and nobody has accepted. Accounts that have accepted stay, so look through People too. Invitations from a release that didn't record their sender aren't withdrawn, and may run their week.

The desk trusts the staff with their own cover, a manager with the time zone, and a technician with naming the part. Completed repairs aren't judged again, and refunds, tax and payment are left to the till.

After Back, a Cancel isn't stopped if the quote is the same and only its answer has changed.

## Starting it
    ADMIN_EMAIL=you@example.com ADMIN_PASSWORD=choose-a-password stet run --watch

Open http://127.0.0.1:8081 and sign in as that manager. Choose a time zone in Settings, add some parts in Parts, and invite the staff in People. Owners create their own accounts, with the address that's on their sale. To try the whole round alone, record a sale to your own address. `stet run` prints mail in place of sending it. It and the tests need Node 22.15 or later.

    stet prove --thorough && stet test --thorough --scripts    # checks everything

## What's proved
These hold for every input. They all rest on four things that are only tested:
- Adding months and days to a date, and finding the dealer's date in a time zone.
- That an account has the right address and role. The *owner* is the account with the sale's address.
- That a request saves what was asked for, and nothing else. The proofs say what can be saved, so they wouldn't notice if an acceptance or a putting back were dropped.
- That the proved answers reach the screen unchanged, and that a button names the quote that the person was reading.

### What's free
- A part is free exactly when a warranty for it was running on the day of the report. That can be the sale's, an extra, or the part's own from a fitting before the report. Labor is free exactly when the sale's labor warranty was running, or an extra for labor.
- An extra counts for a fault if it stands, and is either a maker's warranty or a plan that was recorded before the report. So a plan never pays for a report that was made before it was recorded, or before its first day. Nothing checks whether that report repeats an older one.
- Each line names one of the warranties that count for it, with the right dates, unless there are none. A free line names the covering one that ends last. A payable line names the plan that starts soonest, or if none is to come, the warranty that ended last. Which wins a tie is only tested.
- Fitting a part never takes a day of cover from any part. Adding an extra, or putting one back, never makes a free line payable.
- Once an extra stands again, every open repair is judged as if it had never been withdrawn, ties included.
- The total to pay is the sum of the lines that aren't covered, and labor is priced to the nearest cent.

### Reports, quotes and answers
- A quote's lines are just the parts and labor that it's made from.
- A report gets the dealer's date of that moment, and never changes. Each of its quotes is judged on that day.
- A changed quote is a new version with no answer, and the old one is kept.
- The comparison of two quotes finds them the same exactly when they have the same findings and currency, and each line as many times, in any order. That it overlooks only a task's id, and that sending a quote goes by it, is only tested.
- Only the owner can answer. They can accept or decline the latest quote while it's waiting for an answer, and can still accept it after declining. Any other answer is refused. Working out whether it's waiting or declined is only tested.
- Accepting, declining, completing and canceling are refused unless they name the latest quote, which is the last one that the page is sent.
- An answer is never erased. Once a quote is accepted, only the staff can replace it or cancel the repair.
- Only a technician or a manager completes a repair, and only with its latest quote accepted. Each of its parts then starts a warranty, which is never changed or removed. Nothing else starts a part's own warranty.
- A repair that's completed or canceled never changes, even if its warranties do.
- A message is saved with its writer, and is never changed or removed. Each account can write 200 on an open repair, whatever others have written.

### Sales, extras and the parts list
- Only the roles in NOTES.md's table can change a sale, an extra, a quote's work or currency, the parts list or the settings. Only its owner and the staff can change a repair.
- When a sale is corrected, or an extra is added, withdrawn or put back, that appliance's open quotes are judged again. None keeps an earlier owner's answer.
- A correction is saved with the old sale, and with who made it. Nobody moves an appliance to the address that they're signed in with, though they could to another of theirs.
- No sale is given a date before 1970, though one may keep such a date. No new plan starts before the dealer's date.
- An extra is never edited or removed, and keeps its place. Its adding, and every withdrawal and putting back, is saved for good, with who did it and when.
- The appliance's history lists each of those steps, with its terms and its time. Their order, the name beside each, and which has the button are only tested.
- A part in the list keeps its kind, and can't be removed while it's on a repair's latest quote. Renaming it keeps its cover.

### Who sees what
- Only its owner and the staff can open an appliance or a repair. That lists and searches give away no other owner's address or serial number is only tested.
- An owner who asks for someone else's appliance or repair gets the same refusal as if it didn't exist. That covers the calls that are listed in src/privacy.stet.
- Each description, message, answer, cancellation and completion is saved with the address that the appliance had then.
- In a repair's description and history, an owner isn't shown words that were saved with another address, and that address's account is called "Another owner". Words that were saved with their own address aren't hidden, and nothing is hidden from the staff. Quotes aren't hidden, and nor are their findings or the desk's note of why each was sent. That hidden words get out by no other way is only tested.

The rules about what can be saved are also checked on every save. They don't cover data that another release saved. Of that, a start only checks that each appliance is filed under its sale's address, and each repair under its appliance. What's proved of a request also says nothing about one that panics.

## What's only checked on every save
- That an account's address never changes, and that only a manager sets up or removes someone else's account.
- That a new invitation records who sent it, and that no change by a manager leaves one waiting whose sender is demoted or disabled.
- That a mail is queued for whoever loses an appliance by another's hand. Sending it, once for each move, is only tested.
- That an appliance keeps its kind once a part is fitted, so that the part can still be quoted.
- That each part which a standing extra names is in the parts list, for the appliance's kind.
- That a change to an appliance which leaves its sale and its extras alone, such as a fitting, leaves no open quote misjudged.

## What's only tested
- That fair requests are taken, and do what they ask. src/model.tests compares the server with a plain desk, on generated reports, quotes, answers, completions, cancellations, corrections, and extras that are added, withdrawn and put back.
- That a quote whose lines an extra doesn't change keeps its version and its answer.
- That a putting back is taken, for the extra that was asked for, unless NOTES.md says to refuse it.
- The limits of 20 extras and ten years ahead, which warranties are offered for copying, and the end of unbroken cover.
- That older data opens as it was. test/before_extras, test/before_putting_back and test/before_inviters have some that earlier releases saved.
- That the work that was typed reaches the quote, and that sending the same quote again keeps the answer, the currency and the parts' names, even if its lines are retyped.
- That an owner learns nothing of another's appliances from a list, a count or an index.
- Which owner is shown a step that was saved without an address, and whose name is on a quote, a correction or an extra that one of the staff made while they were the owner.
- Everything on the page, including the sentences, the list of changes and the chart, that a part which is typed and not picked stops its form, and that a press is stopped if the tab has shown an earlier quote. src/unseen_quotes.tests tries that on generated links, Backs and outages. The compiler does check that the page never uses `Seen.of`, which would skip that stop.
- The limit on an owner's reports, and which names count as the same.
- Messages, searches, mail, accounts and invitations, and what happens in races, lost replies and crashes. Each race is tried in only about ten orders.

## Where things are
Start with share/cover.stet, share/extra.stet and share/quote.stet, which decide what's free, for both the server and the editor's preview. src/repair.stet has a repair's steps, src/extras.stet the changes to extras, src/state.stet and src/rules.stet the rules on saved data, src/access.stet who may see what, and src/history.stet what an owner is shown of the past. The page is in site/src/.

The page uses Stet's look, data tables, dialogs, tabs, menus, toasts, comboboxes and icons. Four parts that might fit were left:
- An appliance's extras are a list and not a data table, since there are at most 20, and their order decides ties.
- A quote's lines are a list and not a data table, since each has a paragraph of explanation, and none should be sorted or hidden.
- Changes between quotes are sentences and not extra/diff_view, which compares words and knows nothing of which line is which.
- The board isn't extra/sortable, since a repair moves only when the right person takes a step.

## Putting it online
For a hosting service, run `stet release --verify --target x86_64-linux-gnu` and then `stet deploy docker`, which adds a Dockerfile and out/backup. Ship everything in out/, and give it these settings. `stet doc DEPLOY BACKUPS` has the rest.
- HOST=0.0.0.0 serves other machines, and PORT is 8080 by default. HOSTS lists the names that people call it by, separated by commas, such as notes.example.com or a router's nas.lan or nas.fritz.box. The server refuses any other, apart from an address or a local name such as localhost.
- STET_BEHIND_PROXY=https says that a proxy in front of it handles TLS. With no proxy, as on a local network, set it to `none`. Passwords and cookies then travel unencrypted.
- DATA is the folder that it saves in, which has to be on a disk that lasts. After the first start, set DATA_THERE=1, so that it won't start empty if that disk is missing. Back it up with `out/backup --from FOLDER --to NEW_FOLDER`, and never with cp.
- ADMIN_EMAIL and ADMIN_PASSWORD add a manager. Use an address that's yours, since its mail can reset the password. If no manager can sign in, a new address adds another. Any manager can demote or disable the others.
- SMTP is the mail relay's HOST:PORT, and SMTP_LOGIN is user:password@HOST if it needs a login. MAIL_FROM is the sender's address, and SITE_URL is where a mail's links lead. Without them the server starts, but nobody can join or be invited, and mail to owners waits.

Take a backup before upgrading. While a new invitation is waiting, a release that didn't record their senders won't start. Once an extra has been put back, a release from before that was possible won't start. Nor will one from before extra warranties, once one has been added. Nor will one from before steps recorded their appliance's address, once a new step is saved. Steps that it saved are given to an owner by their times.

A release won't start if two saved parts, or two appliances, count as the same by its rules for names. Its log gives their ids. Rename or correct one of each pair in the release that saved them.
