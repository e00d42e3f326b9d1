# Which Part Is Still Covered

This is a warranty desk for an appliance dealer. It works out what's free in a repair when the machine and its parts have different ages.

A clerk records each sale, with one warranty for parts and another for labor, and can add *extras*, which are makers' warranties and plans that are bought later. The owner reports a fault, and a technician lists the parts and the work. The desk splits that quote into covered and payable lines, says which warranty applies to each, and waits for the owner to accept. Once the repair is completed, each fitted part has a warranty of its own. NOTES.md has the rules in full.

## Starting it
You need Stet, and Node 22.15 or later. Run this in the project's folder:

    ADMIN_EMAIL=you@example.com ADMIN_PASSWORD=choose-a-password stet run --watch

Open http://127.0.0.1:8081, and sign in with that address and password. You're now a manager. Your data is saved in data/, and mail is printed in the terminal in place of being sent.

## Your first repair
A manager can take every role's steps, so you can try a whole repair alone.

1. Open **Parts**, and press **Add common parts**.
2. Open **Board**, and press **Record a sale**. Enter `Ann` as the owner's name, and `you@example.com` as the email, which makes you the owner. Choose Washing machine, with the model `Norda W8` and the serial number `W-1`. Keep today's date and the 24 months for parts, and change the months for labor to `0`. Press **Record the sale**.
3. Press **Report a fault**, write `It won't drain.`, and press **Send the report**.
4. Press **Write a quote**. Type `pump` in the field under Parts, and press Enter to add the drain pump at $64. Press **Add labor**, and enter the task `Fit and test`, of `1.5` hours at the usual $80. Press **Send the quote**.
5. Read the quote. The sale's warranty pays for the pump, and none pays for the labor, so **the total to pay is $120.00**. Press **Accept the quote**.
6. Press **Complete the repair**, and then **Yes, it's done**.
7. Follow the link to **Norda W8**. The drain pump now has a row in the chart, with its own warranty of 90 days, and is still covered for the sale's 24 months.

Before you use the desk in earnest, choose your time zone and currency in **Settings**, and invite the staff in **People**. Owners create their own accounts, with the address that's on their sale.

## What's proved, checked and tested
This command runs every proof and test, and can take 20 minutes:

    stet prove --thorough && stet test --thorough --scripts

**These are proved for every input:**
- A line is free exactly when a warranty for it was running on the day of the report. That can be the sale's, the part's own from a fitting before the report, or an extra that isn't withdrawn. A plan only counts if it was recorded before the report.
- A line only names a warranty that it really has, and the total to pay is the sum of the lines that aren't covered.
- Fitting a part never shortens any cover. Adding an extra, or putting one back, never makes a free line payable.
- When a sale or its extras change, the appliance's open quotes are judged again. A quote that changes is a new version, with no answer.
- Only the owner can answer a quote. Accepting, declining, completing and canceling are refused unless they name the latest version.
- A repair is only completed once its latest quote is accepted, and each of its parts then starts a warranty. A repair that has ended never changes.
- Only the roles in NOTES.md's table can complete a repair, or change a sale, an extra, a quote's work, the parts list or the settings.
- Only its owner and the staff can open an appliance or a repair. A repair's description and history don't show an owner the words that people saved with another owner's address.

The proofs rest on four things that are only tested: the arithmetic of dates, that an account has the right address and role, that a request saves just what was asked for, and that the page shows the server's answers and names the quote that was read. They don't cover data that another release saved, or a request that panics.

**These are only checked on every save,** and a change that breaks one isn't saved:
- An account's address never changes, and only a manager sets up or removes someone else's account.
- A new invitation records its sender, and no change by a manager leaves one waiting whose sender is demoted or disabled.
- A mail is queued for whoever loses an appliance by another's hand.
- An appliance keeps its kind once a part is fitted, and a part that a standing extra names is listed for that kind.
- No other change to an appliance, such as a fitting, leaves an open quote misjudged.

**Take everything else as only tested.** That includes the page, the mail, the searches, that lists give away nothing of another owner's, that a quote which is sent again keeps its answer, and that older data still opens. It also includes races, each of which is tried in only about ten orders, and lost replies and crashes. src/model.tests compares the server with a plain desk on generated steps, to show that fair requests are taken.

## Known limits
### Cover and money
- Refunds, tax and payment are left to the till, so a price is what the owner pays.
- A completed repair is never judged again. If it was completed while an extra was withdrawn by mistake, it stays payable, and nothing says that a refund may be due.
- A technician can remove a part that only a withdrawn extra names, and gets no warning. That extra can then never be put back, even if the part is listed again.
- A plan can pay for an older fault, if the owner reports it again after buying the plan. They needn't cancel the first report.
- With two repairs open, the same part can be charged twice, since a fitting doesn't cover a fault that was reported before it.
- An open repair never expires. Years later it still has its cover, even for a revised quote, and a declined quote can still be accepted at its old price.
- A correction can take cover away, and the owner isn't mailed unless it changes a quote or the address.

### People
- The desk trusts the staff with the cover of their own appliances, a manager with the time zone, and a technician with naming the part.
- It can't accept for an owner who phones, or backdate a report. An owner with no email address can't use it.
- A new address on a sale counts as another owner, even if it's the same buyer's new mailbox.
- The next owner can read a quote's findings and an extra's name, so keep anything private out of those. The quote editor doesn't warn of this.
- A clerk can take an appliance by moving it to a second address of theirs. Its owner is mailed that they've lost it.
- Names aren't checked, so an owner can join as "Manager", and their messages then read like the real manager's.
- Demoting or disabling a manager leaves the accounts that have already accepted their invitations, so look through People too.
- After Back, a Cancel isn't stopped if the quote is the same and only its answer has changed.

### Running it
- If the mail relay is down for over three days, mail to owners is dropped, apart from the mail that says that they've lost an appliance.
- If the server's clock is set back, a history can be listed out of order.
- Going back to a plain copy of the data, such as a disk snapshot, can give two quotes one number. A page that stayed open can then accept the one that it never showed.
- A repair is saved whole, so nothing can be added to one that reaches 64 MiB. That would take some 40 accounts, each writing 200 of the longest messages.

## Putting it online
For a hosting service, run `stet release --verify --target x86_64-linux-gnu` and then `stet deploy docker`, which adds a Dockerfile and out/backup. Ship everything in out/, and give it these settings. `stet doc DEPLOY BACKUPS` has the rest.
- HOST=0.0.0.0 serves other machines, and PORT is 8080 by default. HOSTS lists the names that people call it by, separated by commas, such as notes.example.com or a router's nas.lan or nas.fritz.box. The server refuses any other, apart from an address or a local name such as localhost.
- STET_BEHIND_PROXY=https says that a proxy in front of it handles TLS. With no proxy, as on a local network, set it to `none`. Passwords and cookies then travel unencrypted.
- DATA is the folder that it saves in, which has to be on a disk that lasts. After the first start, set DATA_THERE=1, so that it won't start empty if that disk is missing. Back it up with `out/backup --from FOLDER --to NEW_FOLDER`, and never with cp.
- ADMIN_EMAIL and ADMIN_PASSWORD add a manager. Use an address that's yours, since its mail can reset the password. If no manager can sign in, a new address adds another. Any manager can demote or disable the others.
- SMTP is the mail relay's HOST:PORT, and SMTP_LOGIN is user:password@HOST if it needs a login. MAIL_FROM is the sender's address, and SITE_URL is where a mail's links lead. Without them the server starts, but nobody can join or be invited, and mail to owners waits.

## Upgrading it
Take a backup first. A release won't start if two saved parts, or two appliances, count as the same by its rules for names. Its log gives their ids, so rename or correct one of each pair in the release that saved them.

A start doesn't judge older data again. It only checks that each appliance is filed under its sale's address, and each repair under its appliance. Invitations from a release that didn't record their sender aren't withdrawn when that manager goes, and may run their week.

You can't go back to a release that's older than a feature which your data uses. It won't start once you've saved any of these that it doesn't know of:
- A step that records its appliance's address, as every new step does.
- An extra, or the putting back of one.
- An invitation that records its sender, for as long as that's waiting.

## Working on it
AGENTS.md says where things are in the code, and what to watch for.

The page uses Stet's look, data tables, dialogs, tabs, menus, toasts, comboboxes and icons. Four parts that might fit were left:
- An appliance's extras are a list and not a data table, since there are at most 20, and their order decides ties.
- A quote's lines are a list and not a data table, since each has a paragraph of explanation, and none should be sorted or hidden.
- Changes between quotes are sentences and not extra/diff_view, which compares words and knows nothing of which line is which.
- The board isn't extra/sortable, since a repair moves only when the right person takes a step.
