# Notes

## Rules that must always hold
### Who may see and do what
| | Owner | Technician | Clerk | Manager |
|-|-|-|-|-|
| See appliances and repairs, report a fault, write a message | Their own | All | All | All |
| Accept or decline a quote | Their own | Their own | Their own | Their own |
| Cancel an open repair | Their own, until they accept | All | All | All |
| Record or correct a sale, add, withdraw or put back an extra warranty | | | Yes | Yes |
| Write a quote, complete a repair, keep the parts list | | Yes | | Yes |
| Give roles, change the settings | | | | Yes |

An owner learns nothing about anyone else's appliances, and a visitor sees nothing at all.

An owner who isn't staff is never sent a description, message, reason or note that was written while the appliance had another address, whoever wrote it, or another owner's name in its history.

Nobody loses an appliance by someone else's hand without being mailed.

Nobody's messages use up anyone else's room to write.

No new invitation outlasts its sender's time as a manager.

### Cover
- Cover is judged on the day that the fault was reported, however long the repair takes. That's the dealer's date at the time, and it never changes.
- A part is free if the sale's parts warranty was running on that day, or the warranty from an earlier fitting of the same part, or an extra warranty that covers it. Labor is free if the sale's labor warranty was, or an extra that covers labor.
- An extra is a maker's warranty or a plan. It's never edited, and covers nothing while it's withdrawn. Otherwise it *stands*.
- An extra that's put back covers just the faults that it would have covered had it never been withdrawn, apart from repairs that have ended.
- The history keeps every withdrawal and every putting back, with who did it and when.
- A plan never pays for a fault that was reported before it was recorded, or dated before its first day.
- Adding a warranty, or putting one back, never makes a free line payable.
- Nobody is charged for a covered line.
- The warranty that a line names is one that the appliance has for that part, or for labor.
- Every fitted part starts a warranty of its own, on the day that its repair is completed. Nothing else starts one.
- Replacing a part never shortens its cover, or any other part's, extras included.
- While a standing extra names a part, that part stays in the parts list, and the appliance keeps its kind.

### Quotes
- Only the owner can accept or decline, and their answer applies only to the quote that they saw.
- Once a page has shown a quote, no press counts for its replacement until the person has been told of the change.
- Every open quote is judged by the warranties that stand.
- Any change makes a new version of the quote, which needs a fresh acceptance. Earlier versions are kept as they were.
- An acceptance is kept when a technician sends the same quote again, and is lost when any line changes.
- An acceptance can't be taken back, except by asking the staff to cancel.
- No repair is completed unless its latest quote has been accepted.
- A repair that's completed or canceled never changes again.

## Other rules that a user would notice
- An appliance belongs to the email address on its sale. Whoever confirms that address sees it, whether they join before the sale or years after.
- Days are the dealer's, in the time zone in the settings. That's UTC until a manager chooses one. If a new zone sets the date back, a warranty that has begun still covers a fault that's dated before its first day, unless it's a plan.
- A sale can't be dated in the future, and the same model and serial number can't be recorded twice.
- A new or changed sale date can't be before January 1, 1970. A sale that's already saved with such a date may keep it through other corrections.
- An appliance's page and its owner's home page give the end of each row's unbroken cover from today, or the day it starts if it's all still to come. If a fitted part's own warranty ends on another day, the appliance's page gives that too. The staff's table of appliances goes by the same cover.
- The anniversary is covered. Twelve months from March 1 run through the next March 1, and 90 days through the 90th day after the fitting. If the last month is too short, cover runs through its last day.
- A fitted part's warranty covers the part, and not the labor of replacing it again. A part that's replaced for free starts one too, every time.
- A warranty of 0 months is no warranty, even on the day of the sale.
- An appliance can have several open repairs. A part that's fitted after a fault was reported doesn't cover that fault.
- Once an appliance has had 20 reports in 30 days, including canceled ones, only the staff can add another.
- A part is the same part if it's the same entry in the parts list. It appears once on a quote, so an oven's two elements are two entries. It can't be removed from the list while it's on any repair's latest quote.
- A quote has 1 to 50 lines. A technician sets each price and each part's warranty, of 1 to 730 days, but never what's covered. Labor is rounded to the nearest cent.
- In a quote's "Add a part" and an extra's "Parts", Enter picks the highlighted part or does nothing. While either holds any text, its form isn't sent, and says to pick a part or clear the text.
- A half-written quote stays on the technician's device, for their account, until they send or cancel it.
- A quote with the same lines in any order, and the same findings and currency, is the same quote. Sending it again keeps its version, its order and its answer, and mails nobody. A task that's there twice counts twice. In a real revision, a line that's retyped as it was isn't listed as a change.
- A quote keeps the currency and the parts' names that it was sent with, even when it's revised. A technician can choose the desk's new currency, which converts nothing, or add a part again to get its new name.
- If a tab has shown a quote, on the repair's screen or in the editor, and it's replaced, the next press of Accept, Decline, Complete or Cancel there is stopped with the reason, whatever screens came between. The press after that counts. A revision that was sent from that tab stops nothing, a price in a list isn't a quote, and a new tab or a reload starts afresh.
- A quote with nothing to pay still needs accepting.
- The desk can't accept for an owner who phones, or backdate a report. An owner with no email address can't use it.
- Refunds, tax and payment are left to the dealer's till. Prices are what the owner pays.
- An owner who has declined can still accept, until the repair is canceled or the quote is revised.
- A clerk can correct a sale at any time, and the owner sees who changed what. An open quote whose lines or owner change becomes a new version. Completed repairs aren't judged again.
- A correction may take cover from a reported fault, since a slip of 240 months for 24 has to be put right.
- A correction can't date a sale after one of its faults, or change its kind once parts are quoted. Canceled repairs don't count there.
- Correcting the address moves the appliance, with its dates, stages, quotes, findings and fitted parts. A move needs no second person's consent, but nobody can move one to their own address.
- Each move mails the address that loses the appliance, even if it's moved back at once, unless that address made the move. The mail names the dealer, and has no link and nothing about the appliance or its new owner. It's tried until the relay takes it.
- A hidden description reads "Reported under another owner." Hidden messages, reasons and notes are left out, and come back if the appliance does. The desk's own note of why a quote has a new version is never hidden.
- Whatever someone did while the appliance was theirs is by "Another owner" to the other owners, including a quote, a correction or a change of warranties by one of the staff.
- A step from a release that didn't save addresses is given to an owner by its time, on the understanding that the clock was never set back around a move. One from the very millisecond of a move is hidden from both owners.
- Each account can write up to 200 messages on a repair, while it's open. The owner at the time and all the staff can read them. A repair is saved whole, so nobody could add to one that had reached the store's 64 MiB, which would take some 40 accounts that each wrote 200 of the longest.
- An owner is mailed a link when a sale is recorded, an extra is added, withdrawn or put back, a quote is sent, or the staff write, complete or cancel, unless they did it themselves. The staff are only mailed as owners. They work from the board, which flags a repair whose last message is the owner's.
- Renaming a part in the list keeps its cover. Names, models and serial numbers are compared without capitals, or any kind of space, dash or invisible character.
- A search of Appliances or Repairs finds the rows that have each of its words. A word may be any stretch of a model or a serial number, compared in that way and without accents.
- Staff may own appliances, and may record and repair their own. They're trusted with their own cover, a manager with the time zone, and a technician with naming the part.
- A manager can withdraw an invitation until it's accepted, which ends its link and frees the address. A second invitation replaces the first one's link and role. An account's address never changes.
- Demoting or disabling a manager withdraws each invitation of theirs that hasn't been accepted, even an expired one, and whoever does it is told how many. Restoring the manager brings none back. An invitation is that of whoever last sent it, and changing the invitee's role isn't sending it.

### Extra warranties
- Up to 20 stand on an appliance at once. Each has a name of up to 100 characters and 1 to 360 months. It covers chosen parts (one or more, listed for that kind), all parts, labor, or all parts and labor.
- A maker's warranty runs from the sale date, follows a correction of it, and covers faults that are already open.
- A plan runs from its own first day, from today to ten years ahead. It has no bearing on a report that was made before it was recorded, even that day.
- A free line names the covering warranty that ends last. A payable line names the plan that starts soonest, if one was recorded before the report but hadn't begun, and otherwise the warranty that ended last. Ties go to the sale's, then a fitting's, then the extra that was added first.
- Adding, withdrawing or putting back one judges open quotes again. One whose lines change becomes a new version, even if only the warranty that it names has changed. The others keep their answers, and repairs that have ended stay as they were.
- In the history, the latest withdrawal of an extra that's still withdrawn has a "Put back" button, which asks first. An extra can be withdrawn and put back any number of times.
- One that's put back has its old terms, and its old place in the list and in ties. A plan keeps its first day, even if that has passed, and a maker's warranty runs from the sale date as it now is.
- Putting one back is refused if it already stands, if 20 do, or if one of its chosen parts is no longer listed for the appliance's kind. If only the kind has changed, it's taken once that's corrected. A withdrawn extra's parts needn't stay listed, and one that's listed again is another part.
- A mistyped extra is withdrawn and added again, as a new one.
- The form offers to copy each maker's warranty that stands on another appliance of the same model and kind. Those with the same terms are offered once. A copy only fills in the form, and has no tie to its original.
- The chart draws an extra on every row that it covers. A chosen part has one row, shared with its fittings, under the name that it now has in the parts list.
- Extras move with the appliance, so later owners see their names, including those of withdrawn ones in its history.
