# Notes

## Rules that must always hold
### Who may see and do what
| | Owner | Technician | Clerk | Manager |
|-|-|-|-|-|
| See appliances and repairs, report a fault, write a message | Their own | All | All | All |
| Accept or decline a quote | Their own | Their own | Their own | Their own |
| Cancel an open repair | Their own, until they accept | All | All | All |
| Record or correct a sale, add, withdraw or put back an extra warranty | | | Yes | Yes |
| Write a quote, complete a repair, keep the parts list | | Yes | | Yes |
| Give roles, change the settings | | | | Yes |

- An owner learns nothing about anyone else's appliances, and a visitor sees nothing at all.
- An owner who isn't staff is never sent a description, message, reason or note that was written while the appliance had another address, whoever wrote it, or another owner's name in its history.
- Nobody loses an appliance by someone else's hand without being mailed.
- Nobody's messages use up anyone else's room to write.
- No new invitation outlasts its sender's time as a manager.

### Cover
- Cover is judged on the day that the fault was reported, however long the repair takes. That's the dealer's date at the time, and it never changes.
- A part is free if the sale's parts warranty was running on that day, or the warranty from an earlier fitting of the same part, or an extra that covers it. Labor is free if the sale's labor warranty was, or an extra that covers labor. Nobody is charged for a covered line.
- The warranty that a line names is one that the appliance has for that part, or for labor.
- Every fitted part starts a warranty of its own, on the day that its repair is completed. Nothing else starts one.
- Replacing a part never shortens any part's cover, and adding an extra or putting one back never makes a free line payable.
- An extra is never edited, and covers nothing while it's withdrawn. Otherwise it *stands*. The history keeps every withdrawal and every putting back, with who did it and when.
- An extra that's put back covers just the faults that it would have covered had it never been withdrawn, apart from repairs that have ended. So it has its old terms, its old first day if it's a plan, and its old place in the list and in ties.
- A plan never pays for a fault that was reported before it was recorded, even that day, or dated before its first day.
- While a standing extra names a part, that part stays in the parts list, and the appliance keeps its kind.

### Quotes
- Only the owner can accept or decline, and their answer applies only to the quote that they saw. An acceptance can't be taken back, except by asking the staff to cancel.
- Every open quote is judged by the sale as it now is, and the extras that stand.
- A quote that changes is a new version, which needs a fresh acceptance, and earlier versions are kept as they were. That goes for its owner, its findings, its currency and any line, even if only the warranty that the line names has changed. The same lines in another order, or retyped, are no change, though a task that's there twice counts twice. A quote that's sent or judged again with no change keeps its version, its order and its answer, and mails nobody.
- Once a tab has shown a quote, on the repair's screen or in the editor, no press there counts for its replacement until the person has been told. The next Accept, Decline, Complete or Cancel is stopped with the reason, whatever screens came between, and the press after that counts. A revision that was sent from that tab stops nothing, a price in a list isn't a quote, and a new tab or a reload starts afresh.
- No repair is completed unless its latest quote has been accepted, even if there's nothing to pay.
- A repair that's completed or canceled never changes again.

## Other rules that a user would notice
### Days and cover
- Days are the dealer's, in the time zone in the settings. That's UTC until a manager chooses one. If a new zone sets the date back, a warranty that has begun still covers a fault that's dated before its first day, unless it's a plan.
- The anniversary is covered. Twelve months from March 1 run through the next March 1, and 90 days through the 90th day after the fitting. If the last month is too short, cover runs through its last day. A warranty of 0 months is no warranty, even on the day of the sale.
- A fitted part's warranty covers the part, and not the labor of replacing it again. A part that's replaced for free starts one too, every time.
- A free line names the covering warranty that ends last. A payable line names the plan that starts soonest, if one was recorded before the report but hadn't begun, and otherwise the warranty that ended last. Ties go to the sale's, then a fitting's, then the extra that was added first.
- An appliance's page and its owner's home page give the end of each row's unbroken cover from today, or the day it starts if it's all still to come. If a fitted part's own warranty ends on another day, the appliance's page gives that too. The staff's table of appliances goes by the same cover.

### Sales and moves
- An appliance belongs to the email address on its sale. Whoever confirms that address sees it, whether they join before the sale or years after.
- The same model and serial number can't be recorded twice. A sale can't be dated in the future, or before January 1, 1970, though one that's already saved with such an early date may keep it through other corrections.
- A clerk can correct a sale at any time, and the owner sees who changed what. A correction can't date a sale after one of its faults, or change its kind once parts are quoted. Canceled repairs don't count there.
- Correcting the address moves the appliance, with its dates, stages, quotes, fitted parts and extras, including withdrawn ones. A move needs no second person's consent, but nobody can move one to their own address.
- After a move, a hidden description reads "Reported under another owner." Hidden messages, reasons and notes are left out, and come back if the appliance does. The desk's own note of why a quote has a new version is never hidden.
- Whatever someone did while the appliance was theirs is by "Another owner" to the other owners, including a quote, a correction or a change of warranties by one of the staff.
- A step from a release that didn't save addresses is given to an owner by its time, on the understanding that the clock was never set back around a move. One from the very millisecond of a move is hidden from both owners.

### Extra warranties
- Up to 20 stand on an appliance at once. Each has a name of up to 100 characters and 1 to 360 months. It covers chosen parts (one or more, listed for that kind), all parts, labor, or all parts and labor.
- A maker's warranty runs from the sale date as it now is, and covers faults that are already open. A plan runs from its own first day, from today to ten years ahead.
- A mistyped extra is withdrawn and added again, as a new one. A plan that's added again has no bearing on the faults that were reported under the old one.
- An extra can be withdrawn and put back any number of times, by a button that asks first, on its latest withdrawal in the history. Putting it back is refused if it already stands, if one of its chosen parts is no longer listed for the appliance's kind, or if 20 stand. If only the kind has changed, it's taken once that's corrected.
- The form offers to copy each maker's warranty that stands on another appliance of the same model and kind. Those with the same terms are offered once. A copy only fills in the form, and has no tie to its original.
- The chart draws an extra on every row that it covers. A chosen part has one row, shared with its fittings, under the name that it now has in the parts list.

### Repairs and quotes
- An appliance can have several open repairs. Once it has had 20 reports in 30 days, including canceled ones, only the staff can add another.
- A quote has 1 to 50 lines. A technician sets each price and each part's warranty, of 1 to 730 days, but never what's covered. Labor is rounded to the nearest cent.
- A quote keeps the currency and the parts' names that it was sent with, even when it's revised. A technician can choose the desk's new currency, which converts nothing, or add a part again to get its new name.
- A new version lists its changes. A line that's retyped as it was isn't among them, and one that's renamed is listed as added and removed.
- A half-written quote stays on the technician's device, for their account, until they send or cancel it.
- An owner who has declined can still accept, until the repair is canceled or the quote is revised.
- Each account can write up to 200 messages on a repair, while it's open. The owner at the time and all the staff can read them.

### Parts and searches
- A part is the same part if it's the same entry in the parts list, so renaming it keeps its cover. It appears once on a quote, so an oven's two elements are two entries. It keeps its kind, and can't be removed from the list while it's on any repair's latest quote.
- In a quote's "Add a part" and an extra's "Parts", Enter picks the highlighted part or does nothing. While either holds any text, its form isn't sent, and says to pick a part or clear the text.
- Parts' names, models and serial numbers are compared without capitals, or any kind of space, dash or invisible character.
- A search of Appliances or Repairs finds the rows that have each of its words. A word may be any stretch of a model or a serial number, compared in that way and without accents.

### Mail and invitations
- An owner is mailed a link when a sale is recorded, an extra is added, withdrawn or put back, a quote is sent, or the staff write, complete or cancel, unless they did it themselves. The staff are only mailed as owners. They work from the board, which flags a repair whose last message is the owner's.
- Each move mails the address that loses the appliance, even if it's moved back at once, unless that address made the move. The mail names the dealer, and has no link and nothing about the appliance or its new owner.
- An invitation is that of whoever last sent it. Sending it again replaces its link and its role, but changing the invitee's role isn't sending it. The invitee accepts by that link or by one for a new password, and can't create an account by themselves meanwhile.
- Withdrawing an invitation ends its link and frees the address. Any manager can do that until it's accepted. Demoting or disabling its sender does it too, even if it has expired, and whoever does that is told how many went. Restoring the manager brings none back.
