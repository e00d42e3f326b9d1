# Notes

## Open questions
Each says what the app does until the owner decides otherwise.

- **Was the server's clock ever set back around a move, under a release that didn't save addresses with steps?** It's taken not to have been. Those steps can only be given to an owner by their times, so one could then go to the wrong side of the move. One from the very millisecond of a move is hidden from both owners. All such steps on a moved appliance could be left to the staff instead.
- **Will some 40 accounts ever write 200 of the longest messages on one repair?** It's taken that they won't, since only the staff and its owners can write there. A repair is saved whole, and the store takes 64 MiB in one change, so beyond that nobody could add to it. Messages could have a table of their own instead.

## Rules that must always hold
### Who may see and do what
| | Owner | Technician | Clerk | Manager |
|-|-|-|-|-|
| See appliances and repairs, report a fault, write a message | Their own | All | All | All |
| Accept or decline a quote | Their own | Their own | Their own | Their own |
| Cancel an open repair | Their own, until they accept | All | All | All |
| Record or correct a sale | | | Yes | Yes |
| Write a quote, complete a repair, keep the parts list | | Yes | | Yes |
| Give roles, change the settings | | | | Yes |

An owner learns nothing about anyone else's appliances, and a visitor sees nothing at all.

An owner who isn't staff is never sent a description, message, reason or note that was written while the appliance had another address, whoever wrote it, or another owner's name in its history.

Nobody loses an appliance by someone else's hand without being mailed.

Nobody's messages use up anyone else's room to write.

### Cover
- Cover is judged on the day that the fault was reported, however long the repair takes. That's the dealer's date at the time, and it never changes.
- A part is free if the sale's parts warranty was running on that day, or the warranty from an earlier fitting of the same part. Labor is free if the sale's labor warranty was.
- Nobody is charged for a covered line.
- The warranty that a line names is one that the appliance has for that part, or for labor.
- Every fitted part starts a warranty of its own, on the day that its repair is completed. Nothing else starts one.
- Replacing a part never shortens its cover, or any other part's.

### Quotes
- Only the owner can accept or decline, and their answer applies only to the quote that they saw.
- Any change makes a new version of the quote, which needs a fresh acceptance. Earlier versions are kept as they were.
- An acceptance can't be taken back, except by asking the staff to cancel.
- No repair is completed unless its latest quote has been accepted.
- A repair that's completed or canceled never changes again.

## Other rules that a user would notice
- An appliance belongs to the email address on its sale. Whoever confirms that address sees it, whether they join before the sale or years after.
- Days are the dealer's, in the time zone in the settings. That's UTC until a manager chooses one. If a new zone sets the date back, a warranty that has begun still covers a fault that's dated before its first day.
- A sale can't be dated in the future, and the same model and serial number can't be recorded twice.
- A new or changed sale date can't be before January 1, 1970. A sale that's already saved with such a date may keep it through other corrections.
- An appliance's page gives the day that each part's cover ends. If a fitted part's own warranty ends sooner, it gives that day too.
- The anniversary is covered. Twelve months from March 1 run through the next March 1, and 90 days through the 90th day after the fitting. If the last month is too short, cover runs through its last day.
- A fitted part's warranty covers the part, and not the labor of replacing it again. A part that's replaced for free starts one too, every time.
- A warranty of 0 months is no warranty, even on the day of the sale.
- An appliance can have several open repairs. A part that's fitted after a fault was reported doesn't cover that fault.
- Once an appliance has had 20 reports in 30 days, including canceled ones, only the staff can add another.
- A part is the same part if it's the same entry in the parts list. It appears once on a quote, so an oven's two elements are two entries. It can't be removed from the list while it's on any repair's latest quote.
- A quote has 1 to 50 lines. A technician sets each price and each part's warranty, of 1 to 730 days, but never what's covered. Labor is rounded to the nearest cent.
- A half-written quote stays on the technician's device, for their account, until they send or cancel it.
- Sending an identical quote again keeps the owner's answer. A change to the findings alone is still a change.
- A quote keeps the currency and the parts' names that it was sent with, even when it's revised. A technician can choose the desk's new currency, which converts nothing, or add a part again to get its new name.
- If a quote is replaced while someone has the repair open, their next press of Accept, Decline, Complete or Cancel is stopped, and they're told why.
- A quote with nothing to pay still needs accepting.
- The desk can't accept for an owner who phones, or backdate a report. An owner with no email address can't use it.
- Refunds, tax and payment are left to the dealer's till. Prices are what the owner pays.
- An owner who has declined can still accept, until the repair is canceled or the quote is revised.
- A clerk can correct a sale at any time, and the owner sees who changed what. An open quote whose lines or owner change becomes a new version. Completed repairs aren't judged again.
- A correction may take cover from a reported fault, since a slip of 240 months for 24 has to be put right.
- A correction can't date a sale after one of its faults, or change its kind once parts are quoted. Canceled repairs don't count there.
- Correcting the address moves the appliance, with its dates, stages, quotes, findings and fitted parts. A move needs no second person's consent, but nobody can move one to their own address.
- Each move mails the address that loses the appliance, even if it's moved back at once, unless that address made the move. The mail names the dealer, and has no link and nothing about the appliance or its new owner. It's tried until the relay takes it.
- A hidden description reads "Reported under another owner." Hidden messages, reasons and notes are left out, and come back if the appliance does. The desk's own note that a sale was corrected is never hidden.
- Whatever someone did while the appliance was theirs is by "Another owner" to the other owners, including a quote or a correction by one of the staff.
- Each account can write up to 200 messages on a repair, while it's open. The owner at the time and all the staff can read them.
- An owner is mailed a link when a sale is recorded, a quote is sent, or the staff write, complete or cancel. The staff are only mailed as owners. They work from the board, which flags a repair whose last message is the owner's.
- Renaming a part in the list keeps its cover. Names, models and serial numbers are compared without capitals, or any kind of space, dash or invisible character.
- Staff may own appliances, and may record and repair their own. They're trusted with their own cover, a manager with the time zone, and a technician with naming the part.
- A manager can withdraw an invitation until it's accepted, which ends its link and frees the address. A second invitation replaces the first one's link and role. An account's address never changes.
