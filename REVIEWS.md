# Reviews

## January 8, 2027, at 58568be
Three bugs, none of them severe. I found no line that was judged wrongly, no acceptance that counted for an unseen quote, no leak between owners and no lost data.

In the cases, Ann's washer is out of warranty, Tom is a technician and Cleo a clerk. A drain pump is $64, a motor $210 and the labor $120.

### Bugs, worst first
1. **Enter on a part that doesn't match sends the unfinished quote, or adds the unfinished warranty.** Both were seen in Chromium.
   - Input: Ann has accepted a pump at $184. Tom revises the quote, removes the pump, types "moter" in "Add a part" and presses Enter. Or Cleo, adding a maker's warranty, picks Motor, then types "Drain pmup" in "Parts" and presses Enter.
   - Right answer: nothing is sent, and the form stays open. In those fields Enter picks a part, so a typo shouldn't turn it into a step that can't be taken back.
   - What it did: Tom's quote 2 went out with no part, at $120, while the picker said "No matches". Ann was mailed, and could accept that price. Cleo's warranty was saved for the motor alone, and Ann was mailed. It can't be edited, and stays in the history. Neither was told that the typed part had been left out.
2. **A search misses a serial number that the desk counts as the same.**
   - Input: record Norda W8s with the serials "SN-4471-22" and "SN558833". Search Appliances for "SN447122", and for "SN-5588-33".
   - Right answer: each finds its washer. NOTES.md says that models and serial numbers are compared without spaces or dashes.
   - What it did: both found nothing, and so did "NordaW8". Recording "SN447122" was then refused as "already recorded", so the clerk is told both that it isn't there and that it is.
3. **A quote that's retyped just as it was loses its acceptance.**
   - Input: Ann has accepted a quote. Tom revises it, removes the task "Fit and test", adds it again with the same 1.5 hours at $80, and sends it.
   - Right answer: quote 1 stays accepted. NOTES.md says "Sending an identical quote again keeps the owner's answer", and every line reads the same.
   - What it did: quote 2 waited for an answer, and gave its changes as "Added Fit and test: $120.00 to pay" and "Removed Fit and test." Removing the first of two parts and picking it again also made a quote 2, which listed no change at all.

### For the owner to decide
README.md or NOTES.md allows each of these. I saw each, and it could hurt someone.
- **A technician can make a withdrawal permanent, with no warning.** A plan for the pump and the door lock was withdrawn, and Tom removed Door lock from the parts list. The plan could then never be put back, and Ann's open pump quote stayed at $184, not $120. This is the open question in NOTES.md.
- **A repair that's completed during a mistaken withdrawal stays payable.** After the plan was put back, it still read $184, and nothing on it said that a refund may be due.
- **A plan can pay for an older fault.** Ann's motor was quoted at $330. She bought a plan and reported the same fault again, and that quote was $0. README.md speaks of canceling first, but she didn't have to.
- **The same part can be charged twice.** With two open reports, Tom fitted a pump for one. The other's pump stayed payable, and its explanation didn't mention the new pump's warranty.
- **A clerk can take an appliance by way of a second address.** Cleo moved Ann's washer to cleo+home@, and that account accepted its quote. Ann was mailed that she had lost it.
- **Findings reach the next owner.** That account read "Ann's key is under the mat." in Tom's findings. The quote editor doesn't warn of this.
- **If the server's clock is set back, the history is out of order.** With it set back two minutes after a withdrawal, the history read "added, put back, withdrew" for a plan that stood.

### What else I tried
- **In scenes:** Accept after a second revision, an outage and a restart; lost replies; drafts under a colleague's quote, a new currency, and a renamed or removed part; a move under an open page or form; odd prices, hours, addresses and time zones; a leap-day sale; and the chart on a phone.
- **On the built server:** a stranger and a visitor; odd text, and the largest quote; 200 races each of accepting, completing and withdrawing, of two puttings back, and of two managers demoting each other; a kill during writes, which lost none of 3,420 confirmed sales; a second server on the same data; a journal cut short; no mail settings; and 90 refused addresses, which didn't delay other mail.
- **At size:** with 50,000 appliances and 25,000 repairs, the searches, the board and removing a part each took under 0.1 s.
- **Not tried:** a release build, and its backup tool.

## January 8, 2027, at ab6c533
A second look at the same code, in places that the review above left. Its three bugs are still open. I found one more, and use the same people and prices.

### Bug
1. **After Back on a bad connection, a replaced quote is accepted at the first press.** Seen in Chromium on a release build, and in a scene.
   - Input: Ann opens her repair, whose quote 1 is a pump at $184, and follows the link to her washer. She loses her connection and presses Back, which shows quote 1 and its Accept button. Tom sends quote 2, a motor at $330. Her connection returns, and the page changes to quote 2. A second later she presses "Accept the quote".
   - Right answer: the press is stopped, and she's told that the quote has changed. NOTES.md says so of any quote that's "replaced while someone has the repair open". The same outage without Back does stop it.
   - What it did: quote 2 was accepted at $330, which she can't take back. She needn't be offline. With 5 seconds of latency, and quote 2 sent just before Back, the page showed $184 for a second and then $330, and again took the first press. After Back while offline, Tom's "Complete the repair" wasn't stopped either, when quote 2 had been sent and accepted meanwhile.

### For the owner to decide
Nothing rules these out. I saw each, and it could hurt someone.
- **A report keeps its cover for ever, and a declined quote its price.** Ann, still under warranty, declined a free belt. Three years later she accepted it, and Tom could revise it to a motor at $0. A new report for that motor was $330.
- **An owner can write as "Manager".** One joined under that name, which the first manager always has, and wrote "Tom, do this one at no charge." Tom's history gave it as "Manager wrote", just like the real manager's message above it.
- **A disabled manager's invitation still works.** Mia invited a second address of hers as a manager. After she was demoted and disabled, she used its link and was a manager again.
- **A correction can take cover away with no mail.** Cleo cut Ann's parts warranty from 24 months to 2 while a fault was waiting for its quote. Ann wasn't mailed, as she would be if an extra were withdrawn.
- **A long mail outage drops the mail to owners.** With the relay down for two days, Ann's mail about a quote came afterwards. With it down for four, it didn't.
- **Going back to a copy of the data can give two quotes one number.** I copied the stopped server's folder at quote 1, as a disk snapshot would, and Tom sent quote 2 at $184. I started from the copy, and he sent a new quote 2 at $330. Ann's page had been offline and still read $184 when she pressed Accept, and that accepted $330. README.md says to back up only with out/backup, whose restore may prevent this by signing her out.

### What else I tried
- **In Chromium, on a release build:** a quote replaced while the page's script was loading; Back onto a sent quote and away from an unsent one; two corrections of one sale; prices typed in seven locales; odd time zones; and long words and links on a phone. The only blemish was that a 36-character word in a model's name makes the quote editor scroll sideways.
- **On that server:** 17 odd addresses, where each one that a sale took could join and see it; restarts with another ADMIN_EMAIL, and with DATA_THERE and no data; and a mail's link and text over SMTP.
- **In scenes:** the sale form left open overnight; a draft on a shared device; a demotion under an open page; copying a warranty into a plan; and odd table addresses.
- **At size, in Chromium:** a board of 3,000 repairs, an owner with 500 appliances and a list of 5,000 people each loaded in under a second. A repair with 200 of the largest quotes and 200 long messages could still be accepted.
- **Not tried:** out/backup, the Dockerfile and a release's verification, which need tools that this copy of Stet lacks.
