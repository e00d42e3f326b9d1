# Reviews

## January 8, 2027, at 58568be
Three bugs, none of them severe. I found no line that was judged wrongly, no acceptance that counted for an unseen quote, no leak between owners and no lost data.

In the cases, Ann's washer is out of warranty, Tom is a technician and Cleo a clerk. A drain pump is $64, a motor $210 and the labor $120.

### Bugs, worst first
1. **Enter on a part that doesn't match sends the unfinished quote, or adds the unfinished warranty.** Both were seen in Chromium.
   - Input: Ann has accepted a pump at $184. Tom revises the quote, removes the pump, types "moter" in "Add a part" and presses Enter. Or Cleo, adding a maker's warranty, picks Motor, then types "Drain pmup" in "Parts" and presses Enter.
   - Right answer: nothing is sent, and the form stays open. In those fields Enter picks a part, so a typo shouldn't turn it into a step that can't be taken back.
   - What it did: Tom's quote 2 went out with no part, at $120, while the picker said "No matches". Ann was mailed, and could accept that price. Cleo's warranty was saved for the motor alone, and Ann was mailed. It can't be edited, and stays in the history. Neither was told that the typed part had been left out.
2. **A search misses a serial number that the desk counts as the same.**
   - Input: record Norda W8s with the serials "SN-4471-22" and "SN558833". Search Appliances for "SN447122", and for "SN-5588-33".
   - Right answer: each finds its washer. NOTES.md says that models and serial numbers are compared without spaces or dashes.
   - What it did: both found nothing, and so did "NordaW8". Recording "SN447122" was then refused as "already recorded", so the clerk is told both that it isn't there and that it is.
3. **A quote that's retyped just as it was loses its acceptance.**
   - Input: Ann has accepted a quote. Tom revises it, removes the task "Fit and test", adds it again with the same 1.5 hours at $80, and sends it.
   - Right answer: quote 1 stays accepted. NOTES.md says "Sending an identical quote again keeps the owner's answer", and every line reads the same.
   - What it did: quote 2 waited for an answer, and gave its changes as "Added Fit and test: $120.00 to pay" and "Removed Fit and test." Removing the first of two parts and picking it again also made a quote 2, which listed no change at all.

### For the owner to decide
README.md or NOTES.md allows each of these. I saw each, and it could hurt someone.
- **A technician can make a withdrawal permanent, with no warning.** A plan for the pump and the door lock was withdrawn, and Tom removed Door lock from the parts list. The plan could then never be put back, and Ann's open pump quote stayed at $184, not $120. This is the open question in NOTES.md.
- **A repair that's completed during a mistaken withdrawal stays payable.** After the plan was put back, it still read $184, and nothing on it said that a refund may be due.
- **A plan can pay for an older fault.** Ann's motor was quoted at $330. She bought a plan and reported the same fault again, and that quote was $0. README.md speaks of canceling first, but she didn't have to.
- **The same part can be charged twice.** With two open reports, Tom fitted a pump for one. The other's pump stayed payable, and its explanation didn't mention the new pump's warranty.
- **A clerk can take an appliance by way of a second address.** Cleo moved Ann's washer to cleo+home@, and that account accepted its quote. Ann was mailed that she had lost it.
- **Findings reach the next owner.** That account read "Ann's key is under the mat." in Tom's findings. The quote editor doesn't warn of this.
- **If the server's clock is set back, the history is out of order.** With it set back two minutes after a withdrawal, the history read "added, put back, withdrew" for a plan that stood.

### What else I tried
- **In scenes:** Accept after a second revision, an outage and a restart; lost replies; drafts under a colleague's quote, a new currency, and a renamed or removed part; a move under an open page or form; odd prices, hours, addresses and time zones; a leap-day sale; and the chart on a phone.
- **On the built server:** a stranger and a visitor; odd text, and the largest quote; 200 races each of accepting, completing and withdrawing, of two puttings back, and of two managers demoting each other; a kill during writes, which lost none of 3,420 confirmed sales; a second server on the same data; a journal cut short; no mail settings; and 90 refused addresses, which didn't delay other mail.
- **At size:** with 50,000 appliances and 25,000 repairs, the searches, the board and removing a part each took under 0.1 s.
- **Not tried:** a release build, and its backup tool.
