# Reviews

Each review is as it was written. Since the two below, bugs 1 and 2 have been fixed, Enter on a tick
closes nothing, and the dialog warns of a stalled overruling. The owner has accepted bug 3, which is
under Limits in README.md, as is what's left of the other questions.

## 2027-01-09, of 4280730

### What I tried
- The built server against a model written from NOTES.md, in six random histories of about 440 cases
  each, with reconsiderations, overrulings, disabled voters and routine closings. They always agreed.
- A visitor, a specialist closing routine cases, two managers demoting each other at once, odd names
  and amounts, and a restart after a kill.
- The dialog for routine cases through an outage, a restart, an ended session, a demotion, a double
  click, Cancel, Back and a hidden tab, and in Chromium with up to 300 cases or 1,000 decisions.
- In Chromium, voting, editing, the table's search, the spreadsheet and the dialogs at a phone's width.

### Bugs, worst first

**1. With a long history, "Close the ticked cases" freezes the page, and then closes nothing.**
- *Input:* 1,000 approved decisions and 50 routine cases, all with just Used up, as `close_routine` in
  test/ten_years.py makes them. In Chromium, a manager opens the dialog and confirms.
- *Right answer:* all 50 are closed in a second or so. README.md's Limits allow about 300 cases under
  1,000 decisions, and the server closes these same 50 in 0.7 s when it's called without the page.
- *What it did:* the tab froze for about 40 s, and then said "That wasn't saved, because the server
  can't be reached. Please try again." The server was up and answering, and all 50 stayed open. Trying
  again did the same. Unticking, which README.md advises for a large batch, doesn't help.

  | Decisions that govern each | Routine cases | Frozen for | Then |
  |-|-|-|-|
  | 200 | 60 | 6 s | closed |
  | 300 | 100 | 26 s | closed |
  | 1,000 | 50 | 38 to 47 s | none closed |
  | 1,000 | 60, with one ticked | 49 s, and sluggish for 2 more minutes | none closed |
  | 1,000 | 100 | 187 s | none closed |
  | 1 | 300 | 67 s | none closed |

**2. If the manager presses Back while a confirmation is waiting, she's never told what wasn't closed.**
- *Input:* the ticket's history, with #3, #4 and #5 routine. Marta goes from Factors to Open cases, and
  opens the dialog. Her connection drops, Duda changes her vote on #3 to refuse, and Marta confirms.
  After 5 s with no answer she presses the browser's Back, and 2 s later the connection returns.
- *Right answer:* she's told that #4 and #5 were closed, and that #3 wasn't. NOTES.md has "Every ticked
  case is either closed, or named to the manager as not closed" as a rule that must always hold.
- *What it did:* #4 and #5 were closed and #3 wasn't, and she was left on Factors with no message of
  any kind. Forward showed none either. I saw this in a scene, and with two cases in Chromium.

**3. A case that stops being routine and becomes so again keeps its tick, if the tab was hidden.**
This does little harm, since the case is routine when it's closed.
- *Input:* the same history, in a scene. Marta opens the dialog and switches to another tab. Duda
  changes her vote on #3 to refuse, and ten minutes later back to approve. Marta returns and confirms.
- *Right answer:* #3 stays open unless she ticks it again, as it does when her tab is showing. NOTES.md
  says that a case loses its tick if it stops being routine, and that one which becomes routine while
  the dialog is open isn't closed unless the manager then ticks it.
- *What it did:* "Closed 3 of 3 cases", with no word about #3.

### For the owner to decide
The first three are under Limits in README.md. I tried each.
- **One vote can make a whole line of cases routine again.** #2 followed #1, which was then overruled
  6–0. Marta alone reconsidered #2, voted to approve, and closed that as #4, with no reason. You've
  accepted that this takes the credit out of doubt. But #4 also counts as sound, so a new case with its
  factors and six votes was then offered as routine. Should such a decision count for that?
- **A manager can overrule the team alone, and the case doesn't show how.** Marta disabled the other
  five, overruled three decisions 1–0, and enabled them again. The decision has its 1–0, but neither
  it nor its discussion says that the team was one person. Should it record the team's size?
- **Two people can have names that are drawn the same.** Beside "ana", a manager could invite
  "аna" with a Cyrillic letter, and "ana" followed by U+2800 or U+FFFC, which Chromium draws as
  nothing. Votes are shown by name alone. Should such names be refused?
- **Closing routine cases can stall an overruling that's ready.** A reconsideration had six votes to
  overrule a decision. Marta closed a routine case that followed that decision and had its factors. All
  six votes were set aside, and everyone had to vote again. That's by the rules, but the dialog doesn't
  say that a decision is being reconsidered. Should it?

I couldn't reach the 2 MB limit on a confirmation from the page, because bug 1 comes first.

## 2027-01-09, of c5c7861

This looked where the review above didn't. It found no new bug, only another way into bug 2. The code
hasn't changed, so those three bugs still stand.

### What I tried
- An upgrade from data that the first release saved, going back to that release, a journal that was cut
  short, two servers on one folder, and ADMIN_EMAIL naming a disabled, invited or existing person.
- Invitations through a relay that was slow, refused an address or was down across a kill, one link
  used four times at once, and dismissing the sender of an invitee who was disabled.
- The screens that the server draws, as a visitor, a specialist and someone who is disabled, and a
  vote taken back from another site.
- In scenes, a tie that another manager broke first, one person voting from two devices, an edit under
  a withdrawal or another edit, and half-filled forms through Back, a reload and a retired factor.
- In Chromium, a case's screen, its closing dialog, the new case form and the table under 1,000
  decisions. Each step took under a second, but for one stall of 12 s that I couldn't repeat.
- In Chromium, Portuguese and other time zones, the largest amounts, markup in a title, odd addresses,
  Back after signing out, changing a name and a password, and random steps by three people.
- I couldn't try out/backup or the Dockerfile, since `stet deploy docker` needs a tool that I lacked.

### More on bug 2: a reload loses the result too
- *Input:* the ticket's history, in a scene. Marta opens the dialog, and her requests then take 3 s to
  arrive. Duda changes her vote on #3 to refuse. Marta confirms, and reloads while she's waiting.
- *Right answer:* she's told that #4 and #5 were closed, and that #3 wasn't, since "Every ticked case is
  either closed, or named to the manager as not closed."
- *What it did:* #4 and #5 were closed, and nothing named #3 as not closed. This is milder than Back,
  since she's told "Your last change may not have been saved before you left. Please check.", and #3
  is on the list in front of her.

### For the owner to decide
I tried each. NOTES.md or README.md names the gaps behind the second and the last.
- **Enter on a tick closes every ticked case.** In the dialog for routine cases, the first Tab goes to
  the first case's box. Pressing Enter there, as someone might to untick it, closed all three cases for
  good, that one included. Forms usually work that way. Should this one need its button?
- **An invitation from before senders were saved lets a dismissed manager back in.** On the first
  release, Rui invited a second address of his as a manager. After the upgrade, Marta disabled him. He
  used the link, signed in as a manager, and enabled his own account again. It only works for a week
  from the invitation. Should an upgrade end such invitations, or README.md say to delete them?
- **A manager isn't told that an invitation couldn't be mailed.** The relay refused one address, and
  couldn't take "joão@example.com". The server gave up on both and logged it, but People listed them as
  invited, like one that was sent. Should it say so?
- **One specialist can make the first screen unusable, and it's slow to put right.** With 1,000
  decisions that govern them, a script opened 10,000 cases in about 10 s. The list of open cases then
  took the server 11 s, and was 41 MB. Cases can only be withdrawn one at a time, and comments can't be
  removed at all. Should there be a quota?
