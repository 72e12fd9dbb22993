# Consistent With Last Time

This is a web app for a Brazilian manufacturer's tax specialists, who decide together whether to claim doubtful state tax credits. They vote on each case, and the app warns them when the result would contradict something that they decided before. They can then follow the earlier decision, or overrule it knowingly.

## How it works
A manager keeps a list of *factors*, which are facts that a case may have. A favorable one argues for claiming the credit, and an unfavorable one argues against it. A specialist describes a case by ticking its factors, everyone votes, and a manager closes the vote. That makes a *decision*, which approves the credit or refuses it.

A decision *governs* a later case, which means that it points to that case's answer. An approval governs any case that's at least as strong, because it has all of the approval's favorable factors and no additional unfavorable ones. In the same way, a refusal governs any case that's at least as weak.

A decision *stands* until the team *overrules* it, by deciding a case that it governs the other way. That takes two-thirds of the votes, with more than half of the team taking part, and a written reason. An overruled decision governs nothing.

## Trying it
The app is written in Stet, and needs Node 22.15 or later. Run this in the project's folder to start an empty server, with you as its manager:

    ADMIN_EMAIL=marta@example.com ADMIN_PASSWORD=only-for-this-example stet run

It saves in the folder data/, so delete that to start again. You're the whole team for now, and your one vote decides.

First make a decision:
1. Open http://127.0.0.1:8080, and sign in with the address and the password above.
2. Go to **Factors**, and press **Add a favorable factor**. Name it "Used up in production", and press **Add factor**.
3. Press **Add an unfavorable factor**, and add "Invoice has defects" in the same way.
4. Go to **Open cases**, and press **New case**. Give it the title "Cutting oil", the state São Paulo and a credit of 12.500,00. Tick both factors, and press **Open the vote**.
5. Under "Your vote", press **Approve**. Then press **Close the vote**, and **Approve the credit**. The case is now decision #1, and is marked "Approved" and "By majority".

Then vote against that decision:

6. Open another case, with the title "Welding gas", the state Bahia and a credit of 8.000,00. Tick only "Used up in production". That makes it stronger than #1, so the form says "1 earlier decision points to approving". Press **Open the vote**.
7. Under "Your vote", press **Refuse**. The app warns you, and compares the two cases factor by factor below the warning:

   > **This result would overrule #1**
   >
   > Overruling takes 1 of 1 vote, and has 1. Closing now would refuse the credit.

8. To follow #1, press **Approve**, and the warning becomes "Consistent with last time". To overrule it, keep your vote to refuse, press **Close the vote**, give a reason, and press **Overrule and refuse**.

## Using it with a team
Press your name to change it from "Manager", and invite your colleagues under **People**. Each gets a link with which to choose a password. `stet run` prints that link in place of mailing it.

When the law changes, anyone can press **Reconsider** on a decided case, which opens a new vote on the same credit. An overruling *undermines* the decision that it ends, and any others that rested on that one alone. A decision that isn't undermined is *sound*, and a credit whose latest decision is undermined is *in doubt*. The **Decisions** screen shows which credits those are, with the totals and a spreadsheet to download.

An open case is *routine* when a sound decision governs it, more than half of the team has voted, and every vote goes that decision's way. A manager can close all such cases in one go, by pressing **Close routine cases** under **Open cases**.

[NOTES.md](NOTES.md) has the exact rules, including those that [SPEC.md](SPEC.md) left open.

## What's proved, and what's only tested
A test tries some examples, while a proof covers every case that could arise. It's proved that only a manager closes a vote, and that nobody casts or changes another's vote. It's proved that going against a decision that governs the case takes two-thirds of the votes, votes from more than half of the team, and a reason. It's also proved that a new decision never leaves two standing ones in contradiction, and that a decision never changes, except to be marked as overruled.

The proofs are about the server, which keeps the record. What you see on the screen is only tested, and that includes the warnings, the totals and the spreadsheet. So are signing in, and working out which decisions are undermined. The rest of this section gives the detail.

### Proved of every change to the saved data
These hold for any feature that's added later, too (src/rules.stet).

Deciding a case:
- Only a manager closes a vote, in their own name. The decision has its case's facts and votes, and at least one vote.
- No case is decided against two-thirds of its votes. Where no decision governs it, it isn't decided against its majority.
- Going against a standing decision that governs the case takes two-thirds of the votes, and a reason.
- It also takes votes from more than half of the team. A vote to overrule is early if one of the governing decisions wasn't on its voter's screen. Early votes don't count toward that half, and the two-thirds has to hold without them.
- A decision's basis, such as "By majority", is true of its votes and of what governed it, as NOTES.md defines each one. Breaking a tie takes a reason.

The record:
- No two standing decisions contradict each other, so no case is governed both ways.
- A decision cites every decision that governed its case, and no other. An overruling ends just those that it cites. Any other decision goes their way, and ends none.
- When several cases are closed in one go, one can only govern a later one if both are "Followed precedent". The later one then cites it.
- A decision begins as standing. It never changes, except to be marked as overruled by a new one that contradicts it.
- An overruling puts no credit in doubt that isn't on the list that's saved with it.
- A reconsideration is of a decided case, and always has that one's state, amount and factors.
- A decision has at most one reconsideration that wasn't withdrawn. So no credit has two open cases, and no decision is replaced twice.

Who may change what:
- Nobody casts or changes another's vote. Changing a case's factors, state or amount clears all of its votes.
- Only its author or a manager can edit or withdraw a case, and a closed one never changes.
- A specialist never removes a colleague's vote, changes the case under it, or withdraws that case.
- A case or a comment stays in the name of whoever wrote it.
- Only a manager can set someone else's name, and nobody is given one that a colleague has.
- Only a manager changes the factors, and none changes sides or is deleted.
- A case has at least one factor, each on its own side. It never gains a retired one, though a reconsideration may copy one.
- No case is given an amount of 0,00. One that has it may keep it, and a reconsideration may copy it.

### Proved of what a screen is sent, and what it sends back
With a vote or a close, the page reports what it had on its screen, and the server checks that report. The three ways below are the only ones that add a vote or a decision (src/main.stet).

Voting (src/cases.stet and src/votes.stet):
- An open case's screen is sent just the decisions that govern it, each with its true outcome and factors. Those are the ones that it's given to report.
- A vote is accepted exactly when the case is open, and the screen reports the case and its governing decisions as they now are.

Closing one case (src/closing.stet):
- A close is refused unless the screen reports the case and its governing decisions as they now are. The decision records what was reported.
- No overruling puts a credit in doubt that the screen didn't report. The screen is sent the title and amount of each credit that it's given to report.
- A manager whose screen is up to date can close in any way that it offers, with a reason if that way needs one.

Closing routine cases in one go (src/routine/):
- The dialog is sent every routine case and no other, each with its true title, amount, factors and outcome, and the numbers of all that governs it.
- With each, it's sent just the open cases that it would govern and that have at least two-thirds of their votes against it. Warning of those, and leaving it unticked, is only tested.
- Only a manager can close cases this way, and only those that were sent as ticked and are routine at that moment. No other case or decision changes.
- A case is left open unless its title, amount, factors, governing decisions and count of edits are as the screen reported.
- Each is closed as "Followed precedent", in that manager's name, with their reason and its own votes. It cites nothing that the screen didn't report.
- A ticked routine case is closed whatever happens to the rest, if the screen reported it correctly and named any earlier ones in the same go that will govern it.
- The server's reply says truly, for each tick that it was sent, whether this confirmation closed the case. Showing that reply to the manager is only tested, and so is the reason that it gives for leaving a case open.
- A page that has lost that reply is told truly whether each case that it asks about is open, or was decided and which way. That it remembers which to ask about is only tested.

The record of decisions (src/decisions.stet):
- The Decisions screen is sent each closed case exactly once, with its true amount and outcome. A decision is sent as replaced exactly when a reconsideration of it has been decided. Adding up the totals is only tested.

### Proved of the rules themselves
These are about the functions in share/.
- A standing decision governs exactly the cases that the spec says.
- A comparison has a factor that sets the case apart exactly when, by those factors, the decision doesn't govern it.
- For as long as a decision stands, it governs every case that its followers do.
- Two-thirds of the votes are always enough to overrule, if more than half of the team took part and the two-thirds holds without the early votes.
- A case that has a vote can be closed, unless it's an overruling that's waiting for those two things. The manager only has a choice of outcome in a tie that no decision governs.
- Putting a case's factors in order neither adds one nor drops one.

### Where the proofs stop
- **At the page.** The server only knows what a screen reports. It's only tested that the page draws all of it or offers to open it, reports nothing else, takes a routine case's tick away when the case changes, and only confirms by its button.
- **At the rest of what a screen is sent.** Anything that isn't named above is only tested, such as an earlier decision's title, votes and reason. So are the order of earlier decisions, and the routine cases' order, votes and comparisons, and what they reconsider.
- **At what's undermined.** Which decisions are sound, and so which credits are in doubt and which cases are routine, comes from src/doubt.stet. The proofs take its word. It's tested against a plain model of NOTES.md, as is that it names the right overruling, and that an overruling's list has no credit too many.
- **At counting who took part.** It's proved that the count never lets an overruling through too soon. That it never keeps a case waiting too long is only tested, and so is that a screen is worked out from today's team.
- **At counting edits.** A routine case's edits are counted from the notes in its discussion. That each edit leaves one, even if it only rewords the background, is only tested.
- **At what counts as the same name.** That comes from src/names.stet, which is only tested. A name is checked when it's given, so two people who already had the same one keep it.
- **At data that was already saved.** The rules are about changes, so they say nothing of data from another release or a backup. The exception is that standing decisions agree, which a start checks, by a check that's proved right. The store only runs it if another build may have saved the data, and an operator can skip it in an emergency. Three proofs rest on it: that no case is governed both ways, that an overruling ends all that it cites, and that every routine case is listed and can be closed.
- **At the state module.** Code that's added to src/state.stet or its parts could write a vote or a decision without looking at a screen. The rules about every change would still hold.
- **At Stet's libraries.** The proofs trust the store, and that the accounts give the right user, role and team. They say nothing of a call that doesn't arrive, is too large, panics or fails to save.

### What's checked at run time
Each change is also checked against the rules in src/rules.stet, and saves nothing if it breaks one. Two of those are only checked, and aren't proved: that each unused invitation's sender is an active manager, and that its sender isn't forgotten while it can be used. A release doesn't start on saved decisions that contradict each other.

### What's only tested
- Everything that the page shows, including the warnings, why a case is waiting, the closing dialog, the button and dialog for routine cases, their result through Back, a reload and a bad network, the near misses, "Followed by", the links between a credit's cases, the totals, the marks and the filter for doubt, and the spreadsheet. That includes how retired factors are numbered, and that long names stay in their space.
- That a visitor, or someone whose account is disabled, sees nothing and changes nothing, and that only a manager sees email addresses, invites people and gives roles.
- That an account takes an invitation, and that a mailed link works once, for its own person and for a limited time. That ending an invitation ends its link, and that every invitation is saved with its sender.
- That a reconsideration needs grounds, that a refused one names the case that's in the way, and that decisions which an earlier release saved can be in doubt. That a case which was saved for 0,00 still works.
- That a valid case, reconsideration, edit, comment or factor is accepted and saved as it was typed, that an edit or a withdrawal from a screen that's out of date is refused, and that no two factors in use share a name.
- That names which differ only in case, spacing or invisible characters count as the same, and that the form's search finds what a case with its ticks would.
- That the example under [Trying it](#trying-it) goes as it's told.
- Races, lost replies, crashes and restarts, random histories against a plain model, and 1,000 decisions in the built server, with 100 routine cases closed at once. The dialog for routine cases is timed in Chromium, with up to 1,000 decisions or 300 cases, and with both in slow/.

## Limits
- There's no quota. Colleagues are invited, and any of them can add as many cases and comments as the server holds.
- A manager controls who is on the team, and so the size of the quorum. One who disables colleagues or invites more addresses can change what an overruling needs.
- A credit stops being in doubt once a reconsideration of it is decided. From the case's own screen, that can be on one vote that only follows the undermined decision, since only an overruling needs a quorum there. That decision is sound, and can make other cases routine.
- A confirmation of routine cases has to fit in the server's 2 MB for a request. That's about 300 cases if 1,000 decisions govern each, and at that size, opening the dialog and confirming each take under five seconds. A larger one is refused whole, and the manager is told to untick some.
- The result of a confirmation is kept in its tab, so closing the tab or signing out may lose it.
- A ticked case that stops being routine and becomes so again, unedited, may keep its tick if the dialog was hidden or offline throughout.
- Nobody is told when an invitation can't be mailed. The server only logs it.
- An invitation from before the app saved senders outlasts its sender's dismissal, for up to its week. After an upgrade from such a release, a manager should delete those under People.
- Two people's names can look alike, as when one has a Cyrillic "а" in place of a Latin one.

## Putting it online
Stet's pages are experimental, and `stet doc KNOWN.pages` lists their known bugs.

For a hosting service, run `stet release --verify --target x86_64-linux-gnu` and then `stet deploy docker`, which adds a Dockerfile and out/backup. Ship everything in out/, and give it these settings. `stet doc DEPLOY BACKUPS` has the rest.
- HOST=0.0.0.0 serves other machines, and PORT is 8080 by default. HOSTS lists the names that people call it by, separated by commas, such as `HOSTS=credits.example.com,creditos.example.com.br`. The server refuses any other, apart from an address or a local name such as localhost.
- STET_BEHIND_PROXY=https says that a proxy in front of it handles TLS. With no proxy, as on a local network, set it to `none`. Passwords and cookies then travel unencrypted.
- DATA is the folder that it saves in, which has to be on a disk that lasts. After the first start, set DATA_THERE=1, so that it won't start empty if that disk is missing. Back it up with `out/backup --from FOLDER --to NEW_FOLDER`, and never with cp.
- ADMIN_EMAIL and ADMIN_PASSWORD add a manager. Use an address that's yours, since its mail can reset the password, and a password of your own. Without them a new server starts, but nobody can sign in. Managers can demote or disable each other, and if none can sign in, a new address adds another.
- Invitations and forgotten passwords go by mail. SMTP is the mail relay's HOST:PORT, and SMTP_LOGIN is user:password@HOST if it needs a login. MAIL_FROM is the sender's address, and SITE_URL is where a mail's links lead.

## Working on it
    stet run --watch        # serves it at http://127.0.0.1:8081, and follows your edits
    stet prove              # proves the claims
    stet test --scripts     # runs the tests, and those that start the built server

slow/at_the_limit.py checks the limit on a confirmation, and says how to run it. Read [AGENTS.md](AGENTS.md) before you change anything.

Start with share/precedent.stet and share/voting.stet, which are the spec's rules as plain functions. src/state.stet has the saved data, and these are its main parts:
- src/rules.stet lists the rules that every change has to follow, by subject.
- src/access.stet says who may do what.
- src/position.stet works out how a case's vote would come out now, and whether the case is routine.
- src/case_law.stet makes a decision, and src/routine_law.stet says what closing several comes to.
- src/credits.stet follows a credit's cases, and src/doubt.stet works out what's undermined.

The other modules in src/ export what the screens in site/src/ call. The tests are beside them, and share the helpers in src/helpers/.

Both tables are Stet's data_table, and the dialogs, menus and toasts are its widgets. These parts might have fitted, and were left:
- MultiSelect, because a specialist should read every factor and its guidance before ticking, and a search hides most of them. The 27 states fit in a plain select.
- diff_view, because it compares texts, and can't say which way a factor points.
- data_table for the credits in the closing dialog and for the routine cases, because those are plain lists, which mustn't hide a row behind a page or a filter. A routine case also opens out into a comparison.
- toasts for the result of closing routine cases, because it can be hundreds of cases long, and has to stay until it's been read.
- sortable, because a factor's place in the list means nothing.
