# Notes

## Open questions about the spec
None.

## Rules that must always hold
The exceptions that the owner has accepted are under Limits in [README.md](README.md#limits).

### Who may do what
- A visitor sees nothing and changes nothing. Nobody gets an account without a manager's invitation.
- Someone whose account is disabled is signed out, and can't get back in by a password or a link.
- Disabling or demoting a manager ends, for good, every unused invitation that they were the last to
  send. A forgotten-password link doesn't get round that.
- A specialist sees every factor, case, vote and decision, and can open a case, reconsider a
  decision, vote and comment. They can edit or withdraw an open case of their own, but never while a
  colleague has a vote on it, even from a screen that was opened before the vote arrived.
- A manager can do all of that, and can edit or withdraw anyone's open case. Only a manager keeps the
  list of factors, closes a vote, invites people and gives out roles.
- Nobody opens a case, votes, comments or decides in someone else's name.
- Nobody is given a colleague's name, or takes it, even if that colleague has left.

### Factors
- A factor never changes sides and is never deleted, so earlier decisions keep their meaning.
- A case's favorable factors are all favorable ones from the list, and likewise its unfavorable ones.

### Votes
- Each person has one vote on a case, which only they can change or take back, and only while the
  case is open.
- A vote only counts for the facts that it was cast on. Changing a case's factors, state or amount
  clears its votes.
- The *team* is everyone, managers included, who at closing has joined and isn't disabled. A disabled
  person's vote counts in every tally, but never toward "more than half of the team".

### Deciding a case
- An approval *governs* any case that has all of its favorable factors and no additional unfavorable
  ones. A refusal governs any case that has all of its unfavorable factors and no additional
  favorable ones.
- No case is decided without a vote, or from a screen that's missing a decision that governs it.
- A decision records the facts and all the votes that its case had when it was closed. It cites
  everything that governed the case then, and nothing else.
- A case is decided on one of these bases, and the record says which:
  - *By majority:* nothing governed, and most voted its way.
  - *Manager broke a tie:* nothing governed, the votes were level, and the manager wrote down why.
  - *Followed precedent:* it went the way of all that governed it, and so did at least half the votes.
  - *Precedent held:* it went their way against a majority that was short of two-thirds.
  - *Overruled precedent:* it went against them, with all that an overruling takes.
- No two standing decisions contradict each other, so no case is ever told both to approve and to
  refuse.
- A case that's decided or withdrawn never changes again. A decision is never edited or deleted, and
  *stands* until a later one that it governed overrules it.

### Overruling
- A vote to overrule is *set aside* if it was cast before one of the governing decisions was made,
  and hasn't been cast again.
- An overruling takes all of these. Exactly two-thirds is enough.
  - At least two-thirds of the votes that were cast are to overrule.
  - So are at least two-thirds of those that aren't set aside.
  - More than half of the team has a vote that isn't set aside.
  - The manager writes down why.
- No case is decided against two-thirds of its votes. So one that passes the first test, and fails
  the second or third, *waits*, and can't be closed either way.
- An overruling ends the decisions that governed its case. Each stays on record with its outcome, and
  governs nothing from then on. Any other still stands and governs, even if it followed one of those.

### Credits
A case and its reconsiderations are one credit.
- A new case, or an edit that changes the amount, needs at least R$ 0,01. A case that was already
  saved for 0,00 works like any other.
- A reconsideration always has the state, amount and factors of the decision that it reconsiders,
  even an amount of 0,00 or a retired factor.
- Only a credit's latest decision can be reconsidered, and only while no reconsideration of it is
  open. So no credit has two open cases, and no decision is replaced twice.
- A decision is replaced once a reconsideration of it is decided, either way. That doesn't alter it
  or stop it governing. A withdrawn reconsideration replaces nothing.
- Every decided credit counts exactly once in the totals, under its latest decision, even if that has
  been overruled.

### Doubt
- A decision begins *sound*, and is *undermined*, for good, when either of these first happens:
  - It's overruled.
  - It was closed as "Followed precedent" or "Precedent held", and the last sound one of the decisions
    that it cites is undermined. This doesn't apply if they were all undermined when it was closed.
- A credit is *in doubt* while its latest decision is undermined. That goes for refusals too, and for
  decisions that an earlier release saved.
- No overruling puts a credit in doubt that wasn't listed on the manager's screen.

### Routine cases
An open case is *routine* when a sound decision governs it, more than half of the team has voted, and
every vote goes that decision's way.
- Only a manager's press of the button, by mouse or keyboard, closes cases in one go. It closes only
  those that are ticked and routine at that moment.
- A case that becomes routine while the dialog is open isn't ticked. One loses its tick if it's
  edited, even if that's undone, if it stops being routine, or if a decision begins or stops
  governing it.
- Each is closed as "Followed precedent", in that manager's name, with their one reason, and is an
  ordinary decision from then on.
- They're closed lowest number first, so one can follow another of the same go, with no second
  confirmation. The dialog has to have shown that, like any other decision that governs it, or the
  case is left open. A decision is shown if it's named, or counted among those to be opened.
- Every ticked case is either closed, or named to the manager as not closed, even after Back or a
  reload. One that can't be closed is left as it is, and doesn't stop the rest.

The rest of this section is how the dialog works today, and needn't always hold.
- A case starts ticked, unless it would come to govern an open case that has at least two-thirds of
  its votes to overrule, even one that's waiting. Its row then names each such case, and says that
  those votes would have to be cast again. The manager may still tick it.
- The dialog follows other people's changes, and stays open even if no case is routine any more. It
  says why a case lost its tick, and so does the result. A vote that leaves a case routine moves no
  tick, and nor does a warning that comes or goes.
- It names the five closest decisions that a case follows, each by a number that opens the
  comparison, and counts the rest. So too for those from the same list.
- The result is shown on whichever screen the manager is on in that tab, until they press Done or
  Escape. If the whole confirmation fails, the dialog keeps its ticks. After a reload, or if the reply
  is lost, the result names each case as it is now: still open, withdrawn, or closed, with how and by
  whom.

## Other rules that a user would notice

### People
- A mailed link works once. An invitation's lasts a week, and one for a forgotten password an hour.
- When an invitation ends with its sender's dismissal, the invitee goes from the list under People.
  Another manager can invite the address again.
- Two people's names, or two factors', are the same if they differ only in case, spacing or
  invisible characters. Accents count, and text that's set right to left makes another name.
- A manager whom the server's settings add is called "Manager", or "Manager 2" and so on if that's
  taken, until they choose a name.

### The list of factors
- Only factors count, so a decision about one state governs a case in another. If a state's law
  matters, the manager can make it a factor.
- A factor that's added later counts as absent from earlier decisions.
- A retired factor can't be newly ticked. It still counts in the cases and decisions that have it,
  where it's marked "(retired)". A new factor may take its name, and is a different one.
- Of retired factors that have the same name, the one that was added first is "Report (retired)", the
  next "Report (retired 2)", and so on, wherever they're named. One that's brought back or renamed
  leaves the count.
- A reworded factor has its new name everywhere, and the list shows its earlier ones. No two factors
  in use share a name.

### Cases
- A case needs at least one factor, a state and an amount. An amount is typed as "12.500,00", and
  one that could be misread, such as "12.50" or "0.500", is refused.
- Rewording a case's title or background keeps its votes. Each edit and withdrawal is noted in its
  discussion, with how many votes it cleared.
- While a colleague has a vote on a specialist's case, the author's screen says that only a manager
  can change it, and suggests asking in a comment. An edit form that's open keeps what was typed.
- When two edits of a case's ticks clash, the form names the factors that are now saved, beside the
  choice between them.
- A withdrawn case governs nothing. To ask its question again, open a new case.
- Anyone can comment on a case, even a closed one. A comment can't be edited or deleted.
- Decisions are listed closest first, which is by how few factors they differ from the case in. Of
  equally close ones, the one that was closed last comes first, even within one go.
- A case shows up to three standing decisions that share a factor with it, and would govern it but
  for one other.

### Voting and closing
- Votes aren't secret. Everyone sees each vote and its reason as soon as it's cast.
- Nobody can vote from a screen that's missing an edit to the case, or a decision that governs it.
- The list of open cases marks one that's waiting. Its screen says why, who on the team hasn't voted,
  and who should vote again. Someone who is disabled isn't asked to, though their vote that's set
  aside can keep the case waiting. When nobody is left to vote or vote again, the screen says that a
  manager can withdraw the case, so that it can be opened afresh.
- A vote that arrives while the manager is closing only stops them if it changes the result, and so
  does someone who joins or leaves. They then have to say that they've read the change, as they do
  for an edit, a decision that begins or stops governing, or a change in the credits that would be
  put in doubt. The dialog names each change, and shows an edited case in full.
- The closing dialog lists the credits that would newly be in doubt, each under its latest decision's
  number and title, with their amounts and total. The credit that's being reconsidered isn't among
  them.

### Reconsidering
- A decision can be reconsidered whether it stands or was overruled, and that takes grounds. It opens
  a case in the asker's name with no votes, the earlier one's title, and the grounds as its background.
- A refused request to reconsider names the case that's in the way. If the decision was replaced, it
  names the replacement, and the credit's latest case if that's another.
- A reconsideration says "Reconsiders #1" on its screen and in both lists, even once it's withdrawn.
  The earlier screen links to each one, and says "Replaced by #4" of the one that was decided. It
  only offers "Reconsider" while that's allowed, but a dialog that's open keeps what was typed.

### The record
- An undermined decision's screen, its row and every comparison with it say "Undermined by #4", naming
  the overruling that did it, or "Overruled by #4" once it no longer stands. Which of two overrulings
  from an earlier release came last is taken from their times.
- The totals of approved and refused credits each say how much is in doubt, and ignore the table's
  filters. "Standing decisions" counts decisions, replaced or not.
- The table has a row for every closed case. It marks a credit that's in doubt on its latest decision
  alone, and can be filtered to those.
- The spreadsheet has just the rows that match the filters. Its last columns are "Reconsiders" and
  "Replaced by", each a number or blank, and "In doubt", which is "Yes" or blank.

### Every screen
- The app is in English. Amounts are in reais, written the Brazilian way.
- A long name stays within its space.
