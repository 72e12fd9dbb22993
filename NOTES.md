# Notes

## Open questions about the spec
None.

## Rules that must always hold

### Who may do what
- A visitor sees nothing and changes nothing. Nobody gets an account without a manager's invitation.
- Someone whose account is disabled is signed out, and can't get back in by a password or a link.
- Nobody joins by an invitation whose sender has since stopped being an active manager. Disabling or
  demoting a manager ends, for good, every unused invitation that they were the last to send, and a
  forgotten-password link doesn't get round that. People who have already joined are unaffected. One
  that was sent before the app saved senders may run out its week, so after an upgrade a manager
  should delete those.
- A specialist sees every factor, case, vote and decision. They can open a case, reconsider a
  decision, vote and comment, and can edit or withdraw an open case of their own while nobody else
  has a vote on it.
- A manager can do all of that, and can edit or withdraw anyone's open case. Only a manager keeps the
  list of factors, closes a vote, invites people and gives out roles.
- A specialist can never remove a colleague's vote, change the case under it, or withdraw that case,
  even from a screen that was opened before the vote arrived.
- Nobody opens a case, votes, comments or decides in someone else's name.
- Nobody is given a colleague's name, or takes it, even if that colleague has left.

### Earlier decisions
- An approval governs any case that has all of its favorable factors and no additional unfavorable
  ones.
- A refusal governs any case that has all of its unfavorable factors and no additional favorable
  ones.
- No case is decided against a decision that governs it, unless at least two-thirds of the votes say
  so and the manager writes down why. That's of the votes that were cast, and exactly two-thirds is
  enough.
- An overruling has a further test. Each vote to overrule is set aside if it was cast before one of
  the governing decisions was made, and hasn't been cast again. At least two-thirds of the remaining
  votes have to be to overrule, and more than half of the team has to have a vote among them.
- The team is everyone, managers included, who at closing has joined and isn't disabled. A disabled
  person's vote counts in every tally, but not toward that half.
- A case can't be closed from a screen that's missing a decision that governs it.
- A decision is only said to have followed or overruled those that governed it when it was made.
- No two standing decisions contradict each other, so no case is ever told both to approve and to
  refuse.
- A decision is never edited or deleted. It only stops standing when a later one that it governed
  goes the other way.

### Routine cases
An open case is routine when a sound decision governs it, more than half of the team has voted, and
every vote goes that decision's way. A disabled person's vote counts as a vote, but not toward that
half.
- Only a manager's press of the button, by mouse or keyboard, closes cases in one go. It closes only
  those that are ticked and routine at that moment.
- Every ticked case is either closed, or named to the manager as not closed, even after Back or a
  reload. One that can't be closed is left as it is, and doesn't stop the rest.
- A case that becomes routine, or is edited, while the dialog is open isn't closed unless the manager
  then ticks it. That goes for an edit that's undone, too. But a ticked case that stops being routine
  and becomes so again, unedited, may keep its tick if the dialog was hidden or offline throughout.
- Each is closed as "Followed precedent", in that manager's name, with their one reason and its own
  votes, and is an ordinary decision from then on.
- They're closed lowest number first, so one can follow another of the same go, with no second
  confirmation. The dialog has to have shown that, like any other decision that governs it, or the
  case is left open. A decision is on the screen if it's named, or counted among those to be opened.
- A decision cites everything that governed it, however few the dialog names.

### Credits
A case and its reconsiderations are one credit.
- A new case, or an edit that changes the amount, needs at least R$ 0,01. A case that was already
  saved for 0,00 works like any other, and a reconsideration copies that amount.
- A reconsideration always has the state, amount and factors of the decision that it reconsiders.
- Only a credit's latest decision can be reconsidered, and only while no reconsideration of it is
  open. So no credit has two open cases, and no decision is replaced twice.
- A decision is replaced once a reconsideration of it is decided, either way. That doesn't alter it
  or stop it governing. A withdrawn reconsideration replaces nothing.
- Every decided credit counts exactly once in the totals, under its latest decision.

### Doubt
- A decision begins sound, and is undermined, for good, when either of these first happens. It still
  governs for as long as it stands.
  - It's overruled.
  - It was closed as "Followed precedent" or "Precedent held", and the last sound one of the decisions
    that it cites is undermined. This doesn't apply if they were all undermined when it was closed.
- A credit is in doubt while its latest decision is undermined. That goes for refusals too, and for
  decisions that an earlier release saved.
- No overruling puts a credit in doubt that wasn't listed on the manager's screen.

### Votes
- Each person has one vote on a case, which only they can change or take back, and only while the
  case is open.
- A vote only counts for the facts that it was cast on. Changing a case's factors, state or amount
  clears its votes.
- No case is decided without a vote, and a decision records the facts and the votes that the case
  had when it was closed.
- Where no decision governs, a case is never decided against its majority. Even where one does, it's
  never decided against two-thirds of its votes.
- A decision's basis is true of its votes and of what governed it:
  - *By majority:* nothing governed, and most voted its way.
  - *Manager broke a tie:* nothing governed, the votes were level, and the manager wrote down why.
  - *Followed precedent:* it went the way of all that governed it, and so did at least half the votes.
  - *Precedent held:* it went their way against a majority that was short of two-thirds.
  - *Overruled precedent:* it went against them, with at least two-thirds of the votes.
- A case that's decided or withdrawn never changes again.

### Factors
- A factor never changes sides and is never deleted, so earlier decisions keep their meaning.
- A case's favorable factors are all favorable ones from the list, and likewise its unfavorable ones.

## Other rules that a user would notice
- A case waits if two-thirds of its votes are to overrule, but they fail the further test. It can't be
  closed either way. No other way of closing needs a quorum, and a decision records all of its votes,
  even those that were set aside.
- The list of open cases marks one that's waiting. Its screen says why, who on the team hasn't voted,
  and who should vote again. Someone who is disabled isn't asked to, though their early vote can keep
  the case waiting. When nobody is left to vote or vote again, the screen says that a manager can
  withdraw the case, so that it can be opened afresh.
- If most vote against a governing decision, but fewer than two-thirds, it holds and the case is
  decided its way. The record says that it was upheld against the majority.
- An overruled decision stays on record with its outcome, and no longer governs any case. Decisions
  that once followed it still stand and govern, even one that was only upheld against its majority,
  unless they were overruled too.
- A governing decision settles a tie. If there's none, the manager does, and has to say why.
- A case's author and the managers vote, once each, like everyone else.
- Only factors count, so a decision about one state governs a case in another. If a state's law
  matters, the manager can make it a factor.
- The app is in English. Amounts are in reais, written the Brazilian way.
- Votes aren't secret. Everyone sees each vote and its reason as soon as it's cast.
- Nobody can vote from a screen that's missing an edit to the case, or a decision that governs it.
- A vote that arrives while the manager is closing only stops them if it changes the result, and so
  does someone who joins or leaves. They then have to say that they've read the change, as they do
  for an edit, a decision that begins or stops governing, or a change in the credits that would be
  put in doubt. The dialog names each change, and shows an edited case in full.
- Before an overruling, the dialog lists the credits that it would newly put in doubt, each under its
  latest decision's number and title, with their amounts and total. The credit that's being
  reconsidered isn't among them.
- The dialog for routine cases follows other people's changes. A case loses its tick if it's edited,
  the dialog sees it stop being routine, or a decision begins or stops governing it. The dialog says
  why, and so does the result. A vote that leaves it routine changes nothing.
- That dialog names the five closest decisions that a case follows, each by a number that opens the
  comparison. It says how many more there are, and those can all be opened. So too for those from the
  same list. It stays open even if no case is routine any more.
- A routine case starts ticked, unless it would come to govern an open case that has at least
  two-thirds of its votes to overrule, even one that's already waiting. Its row then names each such
  case, and says that those votes would have to be cast again. The manager may still tick it. A
  warning that comes or goes while the dialog is open leaves the tick as it is.
- The result is shown on whichever screen the manager is on in that tab, until they press Done or
  Escape. If the whole confirmation fails, it names every case as not closed, and the dialog keeps
  its ticks. After a reload, or if the answer is lost, it names each case as it stands now: still
  open, withdrawn, or closed, with how and by whom. Closing the tab or signing out may lose it.
- A case needs at least one factor, a state and an amount. An amount is typed as "12.500,00", and
  one that could be misread, such as "12.50" or "0.500", is refused.
- Rewording a case's title or background keeps its votes. Each edit and withdrawal is noted in its
  discussion, with how many votes it cleared.
- While a colleague has a vote on a specialist's case, the author's screen says that only a manager
  can change it, and suggests asking in a comment. An edit form that's open keeps what was typed.
- When two edits of a case's ticks clash, the form names the factors that are now saved, beside the
  choice between them.
- A withdrawn case governs nothing and can't be reopened. To ask a question again, open a new case.
- Anyone can reconsider a decision, standing or overruled, and has to give grounds. That opens a case
  in their name with no votes, the grounds as its background, and the earlier one's title, state,
  amount and factors. Its title and background can be reworded like any case's.
- A refused request to reconsider names the case that's in the way. If the decision was replaced, it
  names the replacement, and the credit's latest case if that's another.
- A reconsideration says "Reconsiders #1" on its screen and in both lists, even once it's withdrawn.
  The earlier screen links to each one, and says "Replaced by #4" of the one that was decided. It
  only offers "Reconsider" while that's allowed, but a dialog that's open keeps what was typed.
- A reconsideration that's closed on one vote is sound like any new decision, even if all that it
  followed was undermined. So it can make other cases routine.
- An undermined decision's screen, its row and every comparison with it say "Undermined by #4", naming
  the overruling that did it, or "Overruled by #4" once it no longer stands. Which of two overrulings
  from an earlier release came last is taken from their times.
- Anyone can comment on a case, even a closed one. A comment can't be edited or deleted.
- A factor that's added later counts as absent from earlier decisions.
- A retired factor can't be newly ticked, though a reconsideration copies it. It still counts in the
  cases and decisions that have it, where it's marked "(retired)". A new factor may take its name, and
  is a different one.
- Of retired factors that have the same name, the one that was added first is "Report (retired)", the
  next "Report (retired 2)", and so on, wherever they're named. One that's brought back or renamed
  leaves the count.
- A reworded factor has its new name everywhere, and the list shows its earlier ones. No two factors
  in use share a name.
- Decisions are listed closest first, which is by how few factors they differ from the case in. Of
  equally close ones, the one that was closed last comes first, even within one go.
- A case shows up to three standing decisions that share a factor with it, and would govern it but
  for one other.
- The totals of approved and refused credits each say how much is in doubt. They include an overruled
  decision until it's replaced, and ignore the table's filters. "Standing decisions" counts decisions,
  replaced or not.
- The table has a row for every closed case. It marks a credit that's in doubt on its latest decision
  alone, and can be filtered to those.
- The spreadsheet has just the rows that match the filters. Its last columns are "Reconsiders" and
  "Replaced by", each a number or blank, and "In doubt", which is "Yes" or blank.
- A mailed link works once. An invitation's lasts a week, and one for a forgotten password an hour.
- Nobody is told when an invitation can't be mailed, and People lists it like any other.
- When an invitation ends with its sender's dismissal, the invitee goes from the list under People.
  Another manager can invite the address again.
- Two people's names, or two factors', are the same if they differ only in case, spacing or
  invisible characters. Accents count, and a Cyrillic "а" or text that's set right to left makes
  another name.
- A long name stays within its space, on every screen.
- A manager whom the server's settings add is called "Manager", or "Manager 2" and so on if that's
  taken, until they choose a name.
