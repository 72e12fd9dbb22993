// The votes on a case, as a bar that's split between the two outcomes.
import ../../share/precedent { Outcome }
import ../../share/voting { Tally }

pub view TallyBar(tally: Tally) {
  <div class="tally">
    <div class="bar" aria-hidden="true">
      for outcome in Outcome.all if tally.votes_to(outcome) > 0 {
        <span class="{outcome.name}" style.flex-grow="{tally.votes_to(outcome)}"></span>
      }
    </div>
    <p>
      for outcome in Outcome.all {
        <span class="{outcome.name}">"{tally.votes_to(outcome)} to {outcome.name}"</span>
      }
    </p>
  </div>
}
