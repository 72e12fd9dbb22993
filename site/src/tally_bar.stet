// The votes on a case, as a bar that's split between the two outcomes.
import ../../share/precedent { Outcome }
import ../../share/voting { Tally }

// If earlier decisions point one way, a mark shows how far the other side has to reach to overrule.
pub view TallyBar(tally: Tally, pointed_to: Outcome?) {
  <div class="tally">
    <div class="bar" aria-hidden="true">
      for outcome in Outcome.all if tally.votes_to(outcome) > 0 {
        <span class="{outcome.name}" style.flex-grow="{tally.votes_to(outcome)}"></span>
      }
      if pointed_to is some(outcome) { <i class="mark to-{outcome.opposite().name}"></i> }
    </div>
    <p>
      for outcome in Outcome.all {
        <span class="{outcome.name}">"{tally.votes_to(outcome)} to {outcome.name}"</span>
      }
    </p>
  </div>
}
