// What closing a vote now would do, with a warning if that goes against an earlier decision, or
// else why the case is waiting.
import locale
import ../../share/description { CaseNumber }
import ../../share/voting { Closing, Tally, two_thirds_of }
import ../../src/cases { CaseFile }
import ../../src/closing { Wait }
import ./case_numbers

data Words { title: Text, detail: Text }

fn words_for(closing: Closing, tally: Tally, governing: [CaseNumber]) -> Words {
  (outcome, earlier) = (closing.outcome, case_numbers.in_brief(governing))
  would = "Closing now would {outcome.name} the credit"
  needed = "{two_thirds_of(tally.total())} of {tally.total().with_noun("vote", "votes")}"
  match closing.basis {
    :majority => Words { title: "The majority is to {outcome.name}", detail: "{would}." }
    :tie_break => Words {
      title: "The vote is tied",
      detail: "If it stays so, the manager decides.",
    }
    :followed => Words {
      title: "Consistent with last time",
      detail: "{would}, following {earlier}.",
    }
    :upheld => Words {
      title: "The majority contradicts {earlier}",
      detail: "Overruling takes {needed}, and has {tally.votes_to(outcome.opposite())}. {would}, as before.",
    }
    :overruling => Words {
      title: "This result would overrule {earlier}",
      detail: "Overruling takes {needed}, and has {tally.votes_to(outcome)}. {would}.",
    }
  }
}

// What the votes lack, and then who can make that up.
fn sentences_for(wait: Wait, tally: Tally) -> List<Text> {
  Wait { outcome, turnout, yet_to_vote, to_vote_again } = wait
  remaining = tally.total() - turnout.set_aside

  var sentences = List<Text>()
  if turnout.set_aside > 0 {
    early = turnout.set_aside.with_noun("vote to {outcome.name} is", "votes to {outcome.name} are")
    sentences.push(
      "{early} set aside, for being cast before the latest decision that governs the case."
    )
  }

  if not turnout.has_quorum() {
    sentences.push(
      "Overruling takes votes from {turnout.quorum()} of the team of {turnout.team}, and has {turnout.voters}."
    )
    if remaining > turnout.voters {
      sentences.push("A disabled person's vote doesn't count toward that.")
    }
  }

  if not turnout.has_two_thirds(tally, outcome) {
    support = tally.votes_to(outcome) - turnout.set_aside
    needed =
      "{two_thirds_of(remaining)} of {remaining.with_noun("remaining vote", "remaining votes")}"
    sentences.push("Overruling takes {needed}, and has {support}.")
  }

  if not to_vote_again.is_empty() {
    sentences.push("{locale.list(to_vote_again)} should vote again.")
  }

  if not yet_to_vote.is_empty() {
    sentences.push(
      "{locale.list(yet_to_vote)} {if yet_to_vote.size == 1 { "hasn't" } else { "haven't" }} voted."
    )
  }

  if to_vote_again.is_empty() and yet_to_vote.is_empty() {
    sentences.push(
      "Nobody is left to vote or vote again. A manager can withdraw the case, so that it can be opened afresh."
    )
  }

  sentences
}

pub view Outlook(file: CaseFile) {
  live governing = file.review.ballot.governing

  if file.wait is some(wait) {
    <div class="alert outlook warning" role="status">
      <div>
        <strong>
          "Waiting: these votes can't overrule {case_numbers.in_brief(@governing)} yet"
        </strong>
        <p>"The case can't be closed either way."</p>
        for sentence in sentences_for(wait, file.tally) { <p>{sentence}</p> }
      </div>
    </div>
  } else if file.review.closings.first() is some(closing) {
    words = words_for(closing, file.tally, @governing)
    <div
      class="alert outlook"
      class.primary={closing.basis is :followed}
      class.warning={closing.basis is :upheld}
      class.danger={closing.basis is :overruling}
      role="status"
    >
      <div>
        <strong>{words.title}</strong>
        <p>{words.detail}</p>
      </div>
    </div>
  }
}
