// What closing a vote now would do, and the warning if that goes against an earlier decision.
import locale
import ../../share/description { CaseNumber }
import ../../share/voting { Closing, Tally, two_thirds_of }

const max_named = 4

// Gives "#3, #5, and #8". After some years, dozens of decisions may govern a case.
pub fn numbered(numbers: [CaseNumber]) -> Text {
  named = numbers.map(number => "#{number}")
  if named.size <= max_named { return locale.list(named) }
  "{named[..max_named - 1].join(", ")}, and {named.size - max_named + 1} more"
}

data Words { title: Text, detail: Text }

fn words_for(closing: Closing, tally: Tally, governing: [CaseNumber]) -> Words {
  (outcome, earlier) = (closing.outcome, numbered(governing))
  would = "Closing now would {outcome.name} the credit"
  needed = "{two_thirds_of(tally.total())} of {tally.total().with_noun("vote", "votes")}"
  match closing.basis {
    :majority => Words { title: "The majority is to {outcome.name}", detail: "{would}." }
    :tie_break => Words {
      title: "The vote is tied",
      detail: "If it stays so, the manager decides.",
    }
    :followed => Words {
      title: "Consistent with last time",
      detail: "{would}, following {earlier}.",
    }
    :upheld => Words {
      title: "The majority contradicts {earlier}",
      detail: "Overruling takes {needed}, and has {tally.votes_to(outcome.opposite())}. {would}, as before.",
    }
    :overruling => Words {
      title: "This result would overrule {earlier}",
      detail: "Overruling takes {needed}, and has {tally.votes_to(outcome)}. {would}.",
    }
  }
}

pub view Outlook(closings: List<Closing>, tally: Tally, governing: List<CaseNumber>) {
  if closings.first() is some(closing) {
    words = words_for(closing, tally, governing)
    <div
      class="alert outlook"
      class.primary={closing.basis is :followed}
      class.warning={closing.basis is :upheld}
      class.danger={closing.basis is :overruling}
      role="status"
    >
      <div>
        <strong>{words.title}</strong>
        <p>{words.detail}</p>
      </div>
    </div>
  }
}
