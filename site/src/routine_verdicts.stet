// Which of the ticked cases were closed, which weren't, and why.
import widgets/dialog
import ../../src/routine { Obstacle, Verdict }

pub fn in_words(obstacle: Obstacle) -> Text {
  match obstacle {
    :missing => "There's no such case."
    :withdrawn => "It was withdrawn."
    :already_closed(by) => "It was already closed, by {by}."
    :not_routine => "It's no longer routine."
    :edited => "It was edited after it was ticked."
    :changed => "It changed after it was ticked."
    :began_to_govern(number) => "Decision #{number} began to govern it after it was ticked."
    :ceased_to_govern(number) => "Decision #{number} no longer governs it."
  }
}

pub view VerdictDialog(verdicts: List<Verdict>, on.close) {
  live closed = verdicts.filter(it => it.obstacle is none)
  live left = verdicts.filter(it => it.obstacle is not none)
  live heading = "Closed {@closed.size} of {verdicts.size.with_noun("case", "cases")}"

  <dialog.Dialog class="closing-dialog" aria-label={@heading} on.close={on.close()}>
    <h2>{@heading}</h2>
    <div class="stack">
      <VerdictList heading="Not closed" verdicts={@left}/>
      <VerdictList heading="Closed as “Followed precedent”" verdicts={@closed}/>
      <footer class="row"><button class="primary end" on.click={on.close()}>"Done"</button></footer>
    </div>
  </dialog.Dialog>
}

view VerdictList(heading: Str, verdicts: List<Verdict>) {
  if verdicts.is_empty() { return }

  <h3>{heading}</h3>
  <ul class="list verdicts">
    for verdict in verdicts key verdict.number {
      <li>
        <div>
          <span>"#{verdict.number} {verdict.title}"</span>
          if verdict.obstacle is some(obstacle) { <p class="warning">{in_words(obstacle)}</p> }
        </div>
      </li>
    }
  </ul>
}
