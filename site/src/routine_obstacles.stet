// Why a routine case lost its tick, or wasn't closed.
import ../../src/routine { Obstacle }

pub fn in_words(obstacle: Obstacle) -> Text {
  match obstacle {
    :missing => "There's no such case."
    :withdrawn => "It was withdrawn."
    :already_closed(by) => "It was already closed, by {by}."
    :not_routine => "It's no longer routine."
    :edited => "It was edited after it was ticked."
    :changed => "It changed after it was ticked."
    :began_to_govern(number) => "Decision #{number} began to govern it after it was ticked."
    :ceased_to_govern(number) => "Decision #{number} no longer governs it."
  }
}
