// How a case was decided, and what has become of that decision.
import locale
import ../../share/description { CaseNumber }
import ../../src/cases { Reconsideration }
import ../../src/decisions { Ruling }
import ./setback { Setback }

pub view DecisionCard(
  ruling: Ruling,
  followed_by: List<CaseNumber>,
  reconsiderations: List<Reconsideration>,
) {
  <div class="card stack decision {ruling.outcome.name}">
    <div class="row">
      <h2>{ruling.outcome.past}</h2>
      <span class="badge">{ruling.basis.label}</span>
      if ruling.is_in_doubt { <span class="badge warning">"In doubt"</span> }
      <small class="muted end">
        "Closed by {ruling.closed_by} on {locale.moment_date(ruling.closed_at)}"
      </small>
    </div>
    if not ruling.reason.is_blank() { <p class="typed">{ruling.reason}</p> }
    if Setback.of(ruling.overruled_by, ruling.undermined_by) is some(setback) {
      <p class="alert warning setback">
        <span>
          "{setback.harm.label} by "
          <a href="/cases/{setback.by}">"#{setback.by}"</a>
          ", {setback.harm.consequence}."
        </span>
      </p>
    }
    for later in reconsiderations { <Sequel later={later}/> }
    if not followed_by.is_empty() {
      <p class="row followers">
        "Followed by"
        for later in followed_by { <a href="/cases/{later}">"#{later}"</a> }
      </p>
    }
  </div>
}

view Sequel(later: Reconsideration) {
  <p class="sequel" class.muted={later.status is :withdrawn}>
    match later.status {
      :open => "Being reconsidered in "
      :decided => "Replaced by "
      :withdrawn => "A reconsideration was withdrawn: "
    }
    <a href="/cases/{later.number}">"#{later.number}"</a>
  </p>
}
