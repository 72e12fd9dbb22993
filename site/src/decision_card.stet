// How a case was decided, and what has become of that decision.
import locale
import ../../share/description { CaseNumber }
import ../../src/decisions { Ruling }

pub view DecisionCard(ruling: Ruling, followed_by: List<CaseNumber>) {
  <div class="card stack decision {ruling.outcome.name}">
    <div class="row">
      <h2>{ruling.outcome.past}</h2>
      <span class="badge">{ruling.basis.label}</span>
      <small class="muted end">
        "Closed by {ruling.closed_by} on {locale.moment_date(ruling.closed_at)}"
      </small>
    </div>
    if not ruling.reason.is_blank() { <p class="typed">{ruling.reason}</p> }
    if ruling.overruled_by is some(later) {
      <p class="alert warning">
        <span>
          "Overruled by "
          <a href="/cases/{later}">"#{later}"</a>
          ", so it no longer governs other cases."
        </span>
      </p>
    }
    if not followed_by.is_empty() {
      <p class="row followers">
        "Followed by"
        for later in followed_by { <a href="/cases/{later}">"#{later}"</a> }
      </p>
    }
  </div>
}
