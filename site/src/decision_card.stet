// How a case was decided, and what has become of that decision.
import locale
import ../../share/description { CaseNumber }
import ../../src/decisions { Record }

pub view DecisionCard(record: Record) {
  <div class="card stack decision {record.outcome.name}">
    <div class="row">
      <h2>{record.outcome.past}</h2>
      <span class="badge">{record.basis.label}</span>
      <small class="muted end">
        "Closed by {record.closed_by} on {locale.moment_date(record.closed_at)}"
      </small>
    </div>
    if not record.reason.is_blank() { <p class="typed">{record.reason}</p> }
    if record.overruled_by is some(later) {
      <p class="alert warning">
        <span>
          "Overruled by "
          <a href="/cases/{later}">"#{later}"</a>
          ", so it no longer governs other cases."
        </span>
      </p>
    }
    if not record.followed_by.is_empty() {
      <p class="row followers">
        "Followed by"
        for later in record.followed_by { <a href="/cases/{later}">"#{later}"</a> }
      </p>
    }
  </div>
}
