// The credits that an overruling would newly put in doubt.
import ../../share/reais
import ../../src/closing { Credit }

pub view DoubtList(credits: List<Credit>) {
  <div class="stack doubted">
    if credits.is_empty() {
      <p class="muted">"Overruling would put no credit newly in doubt."</p>
    } else {
      total = reais.total(credits.map(it => it.amount))
      <h3>
        "Overruling would put {credits.size.with_noun("credit", "credits")} in doubt, for R$ {total}"
      </h3>
      <ul class="list">
        for credit in credits {
          <li>
            <div><a href="/cases/{credit.number}">"#{credit.number} {credit.title}"</a></div>
            <span class="number">"R$ {credit.amount}"</span>
          </li>
        }
      </ul>
    }
  </div>
}
