// A case's background, and its factors by name.
import icons { Icon }
import ../../share/description { Description }
import ../../share/factor { FactorId, Side }
import ../../share/precedent { Facts }
import ../../src/factors { ListedFactor }

// The list and a case come from separate queries, so for a moment a new factor may be missing.
pub fn factor_name(listed: [ListedFactor], id: FactorId) -> Text {
  listed.first_where(it => it.id == id)?.label else "Factor {id}"
}

pub view FactsCard(about: Description, listed: List<ListedFactor>) {
  <div class="card stack">
    if not about.summary.is_blank() { <p class="typed">{about.summary}</p> }
    <FactLists facts={about.facts} listed={listed}/>
  </div>
}

pub view FactLists(facts: Facts, listed: List<ListedFactor>) {
  <div class="sides">
    for side in Side.all {
      <div class="facts {side.name}">
        <h2 class="side-heading">{side.label}</h2>
        if facts.on(side).is_empty() { <p class="muted">"None"</p> }
        <ul>
          for id in facts.on(side) {
            <li><SideIcon side={side}/>{factor_name(listed, id)}</li>
          }
        </ul>
      </div>
    }
  </div>
}

pub view SideIcon(side: Side) {
  <Icon
    name={if side is :favorable { icons.circle_plus } else { icons.circle_minus }}
    class="side-icon"
  />
}
