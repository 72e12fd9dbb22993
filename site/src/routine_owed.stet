// The cases that a manager is owed a result for, from her press until she dismisses it. The tab
// stores these, so they outlast a reload.
import json { Json }
import storage
import ../../share/description { CaseNumber }

data Owed { numbers: List<CaseNumber> = [] }
Owed is Json

live stored = storage.slot("owed", Owed {}, area: :session)

pub live numbers = @stored.value.numbers

pub fn remember(ticked: [CaseNumber]) { @stored.set(Owed { numbers: ticked.sorted() }) }

pub fn forget() { @stored.set(Owed {}) }
