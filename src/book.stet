// A transformer's book is all that the desk knows about it.
import json { Json }
import sql { Row }
import unicode
import ./simulation { BudgetHours, HotSpotLimit }
import ./thermal { Ratings }

type Name = Text where 1 <= it.char_count() <= 100 and it == unicode.trim(it)

pub data Transformer {
  name: Name,
  hot_spot_limit_c: HotSpotLimit,
  yearly_aging_budget_hours: BudgetHours,
  ratings: Ratings,
}

pub Transformer is Json
pub Transformer is Row
