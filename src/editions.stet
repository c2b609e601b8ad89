// An edition is one year's roster. It's a draft until a lead releases it.
import error
import json { Json }
import sql { Row }
import server/db { Tx }
import server/http { Created }
import server/row
import server/verbs { Verbs }
import ./access { Lead }

pub fn add_routes(edit router: http.Router<Text>) { router.change("POST /editions", start) }

type Year = Int where 1 <= it <= 9999

data Edition { year: Int, previous_year: Int?, released_at: Moment? }
Edition is Json { writes_null = true }
Edition is Row

data NewEdition is Json { year: Year }

// If two leads start one at once, the table's unique indexes refuse the second with 409.
fn start(lead: Lead, edit tx: Tx, new: NewEdition) -> Created<Edition> {
  editions = access.editions_for(lead)
  latest = tx.one<Edition>("select * from {editions} order by year desc limit 1")
  if latest is some(previous) {
    if previous.released_at is none {
      fail error.conflict("The {previous.year} edition is still a draft.", code: "draft_open")
    }

    if new.year <= previous.year {
      fail error.conflict("The year has to be after {previous.year}.", code: "year_too_early")
    }
  }

  Created(row.required(tx.execute_one<Edition>("""
    insert into {editions} (year, previous_year) values ({new.year}, {latest?.year}) returning *
    """)))
}
