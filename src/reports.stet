// The yearly download of each transformer's aging against its budget.
import csv
import sql { Row }
import server/db { Tx }
import server/http { Response }
import server/sheets
import server/verbs { Verbs }
import ./books
import ./minutes { Year }
import ./roles { AssetManager }
import ./simulation { Aging, Hours }

pub fn add_routes(edit router: http.Router<Text>) {
  router.query("GET /reports/aging/:year", download_aging)
}

data Line is Row { id: Int, name: Text, aging: Aging, budget: Hours }

fn download_aging(_: AssetManager, edit tx: Tx, year: Year) -> Response {
  lines = tx.all<Line>("""
    select transformer.id, transformer.name, coalesce(aging.ms, 0) as ms,
      coalesce(
        budget.hours,
        (select revision.yearly_aging_budget_hours from {books.revisions()}
          where revision.transformer_id = transformer.id and revision.until_minute > {minutes.last_in(year)}
          order by revision.until_minute limit 1),
        transformer.yearly_aging_budget_hours) as budget
    from {books.transformers()}
    left join {books.yearly_aging()} aging on aging.transformer_id = transformer.id and aging.year = {year}
    left join {books.yearly_budgets()} budget on budget.transformer_id = transformer.id and budget.year = {year}
    order by transformer.id
    """)

  var sheet = csv.Writer.for_people(',', [:general, :words])
  sheet.write_row([
    "transformer_id", "name", "year", "aging_hours", "budget_hours", "remaining_hours",
  ])
  for line in lines {
    used = line.aging.hours()
    sheet.write_row([
      "{line.id}",
      line.name,
      "{year}",
      "{used}",
      "{line.budget}",
      "{line.budget - used}",
    ])
  }

  sheets.download("aging-{year}.csv", sheet)
}
