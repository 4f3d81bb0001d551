import fields
import extra/data_table
import ../rules/charges
import ../rules/ledger { Ledger }
import ../words/phrases { fault_label }

pub data Line { id: Text, cause: Text, code: Text, category: Text, job: Text, minutes: Int }
pub Line is fields.Fields

pub view CauseTable(ledger: Ledger) {
  live columns = [
    data_table.column("cause", "Cause", cell_class: "wrap"),
    data_table.column("code", "Code"),
    data_table.column("category", "Category", cell_class: "wide-only"),
    data_table.column("job", "Lost in"),
    data_table.column("minutes", "Minutes"),
  ]
  live table = data_table.table(lines(ledger), line => line.id, @columns)

  <section class="sheet causes">
    <h2 class="caption">"Minutes by cause"</h2>
    <div class="sheet-body"><data_table.Table table={@table} label="Minutes by cause"/></div>
  </section>
}

// The unexplained minutes have lines too, so that the column adds up to the delay.
pub fn lines(ledger: Ledger) -> List<Line> {
  var all = charges.of(ledger.losses).map(charge => Line {
    id: "{charge.job.name} {fault_label(charge.job, charge.fault)}",
    cause: charge.cause?.title else "Not known",
    code: charge.cause?.code else "–",
    category: charge.cause?.category.title else "Unexplained",
    job: charge.owner().title,
    minutes: charge.minutes,
  })

  if ledger.untraced > 0 {
    all.push(Line {
      id: "untraced",
      cause: "Not traced",
      code: "–",
      category: "Unexplained",
      job: "–",
      minutes: ledger.untraced,
    })
  }

  all.reversed()
}
