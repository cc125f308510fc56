// The staff's view of late fees.
import calls
import extra/data_table { DataTable, column }
import widgets/dialog
import widgets/tabs
import ../../share/money { Outcome, dollars }
import ../../src/fees { Ledger }
import ../../src/summaries { LoanRow }
import ./layout { Stat }
import ./loan_parts { LoanRowCell }
import ./shell { Shell }

table Group | label: Str    | empty: Str {
  owed      | "To collect"  | "Nobody owes anything."
  growing   | "Building up" | "Nothing is overdue."
  settled   | "Settled"     | "No fees have been settled yet."
}

view FeesScreen(edit group: Group = :owed) at "/fees" in Shell {
  live ledger = await Server.fees.ledger()

  <title>"Late fees"</title>
  <header>
    <hgroup>
      <h1>"Late fees"</h1>
      <p>"A fee grows each day until the item is back, and never passes its price."</p>
    </hgroup>
  </header>
  <dl class="stats">
    <Stat label="Owed for returned items" figure={total(@ledger.owed)}/>
    <Stat label="Still building up" figure={total(@ledger.growing)}/>
  </dl>
  <tabs.Tabs
    id="fees"
    aria-label="Fees"
    items={Group.all}
    selected={@group}
    on.select={@group = value}
  >
    view label(choice) { {choice.label} }
  </tabs.Tabs>
  <tabs.Panel id="fees"><FeeTable rows={rows_in(@ledger, @group)} group={@group}/></tabs.Panel>
}

fn total(rows: [LoanRow]) -> Text { dollars(rows.sum(row => row.loan.fee)) }

fn rows_in(ledger: Ledger, group: Group) -> List<LoanRow> {
  match group {
    :owed => ledger.owed
    :growing => ledger.growing
    :settled => ledger.settled
  }
}

view FeeTable(rows: List<LoanRow>, group: Group) {
  live columns = [
    column("loan.item.name", "Item", also_shows: ["loan.item.tag"]),
    column("borrower.name", "Borrower", also_shows: ["borrower.email"]),
    column("loan.returned_on", "Returned", searchable: false),
    column("loan.days_late", "Days late"),
    column("loan.fee", "Fee"),
    data_table.actions_column("Actions", width: if group is :owed { 170 } else { 48 }),
  ]
  live table =
    data_table.table(rows, row => row.loan.id, @columns, default_sort: "-loan.returned_on")

  <DataTable table={@table} label={group.label} empty={group.empty}>
    view cell(row, field) {
      if field != "actions" {
        <LoanRowCell row={row} field={field}/>
      } else if group is :owed {
        <SettleButtons row={row}/>
      }
    }
  </DataTable>
}

view SettleButtons(row: LoanRow) {
  live decision = calls.deciding_on(row.loan.fee)
  live fee = "{dollars(row.loan.fee)} from {row.borrower.label()}"

  action settle(outcome: Outcome, question: Text, answer: Text) {
    skip if running

    if await dialog.confirm(question, detail: "This can't be undone.", accept: answer) {
      await Server.fees.settle(row.loan.id, @decision.seen, outcome)
    }
  }

  <span class="buttons">
    <button
      class="ghost small"
      aria-label="Waive {@fee}"
      on.click={settle(:waived, "Waive the fee of {@fee}?", "Waive it")}
    >
      "Waive"
    </button>
    <button
      class="small"
      aria-label="Collect {@fee}"
      on.click={settle(:paid, "Have you collected {@fee}?", "Mark as paid")}
    >
      "Collect"
    </button>
  </span>
}
