// A student's first screen, with what they have, what they're waiting for and what they owe.
import extra/data_table { column }
import widgets/dialog
import ../../share/days { Day, day_name, full_date, weekday_of }
import ../../share/money { dollars }
import ../../src/borrowing { OwnRecall }
import ../../src/recalls
import ../../src/schedule
import ../../src/summaries { LoanSummary }
import ./item_parts { ItemLabel, ModelLabel, ReadyBadge, WhereaboutsStatus }
import ./layout { Stat }
import ./loan_card { LoanCard }
import ./loan_parts { LoanCell }
import ./shell { Shell }

view LoansScreen() at "/loans" in Shell {
  live mine = await Server.borrowing.mine()
  live current = await Server.schedule.current()
  live out = @mine.loans.filter(loan => loan.returned_on is none).sorted_by(loan => loan.due)
  live returned = @mine.loans.filter(loan => loan.returned_on is not none)
  live owed = @mine.loans.filter(loan => loan.outcome is none).sum(loan => loan.fee)

  <title>"My loans"</title>
  <header>
    <hgroup>
      <h1>"My loans"</h1>
      <p>"{weekday_of(@mine.today).label}, {full_date(@mine.today)}"</p>
    </hgroup>
    <a class="button" href="/equipment">"Find equipment"</a>
  </header>
  <dl class="stats">
    <Stat label="Borrowed" figure="{@out.size}"/>
    <Stat
      label="First due"
      figure={@out.first().map(loan => day_name(loan.due, @mine.today)) else "–"}
    />
    <Stat label="Late fees" figure={dollars(@owed)} is_alarming={@owed > 0}/>
  </dl>
  if not @mine.recalls.is_empty() {
    <section>
      <h2>"Your recalls"</h2>
      <ul class="list holds">
        for recall in @mine.recalls { <RecallRow recall={recall} today={@mine.today}/> }
      </ul>
    </section>
  }
  <section>
    <h2>"With you now"</h2>
    if @out.is_empty() { <p class="empty">"You have nothing checked out."</p> }
    for loan in @out {
      <LoanCard loan={loan} calendar={@current.calendar} today={@mine.today}/>
    }
  </section>
  if not @returned.is_empty() { <PastLoans loans={@returned}/> }
}

view RecallRow(recall: OwnRecall, today: Day) {
  <li>
    if recall.place.held is some(held) {
      <div><ItemLabel item={held.item}/></div>
      <ReadyBadge until={held.until} today={today}/>
    } else {
      <div><ModelLabel lineup={recall.lineup}/></div>
      <WhereaboutsStatus whereabouts={recall.lineup.whereabouts()} today={today}/>
      <p class="badge">"No. {recall.place.number} in line"</p>
    }
    <button
      class="small"
      aria-label="Cancel your recall of {recall.lineup.short_name()}"
      on.click={
        is_sure = await dialog.confirm(
          "Give up your place for {recall.lineup.name()}?",
          accept: "Cancel recall",
          decline: "Keep my place",
          is_destructive: true,
        )
        if is_sure { await Server.recalls.cancel(recall.id) }
      }
    >
      "Cancel"
    </button>
  </li>
}

view PastLoans(loans: List<LoanSummary>) {
  live columns = [
    column("item.name", "Item"),
    column("due", "Due"),
    column("returned_on", "Returned"),
    column("fee", "Late fee"),
  ]
  live table = data_table.table(loans, loan => loan.id, @columns, default_sort: "-returned_on")

  <section>
    <h2>"Returned"</h2>
    <data_table.Table table={@table} label="Returned">
      view cell(loan, field) { <LoanCell loan={loan} field={field}/> }
    </data_table.Table>
    if @table.page_count > 1 { <data_table.Footer table={@table}/> }
  </section>
}
