// The staff's first screen, with everything that's out.
import icons { Icon }
import extra/data_table { DataTable, FilterOption, column }
import widgets/dialog
import widgets/toasts
import ../../share/days { Day, count_days, day_name, full_date, weekday_of }
import ../../share/money { dollars }
import ../../src/account
import ../../src/desk { Choice, Pickup }
import ../../src/policy
import ../../src/summaries { LoanRow }
import ./checkout_dialog { CheckoutDialog }
import ./item_parts { ItemLabel, announce_hold }
import ./layout { Stat }
import ./loan_parts { LoanRowCell }
import ./shell { Shell }

view DeskScreen() at "/desk" in Shell {
  live board = await Server.desk.board()
  live settings = await Server.policy.current()
  live is_admin = await Server.account.is_admin()
  live overdue = @board.loans.count(row => row.loan.standing is :overdue)
  var is_lending = false
  var pickup: Pickup? = none

  <title>"Desk"</title>
  <header>
    <hgroup>
      <h1>"Today at the desk"</h1>
      <p>"{weekday_of(@board.today).label}, {full_date(@board.today)}"</p>
    </hgroup>
    <button class="primary" on.click={@is_lending = true}>
      <Icon name={icons.arrow_up_right}/>
      "Check out"
    </button>
  </header>
  if @settings.time_zone == "UTC" {
    <p class="alert">
      <span>
        "For now, each day ends at midnight UTC. " <a href="/terms">"Set the desk's time zone"</a>
      </span>
    </p>
  }
  if not @board.has_domains {
    <p class="alert warning">
      <span>
        "No mail domain is listed, so anyone can join and recall items. "
        if @is_admin {
          <a href="/people">"List the college's domains"</a>
        } else {
          "Ask an admin to list the college's."
        }
      </span>
    </p>
  }
  <dl class="stats">
    <Stat label="Out" figure="{@board.loans.size}"/>
    <Stat label="Due today" figure="{@board.loans.count(row => row.loan.standing is :due_today)}"/>
    <Stat label="Overdue" figure="{@overdue}" is_alarming={@overdue > 0}/>
    <Stat label="Recalls waiting" figure="{@board.waiting}"/>
  </dl>
  if not @board.pickups.is_empty() {
    <section>
      <h2>"Held for pickup"</h2>
      <ul class="list holds">
        for row in @board.pickups key row.held.item_id {
          <PickupRow pickup={row} today={@board.today} on.pick_up={@pickup = row}/>
        }
      </ul>
    </section>
  }
  <section>
    <h2>"Checked out"</h2>
    <OpenLoans loans={@board.loans}/>
  </section>
  if @is_lending { <CheckoutDialog on.close={@is_lending = false}/> }
  if @pickup is some(pickup) {
    <CheckoutDialog
      item={Choice { id: pickup.held.item_id, label: pickup.held.item.title() }}
      person={Choice { id: pickup.person_id, label: pickup.person.label() }}
      on.close={@pickup = none}
    />
  }
}

view PickupRow(pickup: Pickup, today: Day, on.pick_up) {
  <li>
    <div><ItemLabel item={pickup.held.item}/></div>
    <p>
      "For "
      <strong>{pickup.person.name}</strong>
      " ({pickup.person.email}) until {day_name(pickup.held.until, today)}"
    </p>
    <button class="small" aria-label="Hand over {pickup.held.item.tag}" on.click={on.pick_up()}>
      "Hand over"
    </button>
  </li>
}

const standings: List<FilterOption> = [
  FilterOption { value: "overdue", label: "Overdue" },
  FilterOption { value: "due_today", label: "Due today" },
  FilterOption { value: "recalled", label: "Recalled" },
  FilterOption { value: "on_time", label: "On loan" },
]

view OpenLoans(loans: List<LoanRow>) {
  live columns = [
    column("loan.item.name", "Item", also_shows: ["loan.item.tag"]),
    column("borrower.name", "Borrower", also_shows: ["borrower.email"]),
    column("loan.due", "Due", searchable: false),
    column("loan.standing", "Status", options: standings),
    column("loan.fee", "Late fee"),
    data_table.actions_column("Actions", width: 110),
  ]
  live table = data_table.table(loans, row => row.loan.id, @columns, default_sort: "loan.due")

  <DataTable table={@table} label="Checked out" empty="Nothing is checked out.">
    view cell(row, field) {
      if field == "actions" {
        <ReturnButton row={row}/>
      } else {
        <LoanRowCell row={row} field={field}/>
      }
    }
  </DataTable>
}

pub view ReturnButton(row: LoanRow) {
  action take_back() {
    skip if running

    LoanRow { loan, borrower, .. } = copy row
    timing: Text = if loan.days_late > 0 { "{count_days(loan.days_late)} late" } else { "on time" }
    is_back = await dialog.confirm(
      "Is {loan.item.title()} back?",
      detail: "{borrower.label()} is returning it {timing}.",
      accept: "Record return",
    )
    if not is_back { return }

    returned = await Server.desk.take_back(loan.id)
    if returned.fee > 0 {
      toasts.show("Returned. {borrower.label()} owes {dollars(returned.fee)}.", kind: :warning)
    } else {
      toasts.show("Returned, with nothing to pay.", kind: :success)
    }

    if returned.hold_for is some(person) { announce_hold(person) }
  }

  <button class="small" aria-label="Return {row.loan.item.tag}" on.click={take_back()}>
    "Return"
  </button>
}
