// How lending works, in the desk's own numbers. Staff change them here.
import editing { Draft }
import icons
import widgets/toasts
import ../../share/days { count_days }
import ../../share/terms { Terms }
import ../../src/account
import ../../src/policy
import ./layout { Clause, Field }
import ./shell { Shell }

view TermsScreen() at "/terms" in Shell {
  live current = await Server.policy.current()
  live is_staff = await Server.account.is_staff()

  <title>"Lending terms"</title>
  <header>
    <hgroup>
      <h1>"Lending terms"</h1>
      <p>"A checkout keeps the terms that it began with."</p>
    </hgroup>
  </header>
  <div class="beside">
    <TermsInWords terms={@current.terms} time_zone={@current.time_zone}/>
    if @is_staff {
      <div class="stack">
        <TimeZoneForm time_zone={@current.time_zone}/>
        <TermsForm terms={@current.terms}/>
      </div>
    }
  </div>
}

view TermsInWords(terms: Terms, time_zone: Str) {
  <div class="card stack">
    <Clause icon={icons.backpack} title="Borrow for {count_days(terms.loan_days)}">
      "That's the usual loan, and staff can give you a different date. "
      if terms.renewals > 0 {
        "You get {terms.renewals.with_noun("renewal", "renewals")}, unless the item is recalled or overdue, or others are still waiting for a copy. No renewal goes past the semester's last day, if one is on the calendar."
      }
    </Clause>
    <Clause icon={icons.shield_check} title="{count_days(terms.guaranteed_days)} guaranteed">
      "However soon someone recalls an item, you can keep it for at least that long."
    </Clause>
    <Clause icon={icons.undo_2} title="{count_days(terms.notice_days)} of notice">
      "A recall can bring your due date forward just once, and then leaves you at least that much time. It never puts a date off. Neither of you learns who the other is."
    </Clause>
    <Clause icon={icons.bookmark_check} title="{count_days(terms.pickup_days)} to pick up">
      "When it's your turn, whichever copy comes back first is held for you. You can have {terms.recall_limit.with_noun("recall", "recalls")} at a time."
    </Clause>
    <Clause icon={icons.calendar_days} title="Never due on a closed day">
      "A date that would fall on one moves to the next open day. Days end at midnight, {time_zone} time."
    </Clause>
    <Clause icon={icons.receipt} title="Late fees have a limit">
      "Each item has a fee for every day that it's late, whether or not the desk is open. It stops at the item's price."
    </Clause>
  </div>
}

view TermsForm(terms: Terms) {
  var draft = Draft.of(terms)

  <form
    class="card"
    edits={edit @draft}
    key={1}
    on.submit={
      await Server.policy.set_terms(form)
      toasts.show("The terms are saved.", kind: :success)
    }
  >
    <div class="pair">
      <Field label="Usual loan" type="number" value={edit @draft.loan_days} required/>
      <Field label="Guaranteed" type="number" value={edit @draft.guaranteed_days} required/>
      <Field label="Notice" type="number" value={edit @draft.notice_days} required/>
      <Field label="Pickup" type="number" value={edit @draft.pickup_days} required/>
      <Field label="Renewals" type="number" value={edit @draft.renewals} required/>
      <Field label="Recalls each" type="number" value={edit @draft.recall_limit} required/>
    </div>
    <small class="muted">"The periods are in days."</small>
    <footer><button class="primary">"Save terms"</button></footer>
  </form>
}

view TimeZoneForm(time_zone: Text) {
  live names = Server.policy.time_zones()
  var draft = Draft.of(time_zone)

  <form
    class="card"
    edits={edit @draft}
    key={1}
    on.submit={
      await Server.policy.set_time_zone(form)
      toasts.show("The time zone is saved.", kind: :success)
    }
  >
    <label>
      "Time zone"
      <select value={edit @draft}>
        for name in @names else [time_zone] { <option value={name}>{name}</option> }
      </select>
    </label>
    <footer><button>"Save time zone"</button></footer>
  </form>
}
