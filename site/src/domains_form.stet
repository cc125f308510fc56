// The form in which an admin lists the college's mail domains.
import editing { Draft }
import widgets/combobox { MultiSelect, Option }
import widgets/toasts
import ../../src/domains

pub view DomainsCard() {
  live listed = Server.domains.list()

  if @listed is some(listed) { <DomainsForm listed={listed}/> }
}

view DomainsForm(listed: List<Text>) {
  var draft = Draft.of(listed)
  live chosen = (@draft.value() else []).map(it => Option { value: it, label: it })

  <form
    class="card"
    edits={edit @draft}
    key={1}
    on.submit={
      await Server.domains.set(form)
      toasts.show("The domains are saved.", kind: :success)
    }
  >
    <label for="mail-domains">"Mail domains"</label>
    <MultiSelect
      id="mail-domains"
      allows_custom={true}
      options={[]}
      chosen={@chosen}
      on.change={@draft.set(value.map(it => copy it.value))}
    />
    <small class="muted">
      "To join without an invitation, someone needs an address at exactly one of these, so list each subdomain too. With none, anyone may join."
    </small>
    <footer><button>"Save domains"</button></footer>
  </form>
}
