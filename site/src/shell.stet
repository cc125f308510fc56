// The frame around the screens that need an account.
import avatar { Avatar }
import icons { Icon }
import router
import widgets/dialog
import widgets/menus
import widgets/toasts
import widgets/tooltips
import ../../src/account
import ./layout { Brand, Layout }

pub view Shell(children: view()) in Layout {
  live name = await Server.account.my_name()
  live is_staff = await Server.account.is_staff()

  // A recall or a return shows on everyone's screens as it happens.
  task live { await Server.follow_changes() }

  <div class="shell side">
    <header class="dark">
      <Brand/>
      <nav aria-label="Main">
        if @is_staff { <StaffLinks/> } else { <StudentLinks/> }
      </nav>
      <div class="row">
        <menus.Menu aria-label="Account" class="ghost account">
          view label() {
            <Avatar name={@name}/> <span class="wide-only">{@name}</span>
          }
          if @is_staff {
            <menus.MenuLink href="/loans">"Your own loans"</menus.MenuLink>
            <menus.MenuLink href="/terms">"Lending terms"</menus.MenuLink>
          }
          <menus.MenuLink href="/account">"Change password"</menus.MenuLink>
          <menus.MenuItem on.click={Server.sign_out("/")}>"Sign out"</menus.MenuItem>
        </menus.Menu>
      </div>
    </header>
    <main class="flow">children()</main>
  </div>
  <dialog.ConfirmDialog/>
  <toasts.ToastList/>
  <tooltips.Tooltips/>
}

view StudentLinks() {
  <NavLink section="loans" icon={icons.backpack} label="My loans"/>
  <NavLink section="equipment" icon={icons.camera} label="Equipment"/>
  <NavLink section="calendar" icon={icons.calendar_days} label="Calendar"/>
  <NavLink section="terms" icon={icons.scroll_text} label="Terms"/>
}

view StaffLinks() {
  <NavLink section="desk" icon={icons.arrow_left_right} label="Desk"/>
  <NavLink section="inventory" icon={icons.boxes} label="Inventory"/>
  <NavLink section="fees" icon={icons.receipt} label="Fees"/>
  <NavLink section="calendar" icon={icons.calendar_days} label="Calendar"/>
  <NavLink section="people" icon={icons.users} label="People"/>

  // A phone's bar has no room for these, so there they're reached by the account's menu.
  <NavLink section="terms" icon={icons.scroll_text} label="Terms" class="wide-only"/>
  <NavLink section="loans" icon={icons.backpack} label="My loans" class="wide-only apart"/>
  <NavLink section="equipment" icon={icons.camera} label="Equipment" class="wide-only"/>
}

view NavLink(section: Str, icon: icons.Drawing, label: Str, ...a) {
  <a href="/{section}" aria-current={if router.segments().first() == section { "page" }} ...>
    <Icon name={icon}/>
    {label}
  </a>
}
