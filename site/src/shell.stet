// The frame around the screens of someone who is signed in.
import avatar { Avatar }
import drafts
import icons { Icon }
import router
import widgets/menus
import ../../src/years { Home }
import ./layout { Layout }

// For a screen that's about no particular year. Its links lead to the newest.
pub view Shell(children: view()) in Layout {
  live home = await Server.years.home()

  <Frame home={@home} year={@home.years.first()?.number}>children()</Frame>
}

pub view YearShell(year: Int, children: view()) at "/years/{year}" in Layout {
  live home = await Server.years.home()

  <Frame home={@home} year={year}>
    if @home.years.any(it => it.number == year and it.is_final) {
      <p class="locked screen-only">
        <Icon name={icons.lock}/>"The order for {year} is final, so this year is locked."
      </p>
    }
    children()
  </Frame>
}

view Frame(home: Home, year: Int?, children: view()) {
  task live { await Server.follow_changes() }

  <div class="shell side">
    <header>
      <a class="brand" href="/"><Icon name={icons.utility_pole}/>"Spares We Can Share"</a>
      if year is some(shown) and home.years.size > 1 { <YearMenu home={home} shown={shown}/> }
      <nav>
        if year is some(number) {
          if not home.is_officer {
            <NavLink to="/years/{number}/ours" icon={icons.clipboard_pen} label="Our request"/>
          }
          <NavLink
            to="/years/{number}"
            icon={icons.inbox}
            label={if home.is_officer { "Requests" } else { "All requests" }}
          />
          <NavLink to="/years/{number}/order" icon={icons.receipt_text} label="Order"/>
          if home.is_officer {
            <NavLink to="/years/{number}/groups" icon={icons.cloud_lightning} label="Groups"/>
            <NavLink to="/years/{number}/sizes" icon={icons.warehouse} label="Stock"/>
            <NavLink to="/years/{number}/districts" icon={icons.map_pin} label="Districts"/>
          }
        }
        if home.is_officer { <NavLink to="/people" icon={icons.users} label="People"/> }
      </nav>
      <div class="row account screen-only">
        <a href="/account" aria-label="Your account">
          <Avatar name={home.name}/>
          <span class="wide-only">{home.name}</span>
        </a>
        <button
          class="ghost icon"
          aria-label="Sign out"
          title="Sign out"
          on.click={Server.sign_out("/")}
        >
          <Icon name={icons.log_out}/>
        </button>
      </div>
    </header>
    <main class="flow">
      children()
      <drafts.UnsavedDrafts/>
    </main>
  </div>
}

// Where someone starts in a year.
pub fn first_screen(home: Home, year: Int) -> Href {
  if home.is_officer { "/years/{year}" } else { "/years/{year}/ours" }
}

view YearMenu(home: Home, shown: Int) {
  <menus.Menu class="screen-only" aria-label="Year {shown}">
    view label() {
      <Icon name={icons.calendar}/> "{shown}" <Icon name={icons.chevron_down} class="end"/>
    }
    for year in home.years {
      <menus.MenuLink href={first_screen(home, year.number)}>
        if year.is_final { "{year.number} (final)" } else { "{year.number}" }
      </menus.MenuLink>
    }
  </menus.Menu>
}

view NavLink(to: Href, icon: icons.Drawing, label: Str) {
  live here: Text = "/{router.segments().join("/")}"

  // A district's request counts as part of the list that leads to it.
  <a href={to} aria-current={if @here == "{to}" or @here.starts_with("{to}/requests/") { "page" }}>
    <Icon name={icon}/>{label}
  </a>
}
