// The frame round every screen.
import icons { Icon }
import router

pub view Layout(children: view()) {
  <div class="shell side">
    <header>
      <a class="brand" href="/"><Icon name={icons.bike}/>"One-Way Fleet"</a>
      <nav aria-label="Main">
        <NavLink section="bookings" icon={icons.users}>"Bookings"</NavLink>
      </nav>
    </header>
    <main class="flow">children()</main>
  </div>
}

view NavLink(section: Str, icon: icons.Drawing, children: view()) {
  live is_current = (router.segments().first() else "") == section

  <a href="/{section}" aria-current={if @is_current { "page" }}>
    <Icon name={icon}/>children()
  </a>
}
