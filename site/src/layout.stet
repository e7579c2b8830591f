// The frame around every screen.
import icons { Icon }
import router
import widgets/dialog
import widgets/menus
import widgets/toasts
import ../../share/groups { AgeGroup }
import ../../src/account { Me }
import ../../src/trays
import ./group_links { records_address }
import ./sign_in { SignInAgain }

// The way back to the records keeps the group that the address names.
live home = records_address(AgeGroup.from_name(router.query("group") else "") else :open)

pub view Layout(children: view()) {
  live me = await Server.account.me()

  task live { await Server.follow_changes() }

  <title>"Record book"</title>
  if Server.session_ended { <SignInAgain/> }

  // An invisible screen keeps its typing and its scroll position.
  <div class="shell" class.signed-out={Server.session_ended}>
    <header>
      <a class="brand" href={@home}><Icon name={icons.dumbbell}/>"Record book"</a>
      <Chapters me={@me}/>
      if @me is some(member) {
        <AccountMenu me={member}/>
      } else {
        <a class="button small" href="/sign-in">"Sign in or join"</a>
      }
    </header>
    <main class="flow">children()</main>
  </div>
  <dialog.ConfirmDialog/>
  <toasts.ToastList/>

  // The last title wins, and the screen's may be private.
  if Server.session_ended { <title>"Sign in again"</title> }
}

view Chapters(me: Me?) {
  live section = router.segments().first() else "records"

  <nav aria-label="Chapters">
    <ChapterLink number={1} href={@home} is_open={@section == "records"}>"Records"</ChapterLink>
    <ChapterLink number={2} href="/rules" is_open={@section == "rules"}>"Rules"</ChapterLink>
    <ChapterLink number={3} href="/claim" is_open={@section == "claim"}>"Claim"</ChapterLink>
    if me is not none {
      <ChapterLink number={4} href="/claims" is_open={@section == "claims"}>
        "My claims"
      </ChapterLink>
    }
    if me?.is_secretary == true { <SecretaryChapters section={@section}/> }
  </nav>
}

view SecretaryChapters(section: Str) {
  live workload = Server.trays.workload()

  <ChapterLink number={5} href="/desk" is_open={section == "desk"} to_do={@workload?.claims else 0}>
    "Desk"
  </ChapterLink>
  <ChapterLink
    number={6}
    href="/recalls"
    is_open={section == "recalls"}
    to_do={@workload?.recalls else 0}
  >
    "Recalls"
  </ChapterLink>
}

view ChapterLink(number: Int, is_open: Bool, to_do: Int = 0, children: view(), ...a) {
  <a aria-current={if is_open { "page" }} ...>
    <span class="chapter-number" aria-hidden="true">"{number}"</span>
    <span>children()</span>
    if to_do > 0 { <span class="to-do">"{to_do}"</span> }
  </a>
}

view AccountMenu(me: Me) {
  <menus.Menu aria-label="Account" class="small ghost account">
    view label() { <span>{me.name}</span><Icon name={icons.chevron_down}/> }
    <menus.MenuLink href="/account">"Your account"</menus.MenuLink>
    if me.is_secretary { <menus.MenuLink href="/people">"People"</menus.MenuLink> }
    <menus.MenuItem on.click={Server.sign_out("/")}>"Sign out"</menus.MenuItem>
  </menus.Menu>
}

// An input and its label. If what's typed is refused, Stet puts the reason after the label, inside
// the div.
pub view Field(label: Str, ...input) {<div><label>{label} <input .../></label></div>}
