// The frame around every screen.
import avatar { Avatar }
import icons { Icon }
import locale
import messages
import router
import widgets/dialog
import widgets/toasts
import ../../src/account { Me }
import ../../src/agenda
import ./sign_in { SignInAgain }

table Say       | text: Literal? {
  app_name      | `You Said by Friday`
  for_you       | `For you`
  promises      | `Promises`
  forum         | `Forum`
  lanes         | `Lanes`
  people        | `People`
  sign_in       | `Sign in`
  sign_in_again | `Sign in again`
  your_account  | `Your account`
}

Say is translated

pub view Layout(children: view()) {
  live me = await Server.account.me()

  task live { await Server.follow_changes() }

  <title>{say(:app_name)}</title>
  if Server.session_ended { <SignInAgain/> }

  // An invisible screen keeps its typing and its scroll position.
  <div class="shell" class.signed-out={Server.session_ended}>
    <header>
      <a class="brand" href="/"><Icon name={icons.calendar_check}/>{say(:app_name)}</a>
      if @me is some(me) { <Navigation me={me}/> }
      <div class="row account-links">
        <LanguageLink/>
        if @me is some(me) {
          <a href="/account" aria-label={say(:your_account)}><Avatar name={me.name}/></a>
        } else {
          // That screen refuses a visitor, who gets the sign-in form in its place.
          <a class="button primary small" href="/for-you">{say(:sign_in)}</a>
        }
      </div>
    </header>
    <main class="flow">children()</main>
  </div>
  <dialog.ConfirmDialog/>
  <toasts.ToastList/>

  // The last title wins, and the screen's may be private.
  if Server.session_ended { <title>{say(:sign_in_again)}</title> }
}

// This names the other language in that language, so that whoever needs it can read it.
view LanguageLink() {
  if locale.language() == "pt-BR" {
    <a class="button ghost small" href={this_address_in("en")} lang="en" aria-label="English">
      "EN"
    </a>
  } else {
    <a
      class="button ghost small"
      href={this_address_in("pt-BR")}
      lang="pt-BR"
      aria-label="Português"
    >
      "PT"
    </a>
  }
}

// This keeps what follows the #, since a mailed link's code is there.
fn this_address_in(language: Str) -> Href {
  fragment = router.fragment()
  router.with_current_query(
    if fragment.is_empty() { "?lang={language}" } else { "?lang={language}#{fragment}" }
  )
}

view Navigation(me: Me) {
  live to_do = Server.agenda.count()

  <nav>
    <a href="/" aria-current={current_if_in(["", "lanes"])}>
      <Icon name={icons.calendar_days}/>{say(:promises)}
    </a>
    if me.is_member {
      <a href="/forum" aria-current={current_if_in(["forum", "threads"])}>
        <Icon name={icons.messages_square}/>{say(:forum)}
      </a>
    }
    <a href="/for-you" aria-current={current_if_in(["for-you"])}>
      <Icon name={icons.inbox}/>{say(:for_you)}
      if @to_do is some(count) and count > 0 { <span class="badge danger">"{count}"</span> }
    </a>
    if me.role is :organizer {
      <a href="/organize/lanes" aria-current={current_if_in(["organize"])}>
        <Icon name={icons.map}/>{say(:lanes)}
      </a>
      <a href="/people" aria-current={current_if_in(["people"])}>
        <Icon name={icons.users}/>{say(:people)}
      </a>
    }
  </nav>
}

// A link's `aria-current`, given the first parts of the paths that it stands for.
fn current_if_in(sections: [Str]) -> Literal? {
  segments = router.segments()
  if sections.has(segments.first() else "") { "page" } else { none }
}
