// The page. Each screen is a view with an address, in one of the files that's imported here.
import calls { CallError }
import messages
import site
import widgets/dialog
import ./layout { Layout }
import ./account_screen
import ./board_screen
import ./for_you_screen
import ./forum_screens
import ./lane_screen
import ./lanes_screen
import ./people_screen
import ./photo_views
import ./reset_screens
import ./thread_screen
import ./sign_in { SignInForm }

// A tap beside either of these closes it, which would lose whatever had been entered there.
// A dialog that has something to fill in or choose is a `form_parts.EntryDialog`.
claim never uses dialog.Dialog except [photo_views.Photos]
claim never uses dialog.Sheet

const config = site.Config {}

table Say | text: Literal? {
  way_out | `See what you can do`
}

Say is translated

// This takes a screen's place if there's no such address, or if a query that the screen awaits is
// refused.
view ErrorPage(error: CallError) at else in Layout {
  // If a session has just ended, the layout is already offering a sign-in.
  if error.kind is :signed_out and not Server.session_ended {
    <SignInForm/>
  } else {
    <div class="card stack narrow">
      <h1>{error.message}</h1>
      <a href="/for-you">{say(:way_out)}</a>
    </div>
  }
}
