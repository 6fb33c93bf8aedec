// A user's own account: their lane, their password, and signing out.
import messages
import ../../src/account
import ../../src/residents
import ./form_parts { Field }
import ./lane_request { LaneRequest }
import ./layout { Layout }
import ./words

table Say          | text: Literal? {
  title            | `Your account`
  sign_out         | `Sign out`
  moved_house      | `Moved to another lane?`
  password         | `Password`
  current_password | `Current password`
  new_password     | `New password`
  change_password  | `Change password`
  password_changed | `Your password has been changed.`
}

Say is translated

view AccountScreen() at "/account" in Layout {
  live request = await Server.residents.my_request()
  live signed_in = await Server.account.me()

  me = @signed_in else return

  <title>{say(:title)}</title>
  <header>
    <hgroup><h1>{me.name}</h1><p>{words.role_and_lane(me.role, me.lane?.name)}</p></hgroup>
    <button on.click={Server.sign_out("/")}>{say(:sign_out)}</button>
  </header>
  <div class="columns">
    if me.lane is not none {
      <div class="card stack"><h2>{say(:moved_house)}</h2><LaneRequest request={@request}/></div>
    }
    <div class="card stack narrow"><h2>{say(:password)}</h2><PasswordForm/></div>
  </div>
}

view PasswordForm() {
  var is_changed = false

  <form
    on.submit={
      @is_changed = false
      await Server.account.change_password(form)
      form.reset()
      @is_changed = true
    }
  >
    <Field
      label={say(:current_password)}
      name="old_password"
      type="password"
      required
      autocomplete="current-password"
    />
    <Field
      label={say(:new_password)}
      name="new_password"
      type="password"
      required
      autocomplete="new-password"
    />
    <footer><button>{say(:change_password)}</button></footer>
    <p role="status">
      if @is_changed { {say(:password_changed)} }
    </p>
  </form>
}
