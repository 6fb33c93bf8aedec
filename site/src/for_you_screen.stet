// Where people land when they sign in. It shows what's waiting for them.
import messages
import ../../src/account
import ../../src/residents
import ./lane_request { LaneRequest }
import ./layout { Layout }
import ./newcomers { Newcomers }
import ./words

table Say           | text: Literal? {
  title             | `For you`
  hello(name: Text) | `Hello, {name}`
  where_do_you_live | `Where do you live?`
  why_we_ask        | `The forum is for people who live here. Once an organizer lets you in, you can report problems in your lane and say whether promises were kept.`
}

Say is translated

view ForYouScreen() at "/for-you" in Layout {
  live request = await Server.residents.my_request()
  live signed_in = await Server.account.me()

  me = @signed_in else return

  <title>{say(:title)}</title>
  <hgroup><h1>{say(:hello(me.name))}</h1><p>{words.standing(me.role, me.lane?.name)}</p></hgroup>
  if me.role is :resident and me.lane is none {
    <div class="card stack narrow">
      <hgroup><h2>{say(:where_do_you_live)}</h2><p>{say(:why_we_ask)}</p></hgroup>
      <LaneRequest request={@request}/>
    </div>
  }
  if me.role is :organizer { <Newcomers/> }
}
