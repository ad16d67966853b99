// Signing up, logging in, leaving, and being listed or removed.
import error
import json { Json }
import settings
import server/account
import server/http { Anyone, NoLimit, Request, Response, SignedIn, Staff, WithSlashes }
import server/members
import server/verbs { Verbs }
import ./access
import ./invitation { Invitation }
import ./roles { is_harbor_master }
import ./sites { Site }
import ./state { database }

pub fn add_routes(edit router: http.Router<Text>) {
  claim before http.Router.adds(_, route, _) {
    if route.text == "GET /members" { route.entry is :staff }
  }

  router.write("POST /logout", log_out)
  router.read("GET /members", list)

  // The * makes a name with a %2F an unknown one, and not a bad path.
  router.write("DELETE /members/:name*", remove)

  // These hash a password, so they get a longer time limit.
  router.with(members.slow, group => {
    group.write("POST /join", join)
    group.write("POST /login", log_in)
    group.write("DELETE /me", leave)
  })

  // The library makes this change as the removed member.
  members.on_removed(edit router, database, (state, tx, _) => state.remove_member(tx.user_id))
}

// `join` and `log_in` take `NoLimit` because server/members limits their rates itself.
fn join(_: Anyone<NoLimit>, request: Request) -> Response {
  claim before members.sign_up_by_name(_, _) { Invitation.admits returned true }

  // This comes first, or the sign-up's 409 would tell a stranger which names are taken.
  if not settings.Given<Invitation>.get().admits(offered_invitation(request)) {
    fail error.new(403, "Ask the group for its invitation.", code: "not_invited")
  }

  members.sign_up_by_name(request, database)
}

fn log_in(_: Anyone<NoLimit>, request: Request) -> Response {
  members.log_in_by_name(request, database)
}

// A body that can't be read has no invitation in it.
fn offered_invitation(request: Request) -> Text? {
  account.text_if_sent(request, "invitation") catch error.Error { status: 400 | 415, .. } { none }
}

fn log_out(caller: SignedIn<Text>, request: Request) -> Response {
  members.log_out(request, caller, database)
}

// Ten minutes after logging in, a member has to send their password to do this.
fn leave(caller: SignedIn<Text>, request: Request) -> Response {
  // Check this first too, so that the last harbor master isn't asked for a password in vain.
  access.check_may_leave(database.members(), caller.role)
  password = account.password_if_sent(request)
  members.confirm_caller(request, caller, password, database, grace: 600s)
  database.write(request, caller, (_, tx) => {
    access.check_may_leave(tx.members, tx.role)
    tx.allow_when_full()
    members.remove_account(edit tx, tx.user_id, members.as_self(), database)
    http.empty(204)
  })
}

data MemberReply { name: Text, harbor_master: Bool, tower: Site? }
MemberReply is Json { writes_null = true }

data MembersReply is Json { members: List<MemberReply> }

fn list(_: Staff<Text>, request: Request) -> MembersReply {
  everyone = database.members()
  database.read(request, state => {
    var listed = everyone.list().items.map(member => MemberReply {
      name: member.name,
      harbor_master: is_harbor_master(member.role),
      tower: state.site_kept_by(member.id),
    })

    // Texts compare by their UTF-8 bytes, which is the order of their code points.
    listed.sort_by(member => member.name[..])
    MembersReply { members: listed }
  })
}

fn remove(caller: Staff<Text>, request: Request, name: WithSlashes) -> Response {
  database.write(request, caller, (state, tx) => {
    member = access.member_to_remove(tx, name.text)
    tx.allow_when_full()
    members.remove_account(edit tx, member.id, members.as_staff(caller), database)

    // `on_removed` would do this too, but only after the reply.
    state.remove_member(member.id)
    http.empty(204)
  })
}
