// Signing in and out.
import server/account
import server/http { Anyone, NoLimit, Request, Response, SignedIn }
import server/members
import server/saved_state { Tx }
import server/verbs { Verbs }
import ./layout
import ./patch { Stamp }
import ./state { database }

pub fn add_routes(edit router: http.Router<Text>) {
  router.read("GET /login", (_: Anyone) => layout.sign_in_page(200, ""))
  router.write("POST /logout", log_out)

  // This hashes a password, so it gets a longer time limit.
  router.with(members.slow, group => group.write("POST /login", log_in))
}

data Credentials is http.Form { name: Text, password: account.Password }

// server/members slows down a guesser, so this needs no limit of its own.
fn log_in(_: Anyone<NoLimit>, request: Request, form: Credentials) -> Response {
  login = members.Login(form.name, form.password)
  members.log_in(request, login, database, (_, _) => http.redirect("/"))
}

fn log_out(caller: SignedIn<Text>, request: Request) -> Response {
  members.log_out(request, caller, database, http.redirect("/login"))
}

// Who is making this change, and when.
pub fn stamp(tx: Tx) -> Stamp {
  member = tx.members.get(tx.user_id) else panic("a signed-in caller has an account")
  Stamp { by: member.name, at: tx.now }
}
