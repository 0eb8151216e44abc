// Signing in and out, and changing a password.
import markup
import server/account
import server/http { Anyone, NoLimit, Request, Response, SignedIn }
import server/members
import server/saved_state { Tx }
import server/verbs { Verbs }
import ./layout
import ./patch { Stamp }
import ./state { database }

pub fn add_routes(edit router: http.Router<Text>) {
  router.read("GET /login", (_: Anyone) => layout.sign_in_page(200, ""))
  router.write("POST /logout", log_out)
  router.read("GET /password", (_: SignedIn<Text>) => layout.respond("Password", password_form))

  // These hash a password, so they get a longer time limit.
  router.with(members.slow, group => {
    group.write("POST /login", log_in)
    group.write("POST /password", change_password)
  })
}

data Credentials is http.Form { name: Text, password: account.Password }

// server/members slows down a guesser, so this needs no limit of its own.
fn log_in(_: Anyone<NoLimit>, request: Request, form: Credentials) -> Response {
  login = members.Login(form.name, form.password)
  members.log_in(request, login, database, (_, _) => http.redirect("/"))
}

fn log_out(caller: SignedIn<Text>, request: Request) -> Response {
  members.log_out(request, caller, database, http.redirect("/login"))
}

const password_form: Html = """
  <form method="post" action="/password">
    <label>Current password <input name="current" type="password" autocomplete="current-password" required></label>
    <label>New password <input name="password" type="password" minlength="8" autocomplete="new-password" required></label>
    <button>Change password</button>
  </form>
  """

data Passwords is http.Form { current: account.Password, password: account.Password }

fn change_password(caller: SignedIn<Text>, request: Request, form: Passwords) -> Response {
  members.new_password(request, caller, form.current, form.password, database, (_, _) => {
    http.redirect("/")
  })
}

// Who is making this change, and when.
pub fn stamp(tx: Tx) -> Stamp { Stamp { by: name_of(tx.members, tx.user_id), at: tx.now } }

pub fn name_of(everyone: members.Members, caller_id: Str) -> Text {
  everyone.get(caller_id)?.name else panic("a signed-in caller has an account")
}
