// What all of the pages share.
import error
import markup
import server/http { Response }
import server/page

const style: Html = embed "style.html"

// A page for someone who is signed in.
pub fn respond(title: Str, content: Html, status: u16 = 200) -> Response {
  page.html(status, document(title, """
    <nav>
      <a href="/">Closets</a>
      <a href="/queue">Queue</a>
      <a href="/history">History</a>
      <a href="/password">Password</a>
      <form method="post" action="/logout"><button>Sign out</button></form>
    </nav>
    <main><h1>{title}</h1>{content}</main>
    """))
}

pub fn sign_in_page(status: u16, notice: Html) -> Response {
  page.html(
    status,
    document(
      "Sign in",
      """
        <main>
          <h1>Sign in to the Patch Request Desk</h1>
          {notice}
          <form method="post" action="/login">
            <label>Name <input name="name" autocomplete="username" required autofocus></label>
            <label>Password <input name="password" type="password" autocomplete="current-password" required></label>
            <button>Sign in</button>
          </form>
        </main>
        """,
    ),
  )
}

// The page for a failure. `if_forbidden` is what its route has to say about a 403, if anything.
pub fn error_page(failure: error.Error, if_forbidden: Str?) -> Response {
  if failure.server_kind() is :bad_password and failure.status == 401 {
    return sign_in_page(401, warning("That name or password is wrong."))
  }

  if failure.status == 401 { return sign_in_page(401, "") }

  page.html(
    failure.status,
    document(
      "That didn't work",
      """
        <main>
          <h1>That didn't work</h1>
          {warning("{explain(failure, if_forbidden)}")}
          <p><a href="/">Back to the desk</a></p>
        </main>
        """,
    ),
  )
}

// The library gives some of its refusals about accounts only a code.
fn explain(failure: error.Error, if_forbidden: Str?) -> Text {
  match failure.server_kind() {
    :name_taken => "Someone has that name."
    :bad_name | :name_size => "That can't be used as a name."
    :bad_password if failure.status == 403 => "That password is wrong."
    :shut_out => "A lead has shut this account out."
    _ if failure.status == 403 and if_forbidden is some(words) => words
    else => failure.public_message()
  }
}

pub fn warning(message: Html) -> Html { "<p class='warning' role='alert'>{message}</p>" }

fn document(title: Str, body: Html) -> Html {
  """
    <!doctype html>
    <html lang="en">
    <head>
      <meta charset="utf-8">
      <meta name="viewport" content="width=device-width, initial-scale=1">
      <title>{title} · Patch Request Desk</title>
      {style}
    </head>
    <body>{body}</body>
    </html>
    """
}
