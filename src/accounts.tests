// Signing in and out, and passwords.
import server/scenarios { anonymous, checkpoint, count_writes_containing }
import ./by_hand { sign_in }
import ./scenes { access_address, add_person, created, with_server }

with scenarios

test "a stranger is asked to sign in, and a session ends at sign-out" {
  with_server(() => {
    stranger = anonymous().get("/")
    expect stranger.status() == 401 and stranger.contains(`action="/login"`)

    wrong = anonymous().post("/login", "name=lee&password=a+guess", :form)
    expect wrong.status() == 401 and wrong.contains("That name or password is wrong.")

    lee = scenes.log_in("lee")
    expect lee.get("/").status() == 200
    expect lee.post("/logout", "", :form).status() == 303
    expect lee.get("/").status() == 401
  })
}

test "a person changes their password, and signs out" {
  with_server(() => {
    var tab = sign_in("lee", "lee password")
    tab.follow("Password")
    tab.press("Change password", [
      ("Current password", "lee password"),
      ("New password", "8 chars!"),
    ])
    expect tab.heading() == "Closets"
    tab.press("Sign out")
    tab.visit("/")
    expect tab.reply.status() == 401

    expect sign_in("lee", "lee password").says("That name or password is wrong.")
    expect sign_in("lee", "8 chars!").heading() == "Closets"
  })
}

test "a refusal about an account is put in words" {
  with_server(() => {
    lee = scenes.log_in("lee")
    _ = add_person(lee, "ann")
    _ = created(lee.post(access_address(lee, "ann"), "access=shut", :form))
    for (path, form, words) in [
      ("/people", "name=ann&password=long+enough+words", "Someone has that name."),
      ("/people", "name=&password=long+enough+words", "be used as a name."),
      ("/people", "name=bo&password=short", "too short"),
      ("/password", "current=a+guess&password=long+enough+words", "That password is wrong."),
      ("/login", "name=ann&password=ann+password", "shut this account out"),
    ] {
      expect lee.post(path, form, :form).contains(words)
    }
  })
}

test "a password is never saved, logged or sent back" {
  with_server(() => {
    since = checkpoint()
    lee = scenes.log_in("lee")
    replies = [
      lee.post("/people", "name=ann&password=vq7xkelp-1", :form),
      lee.post("/people", "name=ann&password=vq7xkelp-2", :form),
      anonymous().post("/login", "name=ann&password=vq7xkelp-3", :form),
      anonymous().post("/login", "name=ann&password=vq7xkelp-1", :form),
      lee.post("/password", "current=vq7xkelp-4&password=vq7xkelp-5", :form),
      lee.get("/people"),
      lee.post("/password", "current=lee+password&password=vq7xkelp-6", :form),
    ]
    expect replies.map(it => it.status()) == [303, 409, 401, 303, 403, 200, 303]
    expect not replies.any(it => it.contains("vq7xkelp"))
    expect count_writes_containing("ann") > 0 and count_writes_containing("vq7xkelp") == 0
    expect since.was_logged("POST /password") and not since.was_logged("vq7xkelp")
  })
}
