// These tests run the real server on a simulated network, disk and clock.
import server/scenarios { Reply, TestClient, anonymous, as_user, kill, start }

fn with_server(scene: fn()) {
  scenarios.run(main, settings: ["LEAD_NAME=lee", "LEAD_PASSWORD=lee password"], scene)
}

fn log_in(name: Str) -> TestClient {
  as_user(name)
    .with_login(anonymous().post("/login", "name={name}&password={name}+password", :form))
}

// Returns the address of what a form created.
fn created(reply: Reply) -> Text {
  expect reply.status() == 303
  reply.header("location")
}

test "a stranger is asked to sign in, and a session ends at sign-out" with scenarios {
  with_server(() => {
    stranger = anonymous().get("/")
    expect stranger.status() == 401 and stranger.contains(`action="/login"`)

    wrong = anonymous().post("/login", "name=lee&password=a+guess", :form)
    expect wrong.status() == 401 and wrong.contains("That name or password is wrong.")

    lee = log_in("lee")
    expect lee.get("/").status() == 200
    expect lee.post("/logout", "", :form).status() == 303
    expect lee.get("/").status() == 401
  })
}

test "a closet needs a name of its own, and survives a crash" with scenarios {
  with_server(() => {
    lee = log_in("lee")
    expect lee.post("/closets", "name=%3Cb%3ENorth", :form).status() == 303
    expect lee.post("/closets", "name=%3CB%3Enorth+", :form).status() == 409
    expect lee.post("/closets", "name=+", :form).status() == 400

    kill()
    start([])
    expect lee.get("/").body.contains("&lt;b&gt;North")
  })
}

test "a panel is drawn in rows and columns" with scenarios {
  with_server(() => {
    lee = log_in("lee")
    closet = created(lee.post("/closets", "name=North", :form))
    panel = created(lee.post("{closet}/panels", "name=Desks&rows=2&columns=3", :form))
    expect lee.get(closet).contains(panel)
    expect lee.get(panel).body.contains("2</th><td>4</td><td>5</td><td>6</td></tr></table>")
  })
}

test "a panel needs a closet, a size, and a name of its own in that closet" with scenarios {
  with_server(() => {
    lee = log_in("lee")
    north = created(lee.post("/closets", "name=North", :form))
    south = created(lee.post("/closets", "name=South", :form))
    for (closet, form, status) in [
      (copy north, "name=A&rows=1&columns=1", 303),
      (copy south, "name=A&rows=1&columns=1", 303),
      (copy north, "name=a&rows=2&columns=2", 409),
      (copy north, "name=B&rows=0&columns=1", 400),
      (copy north, "name=B&rows=1&columns=101", 400),
      ("/closets/nowhere", "name=B&rows=1&columns=1", 404),
    ] {
      expect lee.post("{closet}/panels", form, :form).status() == status
    }
  })
}
