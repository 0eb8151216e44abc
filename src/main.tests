// These tests run the real server on a simulated network, disk and clock.
import server/scenarios { Reply, TestClient, anonymous, as_user, kill, start }

fn with_server(scene: fn()) {
  scenarios.run(main, settings: ["LEAD_NAME=lee", "LEAD_PASSWORD=lee password"], scene)
}

fn log_in(name: Str) -> TestClient {
  as_user(name)
    .with_login(anonymous().post("/login", "name={name}&password={name}+password", :form))
}

test "a stranger is asked to sign in, and a session ends at sign-out" with scenarios {
  with_server(() => {
    stranger = anonymous().get("/")
    expect stranger.status() == 401 and stranger.contains(`action="/login"`)

    wrong = anonymous().post("/login", "name=lee&password=a+guess", :form)
    expect wrong.status() == 401 and wrong.contains("That name or password is wrong.")

    lee = log_in("lee")
    expect lee.get("/").status() == 200
    expect lee.post("/logout", "", :form).status() == 303
    expect lee.get("/").status() == 401
  })
}

test "a closet needs a name of its own, and survives a crash" with scenarios {
  with_server(() => {
    lee = log_in("lee")
    expect lee.post("/closets", "name=%3Cb%3ENorth", :form).status() == 303
    expect lee.post("/closets", "name=%3CB%3Enorth+", :form).status() == 409
    expect lee.post("/closets", "name=+", :form).status() == 400

    kill()
    start([])
    expect lee.get("/").body.contains("&lt;b&gt;North")
  })
}
