// Adding and listing closets.
import server/scenarios { kill, start }
import ./scenes { log_in, with_server }

with scenarios

test "a closet needs a name of its own, and survives a crash" {
  with_server(() => {
    lee = log_in("lee")
    expect lee.post("/closets", "name=%3Cb%3ENorth", :form).status() == 303
    expect lee.post("/closets", "name=%3CB%3Enorth+", :form).status() == 409
    expect lee.post("/closets", "name=+", :form).status() == 400

    kill()
    start([])
    expect lee.get("/").body.contains("&lt;b&gt;North")
  })
}
