// Adding and listing closets.
import server/scenarios { kill, start }
import ./by_hand { sign_in }
import ./scenes { log_in, with_server }

with scenarios

test "a closet needs a name of its own, and survives a crash" {
  with_server(() => {
    lee = log_in("lee")
    expect lee.post("/closets", "name=%3Cb%3ENorth", :form).status() == 303
    expect lee.post("/closets", "name=%3CB%3Enorth+", :form).status() == 409
    expect lee.post("/closets", "name=+", :form).status() == 400

    kill()
    start([])
    expect lee.get("/").body.contains("&lt;b&gt;North")
  })
}

test "a new desk says that it's empty, and lists its closets by name, ignoring case" {
  with_server(() => {
    var lee = sign_in("lee", "lee password")
    expect lee.says("No closets yet.")
    lee.follow("History")
    expect lee.says("No requests have been filed.")

    for name in ["MDF", "IDF-2", "basement"] {
      lee.follow("Closets")
      lee.press("Add closet", [("Name", name)])
    }

    lee.follow("Closets")
    expect lee.page.texts("li") == ["basement", "IDF-2", "MDF"]
    lee.follow("basement")
    expect lee.says("No panels yet.")
  })
}
