// Adding people, and shutting them out.
import tasks
import server/scenarios { anonymous, as_user }
import ./by_hand { sign_in }
import ./reading { table_on }
import ./scenes { access_address, add_person, created, log_in, with_server }

with scenarios

test "a lead adds people, shuts one out and lets them back in" {
  with_server(() => {
    var lee = sign_in("lee", "lee password")
    lee.follow("Manage who can use the desk")
    lee.press("Add person", [("Name", "ann"), ("First password", "ann password")])
    lee.press("Add person", [("Name", "max"), ("First password", "max password"), ("Lead", "yes")])

    lee.press("Shut out", row: "ann")
    expect table_on(lee)[1..]
      == ["lee|Lead|Shut out", "ann|Technician|Let back in", "max|Lead|Shut out"]
    expect sign_in("ann", "ann password").says("A lead has shut this account out.")

    lee.press("Let back in", row: "ann")
    expect sign_in("ann", "ann password").page.texts("button") == ["Sign out"]
    expect sign_in("max", "max password").page.texts("button") == ["Sign out", "Add closet"]
  })
}

test "a person changes their password, and can be shut out and let back in" {
  with_server(() => {
    lee = log_in("lee")
    before = add_person(lee, "ann")
    expect before.post("/password", "current=a+guess&password=her+own+words", :form).status() == 403
    ann = as_user("ann")
      .with_login(before.post("/password", "current=ann+password&password=her+own+words", :form))
    expect before.get("/").status() == 401 and ann.get("/").status() == 200

    login = "name=ann&password=her+own+words"
    _ = created(lee.post(access_address(lee, "ann"), "access=shut", :form))
    expect ann.get("/").status() == 401 and anonymous().post("/login", login, :form).status() == 403
    _ = created(lee.post(access_address(lee, "ann"), "access=open", :form))
    expect anonymous().post("/login", login, :form).status() == 303
  })
}

test "one lead remains, even if two shut each other out at once" {
  with_server(() => {
    lee = log_in("lee")
    leads = [copy lee, add_person(lee, "max", is_lead: true)]
    others = [access_address(lee, "max"), access_address(lee, "lee")]
    expect lee.post(others[1], "access=shut", :form).status() == 409
    _ = simulate(
      only: [],
      () => tasks.map_index(2, i => leads[i].post(others[i], "access=shut", :form)),
    )
    expect leads.count(lead => lead.get("/people").status() == 200) == 1
  })
}
