import server/scenarios { anonymous, kill, start }
import ./office { log_in, with_server }

with scenarios

test "the admin's subjects survive a crash, and strangers can't see them" {
  with_server(() => {
    admin = log_in("admin")
    expect admin.put("/subjects/security", `{"keywords":["encryption"]}`).status() == 204
    expect admin.put("/subjects/Legal", `{}`).status() == 400

    kill()
    start([])
    expect admin.get("/subjects").json_at("subjects")
      == `[{"name":"security","keywords":["encryption"]},{"name":"general","keywords":[]}]`
    expect anonymous().get("/subjects").status() == 401
  })
}
