import server/scenarios { anonymous }
import ./office { join, log_in, person_id, with_server }

with scenarios

test "an invitation's code lets one person in, with the duties that the admin gave them" {
  with_server(() => {
    admin = log_in("admin")
    code = admin.post("/people", `{"name":"eve","subjects":["general"]}`).text_at("code")
    expect admin.post("/people", `{"name":"eve"}`).status() == 409
    expect join("eve", "made-up").status() == 403
    expect join("eve", code).status() == 204
    expect anonymous().post("/join", "code={code}&password=another+password", :form).status() == 403

    eve = log_in("eve")
    expect eve.get("/people").json_at("people.1.subjects") == `["general"]`
    expect eve.post("/people", `{"name":"fay"}`).status() == 403
  })
}

test "the admin changes duties, but only to subjects that exist" {
  with_server(() => {
    admin = log_in("admin")
    expect admin.post("/people", `{"name":"eve","subjects":["legal"]}`).status() == 400
    path = "/people/{admin.post("/people", `{"name":"eve"}`).text_at("id")}"
    duties = `{"is_salesperson":true,"subjects":["legal"]}`
    expect admin.put(path, duties).text_at("error") == "unknown_subject"
    expect admin.put("/subjects/legal", `{}`).status() == 204
    expect admin.put(path, duties).status() == 204
    expect admin.get("/people").json_at("people.1.subjects") == `["legal"]`
  })
}

test "someone who is dismissed is shut out, and can come back only as themselves" {
  with_server(() => {
    admin = log_in("admin")
    eve = office.expert(admin, "eve", ["general"])
    id = person_id(admin, "eve")
    expect admin.delete("/people/{id}").status() == 204
    expect eve.get("/people").status() == 401
    expect admin.post("/people", `{"name":"eve"}`).status() == 409

    invitation = admin.post("/people/{id}/invitation", "")
    expect invitation.text_at("id") == id and invitation.json_at("subjects") == "[]"
    expect join("eve", invitation.text_at("code")).status() == 204
    expect log_in("eve").get("/people").status() == 200
  })
}

test "the admin can't lock themselves out" {
  with_server(() => {
    admin = log_in("admin")
    expect admin.delete("/people/{person_id(admin, "admin")}").status() == 403
  })
}
