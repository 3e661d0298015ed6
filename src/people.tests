import json
import server/scenarios { anonymous, checkpoint, day, wait }
import ./office { join, log_in, person_id, with_server }

with scenarios

test "an invitation's code lets one person in, with the duties that the admin gave them" {
  with_server(() => {
    admin = log_in("admin")
    code = admin.post("/people", `{"name":"eve","subjects":["general"]}`).text_at("code")
    expect admin.post("/people", `{"name":"eve"}`).status() == 409
    expect join("eve", "made-up").status() == 403
    expect join("eve", code).status() == 204
    expect anonymous().post("/join", "code={code}&password=another+password", :form).status() == 403

    eve = log_in("eve")
    expect eve.get("/people").json_at("people.1.subjects") == `["general"]`
    expect eve.post("/people", `{"name":"fay"}`).status() == 403
  })
}

test "the admin changes duties, but only to subjects that exist" {
  with_server(() => {
    admin = log_in("admin")
    expect admin.post("/people", `{"name":"eve","subjects":["legal"]}`).status() == 400
    path = "/people/{admin.post("/people", `{"name":"eve"}`).text_at("id")}"
    duties = `{"is_salesperson":true,"subjects":["legal"]}`
    expect admin.put(path, duties).text_at("error") == "unknown_subject"
    expect admin.put("/subjects/legal", `{}`).status() == 204
    expect admin.put(path, duties).status() == 204
    expect admin.get("/people").json_at("people.1.subjects") == `["legal"]`
  })
}

test "someone who is dismissed is shut out, and can come back only as themselves" {
  with_server(() => {
    admin = log_in("admin")
    eve = office.expert(admin, "eve", ["general"])
    id = person_id(admin, "eve")
    expect admin.delete("/people/{id}").status() == 204
    expect eve.get("/people").status() == 401
    expect admin.post("/people", `{"name":"eve"}`).status() == 409

    invitation = admin.post("/people/{id}/invitation", "")
    expect invitation.text_at("id") == id and invitation.json_at("subjects") == "[]"
    expect join("eve", invitation.text_at("code")).status() == 204
    expect log_in("eve").get("/people").status() == 200
  })
}

test "the admin can't lock themselves out" {
  with_server(() => {
    admin = log_in("admin")
    expect admin.delete("/people/{person_id(admin, "admin")}").status() == 403
  })
}

test "someone can upload only while they're a salesperson" {
  with_server(() => {
    admin = log_in("admin")
    (sam, form) = (office.salesperson(admin, "sam"), office.upload_form(["Why?"]))
    path = "/people/{person_id(admin, "sam")}"
    expect admin.put(path, `{"is_salesperson":false,"subjects":[]}`).status() == 204
    expect sam.post("/questionnaires", form).status() == 403
    expect admin.put(path, `{"is_salesperson":true,"subjects":[]}`).status() == 204
    expect sam.post("/questionnaires", form).status() == 201
  })
}

test "someone manages their questionnaires only while they're a salesperson" {
  office.with_office(team => {
    acme = team.ask(["Why?"], subject: "general")
    (sam, path) = ("/people/{person_id(team.admin, "sam")}", acme.path())
    move = "/tasks/{acme.column("id")[0]}/move"
    expect team.admin.put(sam, `{"is_salesperson":false,"subjects":["general"]}`).status() == 204
    expect team.sam.delete(path).status() == 403
    expect team.sam.post("{path}/recheck", "").status() == 403
    expect team.sam.post(move, `{"subject":"security"}`).status() == 403
    expect team.admin.post(move, `{"subject":"security"}`).status() == 204

    expect team.admin.put(sam, `{"is_salesperson":true,"subjects":[]}`).status() == 204
    expect team.sam.delete(path).status() == 204
  })
}

test "a session ends when its owner logs out or is invited again" {
  with_server(() => {
    admin = log_in("admin")
    (eve, fay) = (office.expert(admin, "eve", []), office.expert(admin, "fay", []))
    expect eve.post("/logout", "").status() == 204
    expect eve.get("/people").status() == 401

    expect admin.post("/people/{person_id(admin, "fay")}/invitation", "").status() == 201
    expect fay.get("/people").status() == 401
    expect anonymous().post("/login", "name=fay&password=fay+password", :form).status() == 401
  })
}

test "a code stops working after a week, or once its owner is dismissed or gets a new one" {
  with_server(() => {
    admin = log_in("admin")
    [eve, fay, gus, hal] = ["eve", "fay", "gus", "hal"].map(
      name => admin.post("/people", json.object().put("name", name).finish())
    ) else panic("there are four")
    expect admin.delete("/people/{eve.text_at("id")}").status() == 204
    expect join("eve", eve.text_at("code")).status() == 403
    expect admin.post("/people/{fay.text_at("id")}/invitation", "").status() == 201
    expect join("fay", fay.text_at("code")).status() == 403

    wait(7 * day - 1m)
    expect join("gus", gus.text_at("code")).status() == 204
    wait(1m)
    expect join("hal", hal.text_at("code")).status() == 403
  })
}

test "no code, password or token is stored or logged" {
  with_server(() => {
    (admin, since) = (log_in("admin"), checkpoint())
    inviter = admin.with_header("idempotency-key", "invite-eve")
    code = inviter.post("/people", `{"name":"eve"}`).text_at("code")
    expect not inviter.post("/people", `{"name":"eve"}`).contains(code)
    expect join("eve", code).status() == 204
    token = anonymous().post("/login", "name=eve&password=eve+password", :form).text_at("token")

    for secret in [code, token, "eve password", "eve+password"] {
      expect since.places_reached(secret).is_empty()
      expect not scenarios.stored_rows().any(row => "{row.key} {row.value}".contains(secret))
    }
  })
}
