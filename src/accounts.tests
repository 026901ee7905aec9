import keys
import server/scenarios { anonymous }
import ./scenes { add_person, admin, with_server }

with scenarios
with Keys, keys.KeyChecks = scenes.test_keys()

test "only an admin hands out tokens, and a new token ends the last one" {
  with_server(() => {
    fay = add_person("fay", "finance")
    path = "/accounts/{fay.id}/token"
    expect anonymous().post(path, "").status() == 401
    expect fay.client.post(path, "").status() == 403
    expect admin().post(path, "").status() == 201
    expect fay.client.post(path, "").status() == 401
  })
}

test "a manager has to have an account" {
  with_server(() => {
    reply = admin().post("/accounts", `{"name":"ann","role":"employee","manager_id":99}`)
    expect reply.status() == 400 and reply.text_at("field") == "manager_id"
  })
}
