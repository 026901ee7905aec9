import keys
import tasks
import server/scenarios { TestClient, anonymous, wait }
import ./scenes { add_person, admin, signed_in, with_office, with_server }

with scenarios
with Keys, keys.KeyChecks = scenes.test_keys()

test "only an admin hands out tokens, and a new token ends the last one" {
  with_server(() => {
    fay = add_person("fay", "finance")
    path = "/accounts/{fay.id}/token"
    expect anonymous().post(path, "").status() == 401
    expect fay.client.post(path, "").status() == 403
    expect admin().post(path, "").status() == 201
    expect fay.client.post(path, "").status() == 401
  })
}

test "a token for the first account ends its last one, but not ADMIN_TOKEN" {
  with_server(() => {
    first = signed_in("first", 1)
    second = signed_in("second", 1)
    expect first.get("/accounts").status() == 401
    expect second.get("/accounts").status() == 200
    expect admin().get("/accounts").status() == 200
  })
}

test "a manager has to have an account" {
  with_server(() => {
    reply = admin().post("/accounts", `{"name":"ann","role":"employee","manager_id":99}`)
    expect reply.status() == 400 and reply.text_at("field") == "manager_id"
  })
}

test "a manager or a finance clerk who's moved loses sight of others' trips" {
  with_office(office => {
    path = "/trips/{office.trip()}"
    expect office.fay.get("/accounts").int_at("items.2.manager_id") == office.max.id
    expect office.ann.get("/accounts").status() == 403

    plain = `{"name":"moved","role":"employee"}`
    expect office.fay.client.put("/accounts/{office.ann.id}", plain).status() == 403
    for who in [office.ann, office.fay] {
      expect admin().put("/accounts/{who.id}", plain).status() == 204
    }

    expect [office.ann, office.max, office.fay].map(who => who.get(path).status())
      == [200, 404, 404]
  })
}

test "the first account stays an admin, and nobody is their own manager" {
  with_server(() => {
    expect admin().put("/accounts/1", `{"name":"root","role":"finance"}`).status() == 409
    expect admin().put("/accounts/1", `{"name":"root","role":"admin","manager_id":1}`).status()
      == 400
    expect admin().put("/accounts/9", `{"name":"nobody","role":"admin"}`).status() == 404
  })
}

// ## Requests that are still arriving when their sender loses access

// Returns the status of a request whose body takes so long that `meanwhile` happens first. If it
// took a few seconds more, the library would sign its sender in again.
fn send_slowly(client: TestClient, method: Str, path: Str, body: Str, meanwhile: fn()) -> Int {
  statuses = tasks.map_index(2, i => {
    if i == 0 {
      return client.with_slow_body(2s).call(method, path, body).status()
    }

    wait(1s)
    meanwhile()
    0
  })

  statuses[0]
}

test "an admin who's demoted can't promote herself again" {
  with_server(() => {
    eve = add_person("eve", "admin")
    path = "/accounts/{eve.id}"
    status = send_slowly(eve.client, "PUT", path, `{"name":"eve","role":"admin"}`, () => {
      expect admin().put(path, `{"name":"eve","role":"employee"}`).status() == 204
    })

    expect status == 403 and eve.get("/accounts").status() == 403
  })
}

test "a token that's replaced can't make itself a new one" {
  with_server(() => {
    eve = add_person("eve", "admin")
    path = "/accounts/{eve.id}/token"
    status = send_slowly(eve.client, "POST", path, `{"any":"body"}`, () => {
      expect admin().post(path, "").status() == 201
    })

    expect status == 401
  })
}

// Trip 1 and account 3 are Ann's.
table Action | role: Str | method: Str | path: Str           | body: Str {
  approve    | "finance" | "POST"      | "/trips/1/approve"  | `{}`
  advance    | "finance" | "POST"      | "/trips/1/advances" | `{"amount":10}`
  add        | "admin"   | "POST"      | "/accounts"         | `{"name":"new","role":"admin"}`
  promote    | "admin"   | "PUT"       | "/accounts/3"       | `{"name":"ann","role":"admin"}`
  get_token  | "admin"   | "POST"      | "/accounts/3/token" | `{}`
}

type Loss = nothing | role | token

test "whatever kind of caller a route takes, it goes by their access when it saves" {
  (action, loss) = (each(Action.all), each(Loss.all))
  with_office(office => {
    expect office.trip() == 1 and office.ann.id == 3
    eve = add_person("eve", action.role)
    path = "/accounts/{eve.id}"
    slow = send_slowly(eve.client, action.method, action.path, action.body, () => match loss {
      :nothing => {}
      :role => expect admin().put(path, `{"name":"eve","role":"employee"}`).status() == 204
      :token => expect admin().post("{path}/token", "").status() == 201
    })

    expect slow == eve.client.call(action.method, action.path, action.body).status()
    expect (slow < 300) == (loss is :nothing)
  })
}
