import tasks
import server/scenarios { anonymous }
import ./helpers { id_of, person, staff, texts, with_server }

with scenarios

test "only staff hand out tokens, and a new token ends the last one" {
  with_server(() => {
    ann = person("ann")
    path = "/accounts/{id_of(ann)}/token"
    expect ann.get("/me").text_at("name") == "ann"
    expect ann.post(path, "").status() == 403
    expect staff().post(path, "").status() == 201
    expect ann.get("/me").status() == 401
  })
}

test "whoever is signed in sees their colleagues' names, and nothing else of them" {
  with_server(() => {
    reply = person("美咲").get("/accounts")
    expect texts(reply, "items", "name") == ["admin", "美咲"]
    expect reply.json_at("items.0") == `{"id":1,"name":"admin"}`
    expect anonymous().get("/accounts").status() == 401
  })
}

test "staff whose token is replaced can't take the account back by a request that they began" {
  with_server(() => {
    leaver = person("leaver", role: "staff")
    path = "/accounts/{id_of(leaver)}/token"
    (taking_back, _) = tasks.all(
      () => leaver.with_slow_body(2s).post(path, "\{}").status(),
      () => {
        _ = tasks.sleep(1s)
        expect staff().post(path, "").status() == 201
      },
    )
    expect taking_back == 401
  })
}
