import json
import server/scenarios
import ./company { Company, set_up }
import ./helpers { texts, with_server }

with scenarios

fn naming(size: Size) -> Text { json.object().put("name", "🌍".repeat(size)).finish() }

fn wording(title: Size, description: Size) -> Text {
  json.object()
    .put("title", "🌍".repeat(title))
    .put("description", "🌍".repeat(description))
    .finish()
}

test "a name, a title and a description are measured in characters" {
  with_server(() => {
    Company { ann, europe, .. } = set_up()
    tasks = "{europe.path}/tasks"
    expect ann.post("/boards", naming(100)).status() == 201
    expect ann.post(tasks, wording(200, 5_000)).status() == 201

    for (field, reply) in [
      ("name", ann.post("/boards", naming(101))),
      ("title", ann.post(tasks, wording(201, 5_000))),
      ("description", ann.post(tasks, wording(200, 5_001))),
    ] {
      expect reply.status() == 400 and reply.text_at("field") == field
    }
  })
}

test "a list takes a limit of 1 to 200, and only a cursor that it gave" {
  with_server(() => {
    Company { ann, .. } = set_up()
    for query in ["limit=0", "limit=201", "after=zzz"] {
      expect ann.get("/boards?{query}").status() == 400
    }

    expect texts(ann.get("/boards?limit=200"), "items", "name") == ["Europe", "Asia"]
  })
}
