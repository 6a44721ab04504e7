// Registering and listing pipelines.
import json
import server/scenarios { kill, start }
import ../main { with_server }
import ./helpers { new_engineer, pages_of, register, with_north }

with scenarios

test "a pipeline is registered once, is shared, and survives a crash" {
  with_server(() => {
    (ann, bo) = (new_engineer("ann"), new_engineer("bo"))
    expect register(ann, "north").status() == 201
    expect register(bo, "north").status() == 409
    for id in ["", "North", "a/b"] { expect register(bo, id).status() == 400 }
    expect register(bo, "a".repeat(65)).status() == 400

    kill()
    start([])
    expect bo.get("/pipelines").json_at("pipelines") == `[{"id":"north","name":"The north line"}]`
  })
}

test "a pipeline's name may have 200 letters, and no more" {
  with_north(ann => {
    for (size, status) in [(201, 400), (200, 201)] {
      named = json.object().put("id", "long").put("name", "x".repeat(size)).finish()
      expect ann.post("/pipelines", named).status() == status
    }
  })
}

test "the pipelines are read in pages, by id" {
  with_north(ann => {
    for id in ["west", "north-2", "east"] { expect register(ann, id).status() == 201 }
    expect pages_of(ann, "/pipelines?limit=3", "pipelines", "id")
      == [["east", "north", "north-2"], ["west"]]
    expect pages_of(ann, "/pipelines?limit=2", "pipelines", "id")
      == [["east", "north"], ["north-2", "west"]]
    for limit in [0, 1_001] { expect ann.get("/pipelines?limit={limit}").status() == 400 }
  })
}
