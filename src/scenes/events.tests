// Loading the practice sample and the runs, and trying a selection on the sample.
import server/scenarios
import /src/main { with_server }
import /src/selection { Value }
import ./helpers/bodies { between, trial, upload }
import ./helpers/lab { admitted, log_in, sign_up }
import ./helpers/replies { outcome }

with scenarios

test "a selection is tuned on the practice sample" {
  with_server(() => {
    admin = log_in("keeper")
    ann = admitted(admin, "ann")
    body = trial(between(100, 1000))
    expect outcome(ann.post("/practice/trials", body)) == "409 no_practice_sample"
    expect ann.put("/practice", upload("simulation", [1])).status() == 403
    expect admin.put("/practice", upload("simulation", [99, 100, 999, 1000])).status() == 204
    expect ann.post("/practice/trials", body).body == `{"selected":2,"out_of":4}`
    expect ann.get("/practice").int_at("events.size") == 4
    expect outcome(sign_up("eve").post("/practice/trials", body)) == "403 not_admitted"
  })
}

test "a misspelled cut is refused, and not ignored" {
  with_server(() => {
    ann = admitted(log_in("keeper"), "ann")
    expect ann.post("/practice/trials", `{"selection":{"energy":{"below":5}}}`).status() == 400
    expect ann.post("/practice/trials", `{"selection":{"energy_gev":{"max":5}}}`).status() == 400
  })
}

test "real events can't be loaded as practice" {
  with_server(() => {
    expect log_in("keeper").put("/practice", upload("detector", [1])).status() == 400
  })
}

test "a run is loaded once, and is listed with nothing about its events" {
  with_server(() => {
    admin = log_in("keeper")
    ann = admitted(admin, "ann")
    expect ann.put("/runs/7", upload("detector", [1])).status() == 403
    loaded = admin.put("/runs/7", upload("detector", [1]))
    expect loaded.status() == 201
    for energy in 1..=2 {
      expect outcome(admin.put("/runs/7", upload("detector", [Value(energy)])))
        == "409 already_loaded"
    }

    expect ann.get("/runs").json_at("items")
      == "[\{\"run\":7,\"loaded_at\":{loaded.json_at("loaded_at")}}]"
  })
}

test "repeating an upload's idempotency key doesn't confirm a guess at its events" {
  guess: Value = each(2537, 2538)
  with_server(() => {
    admin = log_in("keeper").with_header("idempotency-key", "run-7")
    expect admin.put("/runs/7", upload("detector", [2537])).status() == 201
    expect outcome(admin.put("/runs/7", upload("detector", [guess]))) == "409 already_loaded"
  })
}

test "made-up or impossible events can't be loaded as a run" {
  with_server(() => {
    admin = log_in("keeper")
    expect admin.put("/runs/7", upload("simulation", [1])).status() == 400
    expect admin.put("/runs/7", upload("detector", [-1])).status() == 400
    expect admin.put("/runs/7", upload("detector", [1]).replace("100", "181")).status() == 400
    expect admin.get("/runs").int_at("items.size") == 0
  })
}
