// Which regions are accepted, and what each holds.
import json
import server/scenarios
import /src/main { with_quick_server, with_server }
import /src/region { Region }
import ./helpers/bodies {
  at_least, below, between, bins, named, new_plan, revision, run_2_energies, three_regions, trial,
  upgoing, upload,
}
import ./helpers/lab { Lab, open_lab, open_stepped_lab, revise, write_plan }
import ./helpers/replies { region_counts }

with scenarios

test "a trial counts each region, and no event that's in none" {
  with_server(() => {
    Lab { admin, ann, .. } = open_lab()
    expect admin.put("/practice", upload("simulation", run_2_energies)).status() == 204
    expect ann.post("/practice/trials", trial(upgoing, three_regions)).body
      == `{"selected":5,"out_of":5,"regions":[{"name":"low","step":1,"count":3},`
        + `{"name":"mid","step":1,"count":1},{"name":"signal","step":2,"count":1}]}`

    ends = [three_regions[2], three_regions[0]]
    expect ann.post("/practice/trials", trial(between(200, 1000), ends)).body
      == `{"selected":2,"out_of":5,"regions":[{"name":"signal","step":2,"count":0},`
        + `{"name":"low","step":1,"count":2}]}`
  })
}

test "regions need distinct names, steps with none skipped, and no event in common" {
  (low, high) = (named("low", 1, below("1000")), at_least("1000"))
  refused: List<List<Text>> = [
    [],
    bins(21),
    [low, named("low", 1, high)],
    [low, named("", 1, high)],
    [low, named("é".repeat(30) + "a", 1, high)],
    [low, named("high", 3, high)],
    [low, named("high", 0, high)],
    [named("high", 2, high)],
    [low, named("high", 2, at_least("999.9999"))],
    [low, named("high", 1, high), named("lower", 1, below("1"))],
  ]

  accepted: List<List<Text>> = [
    bins(20).reversed(),
    [low, named("é".repeat(30), 1, high)],
    [low, named("impossible", 1, at_least("180.0001", of: "zenith_deg"))],
  ]

  with_server(() => {
    ann = open_lab().ann
    revisions = "{write_plan(ann, "").plan}/versions"
    for i, regions in refused + accepted {
      statuses = [
        ann.post("/practice/trials", trial("", regions)).status(),
        ann.post("/plans", new_plan("", [1, 2], regions)).status(),
        ann.post(revisions, revision("", [1, 2], regions)).status(),
      ]

      expect statuses == if i < refused.size { [400, 400, 400] } else { [200, 201, 201] }
    }
  })
}

test "a version shows its regions in their order, and its revision doesn't inherit them" {
  with_server(() => {
    Lab { ann, bo, .. } = open_lab()
    regions = [named("high", 2, at_least("9")), named("low", 1, below("9"))]
    first = write_plan(ann, "", [1, 2], regions)
    second = revise(ann, first, "")
    shown = bo.get(first.version).json_at("regions")
    expect json.decode<List<Region>>(shown) == json.decode<List<Region>>("[{regions.join(",")}]")
    expect not bo.get(second.version).contains("regions")
  })
}

test "regions are kept apart by their version's cuts too, and one that can hold no event counts 0" {
  with_quick_server(() => {
    (lab, _) = open_stepped_lab()
    regions = [named("some", 1, below("2000")), named("none", 1, below("500"))]
    paths = write_plan(lab.ann, at_least("1000"), [1, 2], regions)
    expect region_counts(lab.approve_and_unblind(lab.ann, paths)) == "some 1, none 0"
    expect lab.bo.get(paths.version).text_at("stage") == "unblinded"
  })
}
