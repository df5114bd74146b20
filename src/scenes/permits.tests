// The lists of permits: which approvals they have, and the status of each.
import json
import server/scenarios { TestClient }
import /src/main { with_quick_server }
import /src/model { Analyst, Window }
import /src/paging { Listing }
import /src/plan { Stage }
import ./helpers/bodies { at_least, between, bins, rejects, upgoing }
import ./helpers/lab { Lab, Paths, act, open_lab, open_stepped_lab, revise, unblind, write_plan }
import ./helpers/replies { permit_statuses }

with scenarios

test "the record has exactly the runs that were approved, by plan and by run" {
  with_quick_server(() => {
    lab = open_lab()
    first = write_plan(lab.ann, between(15, 35), [2, 1])
    expect lab.bo.get("{first.plan}/permits").json_at("items") == "[]"
    lab.approve(lab.ann, first)
    second = revise(lab.ann, first, between(15, 35), [2, 3])
    expect lab.bo.get("/runs/3/permits").json_at("items") == "[]"
    lab.approve(lab.ann, second)

    by_plan = lab.bo.get("{first.plan}/permits")
    expect by_plan.int_at("items.size") == 2 and by_plan.text_at("items.0.approved_by") == "rae"
    expect by_plan.json_at("items.0.runs") == "[1,2]"
      and by_plan.text_at("items.0.status") == "lapsed"
    expect by_plan.json_at("items.1.runs") == "[2,3]"
      and by_plan.text_at("items.1.status") == "unused"
    expect [1, 2, 3].map(run => lab.bo.get("/runs/{run}/permits").int_at("items.size")) == [1, 2, 1]
    expect lab.bo.get("/runs/3/permits").int_at("items.0.version") == 2
    expect lab.bo.get("/runs/4/permits").status() == 404
  })
}

test "a permit says who cleared each step, and when it was opened" {
  with_quick_server(() => {
    (lab, paths) = open_stepped_lab()
    expect permit_statuses(lab, paths) == "unused unused waiting"
    _ = unblind(lab.ann, paths)
    expect permit_statuses(lab, paths) == "opened opened waiting"
    expect lab.bo.get("{paths.plan}/permits").json_at("items.0.steps.1")
      == `{"step":2,"status":"waiting","cleared_by":null,"cleared_at":null,"opened_at":null}`

    expect lab.admin.put("/people/sam", `{"reviews":["diffuse"]}`).status() == 200
    for action in ["look", "steps/2/clear"] { expect act(lab.sam, paths, action).status() == 200 }
    lab.dismiss("sam")
    expect permit_statuses(lab, paths) == "opened opened unused"
    _ = unblind(lab.ann, paths)
    expect permit_statuses(lab, paths) == "opened opened opened"

    listed = lab.bo.get("{paths.plan}/permits")
    expect [0, 1].map(i => listed.text_at("items.0.steps.{i}.cleared_by")) == ["rae", "sam"]
    times = ["0.cleared", "0.opened", "1.cleared", "1.opened"].map(
      what => listed.text_at("items.0.steps.{what}_at")
    )
    expect times[0] == listed.text_at("items.0.approved_at")
    expect times[1] == listed.text_at("items.0.opened_at")
    expect times[0] < times[1] < times[2] < times[3]
  })
}

test "a revision lapses the steps that aren't open, whether or not they were cleared" {
  progress = each(0..3)
  with_quick_server(() => {
    (lab, paths) = open_stepped_lab()
    if progress >= 1 { _ = unblind(lab.ann, paths) }
    if progress >= 2 { lab.look_and_clear(paths, 2) }
    _ = revise(lab.ann, paths, "{upgoing},{at_least("2000")}", [1, 2])
    expect permit_statuses(lab, paths)
      == if progress == 0 { "lapsed lapsed lapsed" } else { "opened opened lapsed" }
  })
}

test "a step that lapses still shows who cleared it" {
  with_quick_server(() => {
    (lab, paths) = open_stepped_lab()
    expect unblind(lab.ann, paths).int_at("total") == 5
    lab.look_and_clear(paths, 2)
    cleared_at = lab.bo.get("{paths.plan}/permits").text_at("items.0.steps.1.cleared_at")
    _ = revise(lab.ann, paths, upgoing, [1, 2])
    expect lab.bo.get("{paths.plan}/permits").json_at("items.0.steps.1")
      == `{"step":2,"status":"lapsed","cleared_by":"rae","cleared_at":"AT","opened_at":null}`.replace(
        "AT",
        cleared_at,
      )
    expect lab.bo.get("{paths.plan}/permits").is_time_near("items.0.steps.1.cleared_at", 0s)
  })
}

// A version of one of two plans, and the stage that it gets to.
data Attempt { by: Analyst, window: Window, reaches: Stage }

type Attempts = List<Attempt> where it.size <= 8

fn take_to(lab: Lab, author: TestClient, paths: Paths, stage: Stage) {
  match stage {
    :draft => {}
    :in_review | :rejected => {
      expect act(author, paths, "submit").status() == 200
      if stage is :rejected {
        expect act(lab.rae, paths, "review", rejects).status() == 200
      }
    }
    :in_comment => lab.pass_review(author, paths)
    :approved => lab.approve(author, paths)
    :partly_unblinded | :unblinded => { _ = lab.approve_and_unblind(author, paths) }
  }
}

data Permit is json.Json { plan: Text, version: Int, status: Text, runs: List<Int> = [] }

// Reads a list of permits a page at a time. Returns each one's version and status, and its runs if
// they're given.
fn read_permits(reader: TestClient, path: Str) -> List<Text> {
  var found = List<Text>(), from = ""
  loop {
    page = json.decode<Listing<Permit>>(reader.get("{path}/permits?limit=1&from={from}").body)
    for item in page.items {
      found.push("/plans/{item.plan}/versions/{item.version} {item.status} {item.runs}")
    }

    from = page.next else return found.sorted()
  }
}

test "both lists of permits have each approval once, and nothing else" (attempts: Attempts) {
  with_quick_server(() => {
    lab = open_lab()
    var latest = Map<Analyst, Paths>(), approved = List<(Paths, Attempt)>()
    for attempt in attempts {
      (author, runs) = ([lab.ann, lab.bo][Int(attempt.by)], attempt.window.runs())
      has_steps = attempt.reaches is :partly_unblinded
      cuts: Text = if has_steps { "" } else { between(15, 35) }
      regions: List<Text>? = if has_steps { bins(2) } else { none }
      paths = match latest.get(attempt.by) {
        some(earlier) => revise(author, earlier, cuts, runs, regions)
        none => write_plan(author, cuts, runs, regions)
      }

      latest[attempt.by] = paths
      take_to(lab, author, paths, attempt.reaches)
      if attempt.reaches is :approved | :partly_unblinded | :unblinded {
        approved.push((paths, attempt))
      }
    }

    var expected = Map<Text, List<Text>>()
    for (paths, attempt) in approved {
      is_latest = latest.get(attempt.by) == paths
      status = if attempt.reaches is :partly_unblinded | :unblinded {
        "opened"
      } else if is_latest {
        "unused"
      } else {
        "lapsed"
      }

      on = attempt.window.runs()
      expected.get_or_insert(paths.plan, []).push("{paths.version} {status} {on}")
      for run in on {
        expected.get_or_insert("/runs/{run}", []).push("{paths.version} {status} []")
      }
    }

    for path in latest.map((_, paths) => paths.plan) + [1, 2, 3].map(run => "/runs/{run}") {
      expect read_permits(lab.sam, path) == expected.get_or_insert(path, []).sorted()
    }
  })
}
