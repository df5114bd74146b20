// Reading what the service answers, in forms that are short enough to compare.
import json
import server/scenarios { Reply, TestClient }
import /src/result_view { ResultView }
import ./lab { Lab, Paths }

// Returns the status, with its code if it's a refusal, as in "201" or "409 superseded".
pub fn outcome(reply: Reply) -> Text {
  if reply.status() < 400 {
    "{reply.status()}"
  } else {
    "{reply.status()} {reply.text_at("error")}"
  }
}

pub fn is_labeled(reply: Reply) -> Bool { reply.json_at("changed_after_looking") == "true" }

// Whether a reviewer sees the label on this version.
pub fn shows_label(lab: Lab, paths: Paths) -> Bool { is_labeled(lab.rae.get(paths.version)) }

pub fn total_and_label(result: Reply) -> (Int, Bool) {
  (result.int_at("total"), is_labeled(result))
}

// Returns a result's regions and their counts, as in "low 3, signal 4 labeled".
pub fn region_counts(reply: Reply) -> Text {
  regions = json.decode<ResultView>(reply.body).regions else []
  regions
    .map(
      each => "{each.name} {each.count}{if each.changed_after_looking { " labeled" } else { "" }}"
    )
    .join(", ")
}

// The path of the version that an item of a list is about.
fn version_path(item: json.Node) -> Text {
  "/plans/{item.at("plan").text()}/versions/{item.at("version").int()}"
}

// Returns the paths of the versions that someone is on record for, each with its step if it has
// any.
pub fn looks_of(lab: Lab, name: Str) -> List<Text> {
  json.parse(lab.rae.get("/people/{name}/looks").body).at("items").items().map(item => {
    path = version_path(item)
    if item.at("step").opt_int() is some(step) { "{path} step {step}" } else { path }
  })
}

// Returns the permit's status and then its steps', which have to be the same in both lists.
pub fn permit_statuses(lab: Lab, paths: Paths) -> Text {
  (by_plan, by_run) = (lab.bo.get("{paths.plan}/permits"), lab.bo.get("/runs/1/permits"))
  for field in ["items.0.status", "items.0.steps"] {
    expect by_plan.json_at(field) == by_run.json_at(field)
  }

  ["", "steps.0.", "steps.1."].map(part => by_plan.text_at("items.0.{part}status")).join(" ")
}

// Returns a permit's count and label, as in "5 false", or "-" if it has neither field.
fn count_and_label(item: json.Node) -> Text {
  if item.get("count") is none and item.get("changed_after_looking") is none { return "-" }
  "{item.at("count").int()} {item.at("changed_after_looking").bool()}"
}

pub fn listed_counts(reply: Reply) -> List<Text> {
  json.parse(reply.body).at("items").items().map(item => count_and_label(item))
}

// The same for the plan's list, run 1's and run 2's, with " | " between them.
pub fn three_lists(reader: TestClient, paths: Paths) -> Text {
  lists: List<Text> = [paths.plan, "/runs/1", "/runs/2"]
  lists.map(path => listed_counts(reader.get("{path}/permits")).join(", ")).join(" | ")
}

// Finds a version's permit in the list of a plan or a run.
pub fn count_in_list(reader: TestClient, owner: Str, paths: Paths) -> Text {
  listed = json.parse(reader.get("{owner}/permits").body)
  for item in listed.at("items").items() {
    if version_path(item) == paths.version { return count_and_label(item) }
  }

  "no permit"
}
