// The counts and labels in the lists of permits.
import tasks
import server/scenarios { kill, start }
import /src/main { with_quick_server }
import ./helpers/bodies { at_least, below, run_1, run_2, upgoing }
import ./helpers/lab { act, add_author, open_lab, open_stepped_lab, revise, unblind, write_plan }
import ./helpers/replies { listed_counts, permit_statuses, shows_label, three_lists }

with scenarios

test "an opened permit has the total in its plan's list, and the run's count in a run's" {
  (lowest, expected) =
    each(("1000", "5 false | 4 false | 1 false"), ("10000", "1 false | 1 false | 0 false"))
  with_quick_server(() => {
    lab = open_lab([run_1(), run_2()])
    paths = lab.approved_plan(lab.ann, at_least(lowest), [1, 2])
    expect lab.ann.get("{paths.plan}/permits").text_at("items.0.status") == "unused"
    expect three_lists(lab.ann, paths) == "- | - | -"
    _ = unblind(lab.ann, paths)
    expect three_lists(lab.ann, paths) == expected
    kill()
    start([])
    expect three_lists(lab.ann, paths) == expected
  })
}

test "each permit has its own result's count and label, and a lapsed one has neither" {
  with_quick_server(() => {
    lab = open_lab([run_1(), run_2()])
    first = lab.approved_plan(lab.ann, at_least("1000"), [1, 2])
    _ = unblind(lab.ann, first)
    lab.approve(lab.ann, revise(lab.ann, first, at_least("2000"), [1, 2]))
    _ = lab.approve_and_unblind(lab.ann, revise(lab.ann, first, at_least("3000"), [1, 2]))
    expect lab.ann.get("{first.plan}/permits").text_at("items.1.status") == "lapsed"
    expect three_lists(lab.ann, first)
      == "5 false, -, 3 true | 4 false, -, 2 true | 1 false, -, 1 true"
  })
}

test "a run's list has counts on each of its pages" {
  with_quick_server(() => {
    lab = open_lab([run_1(), run_2()])
    paths = lab.approved_plan(lab.ann, at_least("1000"), [1, 2])
    _ = unblind(lab.ann, paths)
    _ = lab.approve_and_unblind(lab.ann, write_plan(lab.ann, below("500"), [2]))
    first = lab.ann.get("/runs/2/permits?limit=1")
    last = lab.ann.get("/runs/2/permits?limit=1&from={first.text_at("next")}")
    expect listed_counts(first) == ["1 false"] and listed_counts(last) == ["3 false"]
    expect last.json_at("next") == "null"
    expect listed_counts(lab.ann.get("/runs/1/permits")) == ["4 false"]
  })
}

test "a permit's count grows as its steps open, and its steps gain nothing" {
  with_quick_server(() => {
    (lab, paths) = open_stepped_lab()
    _ = unblind(lab.ann, paths)
    expect three_lists(lab.ann, paths) == "5 false | 1 false | 4 false"
    lab.look_and_clear(paths, 2)
    expect three_lists(lab.ann, paths) == "5 false | 1 false | 4 false"
    _ = unblind(lab.ann, paths)
    expect three_lists(lab.ann, paths) == "9 false | 4 false | 5 false"
    steps = lab.ann.get("{paths.plan}/permits").json_at("items.0.steps")
    expect not (steps.contains("count") or steps.contains("changed_after_looking"))
  })
}

test "a permit keeps its count if a revision ends its other steps" {
  with_quick_server(() => {
    (lab, paths) = open_stepped_lab()
    _ = unblind(lab.ann, paths)
    expect shows_label(lab, revise(lab.ann, paths, upgoing, [1, 2]))
    expect permit_statuses(lab, paths) == "opened opened lapsed"
    expect three_lists(lab.ann, paths) == "5 false | 1 false | 4 false"
  })
}

test "a permit's count and label cover just the steps that its reader is on record for" {
  with_quick_server(() => {
    (lab, paths) = open_stepped_lab()
    _ = unblind(lab.ann, paths)
    lab.look_and_clear(paths, 2)
    _ = lab.approve_and_unblind(lab.ann, write_plan(lab.ann, at_least("10000")))
    _ = unblind(lab.ann, paths)
    expect three_lists(lab.ann, paths) == "9 true | 4 true, 1 false | 5 true"
    expect three_lists(lab.rae, paths) == "5 false | 1 false, - | 4 false"
    expect act(lab.rae, paths, "look").status() == 200
    expect three_lists(lab.rae, paths) == "9 true | 4 true, - | 5 true"
  })
}

test "a list gives no count to a reader who isn't on record, and saves nothing" {
  with_quick_server(() => {
    lab = open_lab([run_1(), run_2()])
    paths = lab.approved_plan(lab.ann, at_least("1000"), [1, 2])
    _ = unblind(lab.ann, paths)
    add_author(lab.ann, lab.bo, revise(lab.ann, paths, below("1000")))
    rows = scenarios.stored_rows()
    for reader in [lab.bo, lab.rae, lab.sam, lab.admin] {
      expect three_lists(reader, paths) == "- | - | -"
    }

    for path in ["{paths.plan}/permits", "/runs/2/permits"] {
      without_count = lab.sam.get(path).body
      added = `,"count":N,"changed_after_looking":false}]`.replace(
        "N",
        if path.starts_with("/runs") { "1" } else { "5" },
      )
      expect lab.ann.get(path).body == without_count.replace("}]", added)
    }

    expect scenarios.stored_rows() == rows
    expect act(lab.sam, paths, "look").status() == 200
    expect three_lists(lab.sam, paths) == "5 false | 4 false | 1 false"
  })
}

test "a list that races an opening has the counts of just the steps that it shows as opened" {
  with_quick_server(() => {
    (lab, paths) = open_stepped_lab()
    _ = unblind(lab.ann, paths)
    lab.look_and_clear(paths, 2)
    replies = simulate(only: [], () => tasks.map_index(3, i => match i {
      0 => act(lab.ann, paths, "unblind")
      1 => lab.ann.get("/runs/1/permits")
      else => lab.rae.get("/runs/1/permits")
    }))

    is_opened = replies[1].text_at("items.0.steps.1.status") == "opened"
    expect listed_counts(replies[1]) == [if is_opened { "4 false" } else { "1 false" }]
    expect replies[0].status() == 201 and listed_counts(replies[2]) == ["1 false"]
  })
}
