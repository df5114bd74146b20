// What earns the label "changed after looking", and when a plan is compared.
import tasks
import server/scenarios
import /src/main { with_quick_server }
import /src/selection { Value }
import ./helpers/bodies { at_least, below, between, named, run_1, run_2, twin_runs, upload }
import ./helpers/lab { act, open_lab, open_stepped_lab, revise, unblind, write_plan }
import ./helpers/replies { is_labeled, region_counts, shows_label, total_and_label }

with scenarios

test "a revision that selects a seen event is labeled for good, and the blind result isn't" {
  with_quick_server(() => {
    lab = open_lab()
    first = write_plan(lab.ann, between(20, 21))
    expect not is_labeled(lab.approve_and_unblind(lab.ann, first))
    second = revise(lab.ann, first, between(20, 50), [1, 2])
    expect is_labeled(lab.bo.get(second.version)) and is_labeled(lab.bo.get(first.plan))

    third = revise(lab.ann, first, between(40, 50), [2])  // This one selects nothing that was seen.
    expect is_labeled(lab.approve_and_unblind(lab.ann, third))
    expect not is_labeled(lab.ann.get("{first.version}/result"))
    expect not is_labeled(lab.bo.get(first.version))
  })
}

test "a revision that couldn't select a seen event isn't labeled" {
  with_quick_server(() => {
    lab = open_lab()
    first = write_plan(lab.ann, between(15, 25))
    expect lab.approve_and_unblind(lab.ann, first).int_at("total") == 1  // It's the one at 20 GeV.

    // These runs have events that look just like it.
    _ = revise(lab.ann, first, between(15, 25), [2, 3])
    _ = revise(lab.ann, first, between(0, 15))
    last = revise(lab.ann, first, between(25, 50), [1, 2])
    expect not is_labeled(lab.approve_and_unblind(lab.ann, last))

    // These cuts overlap the first version's, though not on its event.
    expect is_labeled(lab.bo.get(revise(lab.ann, first, between(0, 20)).version))
  })
}

test "a new plan or a new team doesn't escape the label" {
  with_quick_server(() => {
    lab = open_lab()
    _ = lab.approve_and_unblind(lab.ann, write_plan(lab.ann, between(15, 25)))
    expect is_labeled(lab.bo.get(write_plan(lab.ann, between(15, 35)).plan))

    by_bo = write_plan(lab.bo, between(15, 35))
    expect lab.bo.put("{by_bo.plan}/invitations/ann", "").status() == 200
    expect not is_labeled(lab.bo.get(by_bo.plan))
    expect is_labeled(lab.ann.post("{by_bo.plan}/authors", ""))
  })
}

test "a count of zero is a look at the whole selection" {
  with_quick_server(() => {
    lab = open_lab(twin_runs())
    first = write_plan(lab.ann, at_least("5000"))
    expect lab.approve_and_unblind(lab.ann, first).int_at("total") == 0
    second = revise(lab.ann, first, at_least("2000"))
    expect shows_label(lab, second)
    released = lab.approve_and_unblind(lab.ann, second)
    expect released.int_at("total") == 1 and is_labeled(released)
  })
}

test "cuts that only touch share no event, but the least overlap earns the label for good" {
  with_quick_server(() => {
    lab = open_lab(twin_runs())
    first = write_plan(lab.ann, at_least("1000"))
    _ = lab.approve_and_unblind(lab.ann, first)
    expect not shows_label(lab, revise(lab.ann, first, below("1000")))
    expect shows_label(lab, revise(lab.ann, first, below("1000.0001")))
    expect shows_label(lab, revise(lab.ann, first, below("1000")))
  })
}

test "the label takes a shared run, even for a brand-new plan" {
  with_quick_server(() => {
    lab = open_lab(twin_runs())
    first = write_plan(lab.ann, at_least("1000"))
    _ = lab.approve_and_unblind(lab.ann, first)
    expect not shows_label(lab, revise(lab.ann, first, at_least("1000"), [2]))
    expect shows_label(lab, write_plan(lab.ann, at_least("9000"), [1, 2]))
  })
}

test "the same events under a second run number count as unseen" {
  with_quick_server(() => {
    lab = open_lab([run_1(), run_2()])
    first = lab.approved_plan(lab.ann, at_least("1000"))
    expect unblind(lab.ann, first).int_at("total") == 4
    expect lab.admin.put("/runs/3", run_1()).status() == 201
    second = revise(lab.ann, first, at_least("2000"), [3])
    expect total_and_label(lab.approve_and_unblind(lab.ann, second)) == (3, false)
  })
}

test "selections that are apart on one value share no event" {
  value = each("zenith_deg", "charge_pe")
  with_quick_server(() => {
    lab = open_lab(twin_runs())
    first = write_plan(lab.ann, "{at_least("1000")},{at_least("90", of: value)}")
    _ = lab.approve_and_unblind(lab.ann, first)
    second = revise(lab.ann, first, "{at_least("1000")},{below("90", of: value)}")
    expect not shows_label(lab, second)
  })
}

test "only an event that an upload would accept can be shared" {
  with_quick_server(() => {
    lab = open_lab(twin_runs())
    expect lab.approve_and_unblind(lab.ann, write_plan(lab.ann, "")).int_at("total") == 3
    for (possible, impossible) in [
      (at_least("180", of: "zenith_deg"), at_least("180.0001", of: "zenith_deg")),
      (at_least("1", of: "track_score"), at_least("1.0001", of: "track_score")),
      (below("0.0001"), below("0")),
      (`"charge_pe":{"at_least":-5,"below":0.0001}`, `"charge_pe":{"at_least":-5,"below":0}`),
    ] {
      expect shows_label(lab, write_plan(lab.ann, possible))
      expect not shows_label(lab, write_plan(lab.ann, impossible))
    }

    largest: Value = 922337203685477.5807
    expect lab.admin.put("/runs/3", upload("detector", [largest])).status() == 201
    expect shows_label(lab, write_plan(lab.ann, at_least("{largest}")))
  })
}

test "one result has to share both the run and the event" {
  with_quick_server(() => {
    lab = open_lab(twin_runs())
    _ = lab.approve_and_unblind(lab.ann, write_plan(lab.ann, at_least("1000")))
    _ = lab.approve_and_unblind(lab.ann, write_plan(lab.ann, below("100"), [2]))
    expect not shows_label(lab, write_plan(lab.ann, below("100")))
  })
}

test "only the regions that were opened have been seen, and a version selects just its regions" {
  with_quick_server(() => {
    (lab, paths) = open_stepped_lab()
    _ = unblind(lab.ann, paths)
    expect not shows_label(lab, write_plan(lab.ann, at_least("1000")))
    expect not shows_label(lab, write_plan(lab.ann, below("100")))
    expect shows_label(lab, write_plan(lab.ann, at_least("999.9999")))

    (under, over) = (named("under", 1, below("100")), named("over", 2, at_least("1000")))
    wider = named("over", 2, at_least("999.9999"))
    downgoing = below("90", of: "zenith_deg")
    expect not shows_label(lab, write_plan(lab.ann, "", [1, 2], [under, over]))
    expect shows_label(lab, write_plan(lab.ann, "", [1, 2], [under, wider]))
    expect not shows_label(lab, write_plan(lab.ann, downgoing, [1, 2], [under, wider]))
  })
}

test "looking at another team's result counts against a draft, a revision and a frozen plan" {
  with_quick_server(() => {
    lab = open_lab()
    draft = write_plan(lab.bo, between(15, 35))
    frozen = write_plan(lab.bo, between(15, 35))
    revised = revise(lab.bo, write_plan(lab.bo, between(0, 1)), between(15, 35))
    for paths in [frozen, revised] { lab.approve(lab.bo, paths) }

    by_ann = write_plan(lab.ann, between(15, 25))
    _ = lab.approve_and_unblind(lab.ann, by_ann)
    expect act(lab.bo, by_ann, "look").status() == 200

    expect is_labeled(act(lab.bo, draft, "submit"))
    expect is_labeled(act(lab.bo, revised, "unblind"))
    expect is_labeled(act(lab.bo, frozen, "unblind"))
  })
}

test "a draft that selects no real event is labeled as it's submitted, if its author has looked" {
  with_quick_server(() => {
    lab = open_lab(twin_runs())
    by_ann = write_plan(lab.ann, at_least("1000"))
    _ = lab.approve_and_unblind(lab.ann, by_ann)
    draft = write_plan(lab.bo, at_least("9000"))
    expect not shows_label(lab, draft)
    expect act(lab.bo, by_ann, "look").status() == 200
    expect not shows_label(lab, draft)
    expect is_labeled(act(lab.bo, draft, "submit"))
  })
}

test "of two frozen variants, the one that's unblinded second is labeled" {
  (first, second) = each((0, 1), (1, 0))
  totals = [1, 2]
  with_quick_server(() => {
    lab = open_lab(twin_runs())
    variants = [at_least("1000"), at_least("500")].map(cut => lab.approved_plan(lab.ann, cut))
    expect total_and_label(unblind(lab.ann, variants[first])) == (totals[first], false)
    expect total_and_label(unblind(lab.ann, variants[second])) == (totals[second], true)
    for i, paths in variants {
      for path in [paths.plan, paths.version, "{paths.version}/result"] {
        expect is_labeled(lab.ann.get(path)) == (i == second)
      }
    }
  })
}

test "frozen plans that could share no event are all unblinded without the label" {
  with_quick_server(() => {
    lab = open_lab(twin_runs())
    on_run_1 = [at_least("1000"), below("1000")].map(cut => lab.approved_plan(lab.ann, cut))
    on_run_2 = lab.approved_plan(lab.ann, at_least("1000"), [2])
    expect total_and_label(unblind(lab.ann, on_run_1[0])) == (1, false)
    expect total_and_label(unblind(lab.ann, on_run_1[1])) == (2, false)
    expect total_and_label(unblind(lab.ann, on_run_2)) == (1, false)
  })
}

test "another team's result labels a frozen plan just if its author looked before unblinding" {
  looks_first = each(false, true)
  with_quick_server(() => {
    lab = open_lab(twin_runs())
    by_ann = write_plan(lab.ann, at_least("1000"))
    by_bo = lab.approved_plan(lab.bo, at_least("500"))
    _ = lab.approve_and_unblind(lab.ann, by_ann)
    if looks_first { expect act(lab.bo, by_ann, "look").status() == 200 }

    expect total_and_label(unblind(lab.bo, by_bo)) == (2, looks_first)

    expect act(lab.bo, by_ann, "look").status() == 200
    expect is_labeled(lab.bo.get("{by_bo.version}/result")) == looks_first
  })
}

test "a region is labeled just if its version is when it opens" {
  (seen, looks_first, expected) = each(
    (0, false, "low 3, mid 2, signal 4 labeled"),
    (1, false, "low 3, mid 2, signal 4"),
    (0, true, "low 3 labeled, mid 2 labeled, signal 4 labeled"),
  )
  with_quick_server(() => {
    (lab, paths) = open_stepped_lab()
    by_bo = [at_least("10000"), below("500")].map(cut => lab.approved_plan(lab.bo, cut))
    for each_plan in by_bo { _ = unblind(lab.bo, each_plan) }
    if looks_first { expect act(lab.ann, by_bo[seen], "look").status() == 200 }
    expect total_and_label(unblind(lab.ann, paths)) == (5, looks_first)
    lab.look_and_clear(paths, 2)
    expect act(lab.ann, by_bo[seen], "look").status() == 200

    released = act(lab.ann, paths, "unblind")
    expect region_counts(released) == expected and released.int_at("total") == 9
    for reply in [released, lab.ann.get(paths.version), lab.ann.get(paths.plan)] {
      expect is_labeled(reply) == expected.contains("labeled")
    }

    for_rae = lab.rae.get("{paths.version}/result")
    expect for_rae.int_at("total") == 5 and is_labeled(for_rae) == looks_first
  })
}

test "of two variants that are unblinded at the same time, just one is unlabeled" {
  with_quick_server(() => {
    lab = open_lab(twin_runs())
    variants = [at_least("1000"), at_least("500")].map(cut => lab.approved_plan(lab.ann, cut))
    released = simulate(
      only: [],
      () => tasks.map_index(2, i => total_and_label(unblind(lab.ann, variants[i]))),
    )
    expect released == [(1, false), (2, true)] or released == [(1, true), (2, false)]
  })
}
