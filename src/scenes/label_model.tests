// Counts and labels of plans without regions, against the plain model in src/model.tests.
import server/scenarios { kill, start }
import /src/main { with_quick_server }
import /src/model { Analyst, Memory, Window }
import /src/selection { Value }
import ./helpers/bodies { between, upload }
import ./helpers/lab { Paths, act, add_author, open_lab, revise, unblind, write_plan }
import ./helpers/replies { count_in_list, is_labeled, shows_label }

with scenarios

// One round of work on a plan. It's a new plan, unless the analyst has one and `revises` it.
data Round {
  by: Analyst,
  window: Window,
  revises: Bool,
  adds_other: Bool,
  unblinds: Bool,
  other_looks: Bool,
  then_crashes: Bool,
}

type Rounds = List<Round> where it.size <= 8

// The hidden events are drawn too, so a label that depended on them would differ from the model's.
test "counts and labels agree with a plain model" (hidden: model.Runs, rounds: Rounds) {
  with_quick_server(() => {
    lab = open_lab(hidden.map(run => upload("detector", run.map(gev => Value(gev)))))
    clients = [lab.ann, lab.bo]
    var memory = Memory(), current = Map<Analyst, (Paths, model.Plan)>()
    var labels = List<(Analyst, Text, Bool)>()  // who can get each version or result, and its label
    for round in rounds {
      Round { by, window, .. } = round
      other = by.other()
      (author, colleague) = (clients[Int(by)], clients[Int(other)])
      (cuts, runs) = (between(window.low(), window.high()), window.runs())
      earlier = if round.revises { current.get(by) } else { none }
      paths = match earlier {
        some((old_paths, _)) => revise(author, old_paths, cuts, runs)
        none => write_plan(author, cuts, runs)
      }

      var expected = earlier.map(((_, was)) => model.Plan { ..was, window })
        else model.Plan { authors: [by], window }
      if round.adds_other and not expected.authors.has(other) {
        add_author(author, colleague, paths)
        expected.authors.push(other)
      }

      memory.compare(edit expected)
      labels.push((other, paths.version, expected.is_labeled))
      if round.unblinds {
        released = lab.approve_and_unblind(author, paths)
        expect released.int_at("total") == window.count(hidden)
        expect is_labeled(released) == expected.is_labeled
        labels.push((by, "{paths.version}/result", expected.is_labeled))
        for each_author in expected.authors { memory.show(each_author, window) }
        if round.other_looks {
          looked = act(colleague, paths, "look")
          expect looked.status() == 200 and looked.body == released.body
          memory.show(other, window)
        }

        is_on_record = round.other_looks or expected.authors.has(other)
        listed = if is_on_record { "{window.count(hidden)} {expected.is_labeled}" } else { "-" }
        expect count_in_list(colleague, paths.plan, paths) == listed
      }

      if round.then_crashes {
        kill()
        start([])
      }

      expect is_labeled(lab.rae.get(paths.plan)) == expected.is_labeled
      current[by] = (paths, expected)
    }

    for (reader, path, label) in labels {
      expect is_labeled(clients[Int(reader)].get(path)) == label
    }

    listed = lab.rae.get("/plans")
    for i in 0..listed.int_at("items.size") {
      expect listed.json_at("items.{i}")
        == lab.rae.get("/plans/{listed.text_at("items.{i}.id")}").body
    }
  })
}

// A plan that waits, approved, until those before it in the list have been unblinded.
data Variant {
  by: Analyst,
  window: Window,
  adds_other: Bool,
  other_is_away: Bool,  // dismissed just before it opens, and readmitted just after
  other_looks: Bool,
}

type Variants = List<Variant> where it.size <= 5

test "the labels of plans that were frozen together agree with a plain model" (variants: Variants) {
  with_quick_server(() => {
    lab = open_lab()
    clients = [lab.ann, lab.bo]
    approved = variants.map(variant => {
      Variant { by, window, .. } = variant
      author = clients[Int(by)]
      paths = write_plan(author, between(window.low(), window.high()), window.runs())
      if variant.adds_other { add_author(author, clients[Int(by.other())], paths) }
      lab.approve(author, paths)
      paths
    })

    var memory = Memory(), labels = List<Bool>()
    for i, variant in variants {
      Variant { by, window, .. } = variant
      var expected = model.Plan { authors: [by], window }
      if variant.adds_other { expected.authors.push(by.other()) }
      memory.compare(edit expected)
      labels.push(expected.is_labeled)
      away: List<Analyst> = if variant.other_is_away { [by.other()] } else { [] }
      for analyst in away { lab.dismiss(analyst.name) }
      expect is_labeled(unblind(clients[Int(by)], approved[i])) == expected.is_labeled
      for analyst in away { lab.readmit(analyst.name) }
      for author in expected.authors {
        if not away.has(author) { memory.show(author, window) }
      }

      if variant.other_looks {
        expect act(clients[Int(by.other())], approved[i], "look").status() == 200
        memory.show(by.other(), window)
      }
    }

    expect approved.map(paths => shows_label(lab, paths)) == labels
  })
}
