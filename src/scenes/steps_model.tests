// Steps, with their counts and labels, against the plain model in src/model.tests.
import json
import server/scenarios { TestClient }
import /src/main { with_quick_server }
import /src/model { Window }
import /src/result_view { ResultView }
import /src/selection { Value }
import ./helpers/bodies { between, named, upload }
import ./helpers/lab { Lab, Paths, act, open_lab, revise, unblind }
import ./helpers/replies { count_in_list, outcome, shows_label }

with scenarios

// `advance` is Rae's look, her clearance and an unblinding, so that later steps are often reached.
type Move = advance | unblind | clear | look(model.Person) | revise

data Turn { plan: Int, move: Move } where 0 <= plan < 3

type Turns = List<Turn> where it.size <= 20

fn play(lab: Lab, paths: Paths, edit expected: model.Progress, all: [model.Progress], move: Move) {
  clients = [lab.ann, lab.bo, lab.rae]
  author = clients[Int(expected.design.by)]
  match move {
    :advance => for part in [Move.look(:rae), :clear, :unblind] {
      play(lab, paths, edit expected, all, part)
    }
    :unblind => expect outcome(act(author, paths, "unblind")) == expected.unblind(all)
    :clear => {
      cleared = act(lab.rae, paths, "steps/{expected.labels.size + 1}/clear")
      expect outcome(cleared) == expected.clear_next()
    }
    :look(person) => {
      expect outcome(act(clients[Int(person)], paths, "look")) == expected.look(person)
    }
    :revise => {
      _ = revise(author, paths, "")
      expected.is_replaced = true
    }
  }
}

fn expect_listed(reader: TestClient, paths: Paths, window: Window, reading: model.Reading) {
  owners = [copy paths.plan] + window.runs().map(run => "/runs/{run}")
  counts = [reading.regions.sum(each => each.1)] + reading.runs
  label = reading.regions.any(each => each.2)
  expect owners.map(owner => count_in_list(reader, owner, paths))
    == counts.map(count => if reading.regions.is_empty() { "-" } else { "{count} {label}" })
}

fn expect_readings(lab: Lab, paths: Paths, expected: model.Progress, hidden: model.Runs) {
  expect shows_label(lab, paths) == expected.is_labeled
  for i, reader in [lab.ann, lab.bo, lab.rae] {
    (reply, reading) =
      (reader.get("{paths.version}/result"), expected.read(model.Person.all[i], hidden))
    expect_listed(reader, paths, expected.design.window, reading)
    if reading.regions.is_empty() {
      expect outcome(reply)
        == if expected.labels.is_empty() { "409 still_blind" } else { "403 not_looked" }
      continue
    }

    shown = json.decode<ResultView>(reply.body)
    expect (shown.regions else []).map(each => (each.name, each.count, each.changed_after_looking))
      == reading.regions
    expect shown.runs.map(each => each.count) == reading.runs
    expect shown.total == reading.regions.sum(each => each.1)
    expect shown.changed_after_looking == reading.regions.any(each => each.2)
  }
}

test "steps, counts and labels agree with a plain model" (
  hidden: model.Runs,
  designs: [model.Design; 3],
  turns: Turns,
) {
  with_quick_server(() => {
    lab = open_lab(hidden.map(run => upload("detector", run.map(gev => Value(gev)))))
    written = designs.map(design => {
      (author, window) = ([lab.ann, lab.bo][Int(design.by)], design.window)
      regions = design.regions()
        .map(((bin, step)) => named("{bin}", step, between(20 * bin, 20 * bin + 20)))
      lab.approved_plan(author, between(window.low(), window.high()), window.runs(), regions)
    })

    // Whatever is left is opened at the end, with the plans taking turns.
    var all = designs.map(design => model.Progress { design })
    for turn in turns + List.filled_by(9, i => Turn { plan: i % 3, move: :advance }) {
      var expected = all[turn.plan]
      play(lab, written[turn.plan], edit expected, all, turn.move)
      expect_readings(lab, written[turn.plan], expected, hidden)
      all[turn.plan] = expected
    }
  })
}
