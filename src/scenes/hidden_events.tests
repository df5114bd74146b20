// That replies tell nothing of hidden events but the counts that their reader has seen. Most of
// these compare two servers whose events differ.
import server/scenarios { Reply, anonymous, start }
import server/two_worlds
import /src/main { quick_settings, with_quick_server, with_stopped_server }
import /src/selection { Value }
import ./helpers/bodies { at_least, between, bins, objection, remark, run_1, twin_runs, upload }
import ./helpers/lab {
  Lab, Paths, act, add_author, admitted, open_lab, open_stepped_lab, revise, unblind,
  with_renewed_password, write_plan,
}
import ./helpers/replies { is_labeled, outcome }

with scenarios

test "a draft's label says nothing about the energy of an event that was counted" {
  highest: Value = each(2537.1234, 1500)
  with_quick_server(() => {
    lab = open_lab(twin_runs(highest))
    first = write_plan(lab.ann, at_least("1000"))
    released = lab.approve_and_unblind(lab.ann, first)
    expect released.int_at("total") == 1 and not is_labeled(released)

    second = revise(lab.ann, first, at_least("2000"))
    for reader in [lab.ann, lab.bo] {
      expect is_labeled(reader.get(second.version)) and is_labeled(reader.get(first.plan))
      expect not is_labeled(reader.get(first.version))
    }

    expect lab.ann.get("{first.version}/result").body == released.body
  })
}

test "a look gets the same status, headers and body, whatever else the run holds" {
  run = each(upload("detector", [50, 900, 2537.1234]), upload("detector", [1500]))
  with_quick_server(() => {
    lab = open_lab([run, upload("detector", [50, 900, 2537.1234])])
    paths = write_plan(lab.ann, at_least("1000"))
    id = lab.approve_and_unblind(lab.ann, paths).text_at("plan")
    for _ in 0..2 {
      looked = act(lab.bo, paths, "look")
      expect looked.header_text.lines().filter(line => not line.starts_with("date:")).sorted() == [
        "HTTP/1.1 200 OK",
        "cache-control: no-store",
        "connection: close",
        "content-length: 124",
        "content-type: application/json",
        "x-content-type-options: nosniff",
      ]

      expect looked.body.replace(id, "ID")
        == `{"plan":"ID","version":1,`
          + `"changed_after_looking":false,"total":1,"runs":[{"run":1,"count":1}]}`
    }
  })
}

// Takes Ann's plan through both steps. Returns everyone's replies until step 2 is opened, and Bo's
// after that too.
fn replies_before_the_signal(lab: Lab, paths: Paths) -> List<Reply> {
  var replies = List<Reply>()
  for i, (actor, action) in [
    (lab.ann, "unblind"),
    (lab.ann, "unblind"),
    (lab.bo, "look"),
    (lab.rae, "look"),
    (lab.rae, "steps/2/clear"),
    (lab.ann, "unblind"),
  ] {
    (reply, is_last) = (act(actor, paths, action), i == 5)
    if is_last { expect reply.status() == 201 } else { replies.push(reply) }
    for reader in [lab.bo, lab.ann, lab.rae].first_items(if is_last { 1 } else { 3 }) {
      for path in [
        paths.plan,
        paths.version,
        "{paths.version}/result",
        "{paths.plan}/permits",
        "/runs/1/permits",
        "/people/{reader.name}/looks",
      ] {
        replies.push(reader.get(path))
      }
    }
  }

  replies + [lab.bo.get(write_plan(lab.bo, at_least("1000")).version)]
}

fn without_ids_and_times(reply: Reply) -> Text {
  parts = reply.body.split('"').filter(part => part.size < 20 or not part[0].is_digit())
  "{reply.status()} {parts.join(" ")}"
}

test "a step's events make no difference to anyone who isn't on record for it" {
  var worlds = List<List<Text>>()
  with_stopped_server(() => {
    for i, first_run in [run_1(), upload("detector", [900])] {
      start(quick_settings.map(setting => copy setting) + ["DATA=world-{i}"])
      (lab, paths) = open_stepped_lab(first_run)
      worlds.push(replies_before_the_signal(lab, paths).map(without_ids_and_times))
      expect act(lab.bo, paths, "look").int_at("total") == [9, 6][i]
    }
  })

  expect worlds[0] == worlds[1]
}

// This runs in two worlds, whose run 4 has nothing in common but the count that Ann's first version
// gets. Everyone then tries every route, and nobody may be sent anything different.
test "no answer depends on hidden events, apart from an approved version's counts" {
  set_time_limit(5m)
  two_worlds.run(
    with_quick_server,
    worlds => {
      var lab = open_lab()
      lab.ann = with_renewed_password(lab.ann)

      // The test needs someone who can tell the worlds apart, so Zoe's plan counts the whole run.
      zoe = admitted(lab.admin, "zoe")
      other_events =
        upload("detector", [10, 24, 30, 30], `"zenith_deg":60,"charge_pe":0.5,"track_score":0.1`)
      _ = worlds.secretly_either(
        owner: zoe,
        outsiders: [lab.ann, lab.rae, lab.admin, anonymous()],
        () => lab.admin.put("/runs/4", upload("detector", [20])),
        () => lab.admin.put("/runs/4", other_events),
      )
      by_zoe = write_plan(zoe, between(0, 99), [4])
      _ = lab.approve_and_unblind(zoe, by_zoe)

      first = write_plan(lab.ann, between(15, 25), [4])
      _ = lab.approve_and_unblind(lab.ann, first)
      second = revise(lab.ann, first, between(25, 35), [4])
      lab.pass_review(lab.ann, second)
      expect act(lab.rae, second, "comments", objection).status() == 201
      add_author(lab.ann, lab.rae, write_plan(lab.ann, between(0, 15), [4]))

      // A first look, a repeated one, and two that are refused.
      for _ in 0..2 { expect act(lab.rae, first, "look").status() == 200 }

      expect outcome(act(lab.rae, second, "look")) == "409 still_blind"
      expect outcome(act(lab.admin, by_zoe, "look")) == "403 not_admitted"

      // Each of these drafts selects the counted event in just one of the worlds.
      for cut in [
        at_least("22"),
        at_least("90", of: "zenith_deg"),
        at_least("0.8", of: "charge_pe"),
        at_least("0.3", of: "track_score"),
      ] {
        _ = write_plan(lab.ann, cut, [4])
      }
    },
    // A made-up look could get Zoe's result, so the scene has its own. No plan here has steps to
    // clear, which is left to the next test.
    except: [
      "POST /plans/:id/versions/:number/look",
      "POST /plans/:id/versions/:number/steps/:step/clear",
    ],
  )
}

// The worlds differ only in step 2. Rae has cleared that, and hasn't looked since Ann opened it.
test "no route tells a step's counts to a reviewer who has seen only the steps before it" {
  set_time_limit(5m)
  two_worlds.run(
    with_quick_server,
    worlds => {
      var lab = open_lab([])
      lab.rae = with_renewed_password(lab.rae)
      _ = worlds.secretly_either(
        owner: lab.ann,
        outsiders: [lab.rae],
        () => lab.admin.put("/runs/1", upload("detector", [50])),
        () => lab.admin.put("/runs/1", upload("detector", [50, 150])),
      )
      paths = write_plan(lab.ann, "", [1], bins(3))
      _ = lab.approve_and_unblind(lab.ann, paths)
      lab.look_and_clear(paths, 2)
      _ = unblind(lab.ann, paths)
      expect outcome(act(lab.rae, paths, "steps/3/clear")) == "403 not_looked"
      expect outcome(act(lab.rae, paths, "comments", remark)) == "409 wrong_stage"
    },
    // A look would put her on record. The scene has its own clearances, since making them up takes
    // more requests than the test runner allows.
    except: [
      "POST /plans/:id/versions/:number/look",
      "POST /plans/:id/versions/:number/steps/:step/clear",
    ],
  )
}
