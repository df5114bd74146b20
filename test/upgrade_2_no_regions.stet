// Starts the built server on data that was saved by the last build that had no regions. replies.txt
// has what that build then answered. Each opened permit there has since been given the count and
// label from that build's result.
//
// Ann had "at least 1000" and "below 1000" approved on runs 1 and 2, and unblinded the first. Rae
// looked at it.
import exec
import json
import ./harness { Version, act, check, check_as_before, get, sign_in, start, unpack }

const old_data = embed "old_builds/2_no_regions/saved/"
const old_replies: Str = embed "old_builds/2_no_regions/replies.txt"
const waiting = Version { plan: "066485e10895402bc26149fa2a4b26d0", version: 1 }

fn main() {
  unpack(old_data)
  var server = start()
  (ann, rae) = (sign_in("/login", "ann"), sign_in("/login", "rae"))
  check_as_before(old_replies, ann, rae)

  released = act(ann, waiting, "unblind")
  expected = `{"plan":"ID","version":1,"changed_after_looking":false,"total":6,`
    + `"runs":[{"run":1,"count":2},{"run":2,"count":4}]}`
  check(released.replace(waiting.plan, "ID") == expected, "the waiting version's result is wrong")
  version = json.parse(get(ann, waiting.path()))
  check(version.at("stage").text() == "unblinded", "one unblinding wasn't enough")

  _ = exec.stop(server, :kill, 0s)
  server = start()
  check_as_before(old_replies, ann, rae, "/result")
  _ = exec.stop(server, :term, 10s)
}
