// Starts the built server on data that was saved by the last build whose results kept copies of
// their events. replies.txt has what that build then answered, as a person, a path and a body on
// each line. Each opened permit there has since been given the count and label from that build's
// result.
//
// Runs 1 and 2 have events of 50, 900 and 2537.1234 GeV, and runs 100 to 200 have 10,000 events.
// - Ann had "at least 1000", "at least 500" and "at least 100" approved on run 1, and unblinded the
//   first two, for unlabeled totals of 1 and 2. Rae looked at the first.
// - Ann then wrote and unblinded a labeled plan on runs 1, 2 and 100.
// - Bob had a plan with no cuts approved on runs 100 to 200, and was refused its counts.
import exec
import ./harness { Version, check, check_as_before, sign_in, start, unblind, unpack }

const old_data = embed "old_builds/1_copied_events/saved/"
const old_replies: Str = embed "old_builds/1_copied_events/replies.txt"
const waiting_for_ann = Version { plan: "0664852411b4802351fb41268288660d", version: 1 }
const waiting_for_bob = Version { plan: "0664852422a47007f35e52dc608d16d5", version: 1 }

fn main() {
  unpack(old_data)
  var server = start()
  (ann, bob, rae) = (sign_in("/login", "ann"), sign_in("/login", "bob"), sign_in("/login", "rae"))
  check_as_before(old_replies, ann, rae)

  by_bob = unblind(bob, waiting_for_bob)
  check(by_bob.total == 1_010_000 and not by_bob.changed_after_looking, "Bob's result is wrong")

  // Ann's "at least 100" was waiting, so it's compared with what she saw before the upgrade.
  by_ann = unblind(ann, waiting_for_ann)
  check(by_ann.total == 2 and by_ann.changed_after_looking, "Ann's waiting version is wrong")

  // The data now has results from both builds.
  _ = exec.stop(server, :kill, 0s)
  server = start()
  check_as_before(old_replies, ann, rae, "/result")
  _ = exec.stop(server, :term, 10s)
}
