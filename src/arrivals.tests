with Arrivals = Waiting()

type Delay = Int where 0 <= it <= 5

// A comment that arrives after `starts` seconds, and takes `lasts` more to be saved or refused.
data Sent { is_on_plan: Bool, starts: Delay, lasts: Delay, is_refused: Bool }
type Comments = List<Sent> where it.size <= 5

fn send(comment: Sent) {
  _ = tasks.sleep(1s * comment.starts)
  sent = Clock.now()
  receive_comment((if comment.is_on_plan { "p" } else { "q" }, 1), arrived => {
    expect arrived == sent
    _ = tasks.sleep(1s * comment.lasts)
    if comment.is_refused { fail error.forbidden() }
  }) catch error.Error { status: 403, .. } {}
}

test "an approval waits for just the comments that reached its version first" (comments: Comments) {
  began = Clock.now()
  _ = tasks.all(
    () => tasks.map(comments, comment => send(comment)),
    () => {
      _ = tasks.sleep(2500ms)
      expect wait_for_comments(("p", 1)) == began + 2500ms
      earlier = comments.filter(comment => comment.is_on_plan and comment.starts <= 2)
      last_end = earlier.map(comment => comment.starts + comment.lasts).max() else 0
      expect Clock.now() == began + max(2500ms, 1s * last_end)
    },
  )
}

test "an approval that can't wait for a comment is refused" {
  receive_comment(("p", 1), _ => {
    expect tasks.limit_waits(1s, () => wait_for_comments(("p", 1))) fails error.Error {
      status: 503,
      ..,
    }
  })
}
