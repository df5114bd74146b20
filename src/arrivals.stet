// The comments that have arrived, and are still waiting to be saved. The store saves writes that
// overlap in any order, so without this an approval could overtake an objection that was in time.
import error
import tasks
import ./keys { VersionKey }

pub locked port Arrivals = Waiting { add, remove, has_any }

pub type Waiting { last_id: Int = 0, comments: Map<Int, (VersionKey, Moment)> = Map() }

pub fn Waiting.new() -> Waiting { Waiting {} }

unique type Arrival { id: Int, at: Moment } cleanup Arrivals.remove(id)

const comment_ended = tasks.Notify.new()

// The clock is read under the lock, so no comment has its time before it can be found here.
fn Waiting.add(edit self, key: VersionKey) -> Arrival {
  at = Clock.now()
  @last_id += 1
  @comments[@last_id] = (key, at)
  Arrival { id: @last_id, at }
}

fn Waiting.remove(edit self, id: Int) {
  _ = @comments.swap_remove(id)
  comment_ended.wake_all()
}

fn Waiting.has_any(self, key: VersionKey, latest: Moment) -> Bool {
  @comments.any((_, (on, at)) => on == key and at <= latest)
}

// Calls `save` with the time that a comment on this version arrived. It's waiting until that ends.
pub fn receive_comment<R: Owned>(key: VersionKey, save: fn(Moment) -> R fails error.Error) -> R {
  arrival = Arrivals.add(key)
  save(arrival.at)
}

// Returns the time that it was called, once each comment that had arrived on this version by then
// has been saved or refused.
pub fn wait_for_comments(key: VersionKey) -> Moment {
  asked = Clock.now()
  if not comment_ended.wait_until(forever, () => not Arrivals.has_any(key, asked)) {
    fail error.unavailable()
  }

  asked
}
