// Tidies volumes in the background. A volume is looked at when a hold or a grace period on it ends,
// and at startup, which ends every hold.
import tasks
import time
import server/saved_state { Tx }
import ./volume { VolumeId }
import ./history { Day }
import ./holds { hold_ended, Holds }
import ./state { commit, database, State }

const retry_delay = 5s

// This has to run at startup, before anything can thin a volume.
pub fn renew_graces() {
  saved = database.state()
  for id in saved.volume_ids() { Holds.begin_grace(id, saved.restored_points(id)) }
}

pub fn run() {
  var pending = Set.of(database.state().volume_ids())
  while not tasks.is_canceled() {
    if pending.is_empty() {
      _ = hold_ended.wait_until(Holds.next_lapse() - Clock.monotonic(), () => Holds.has_ended())
    }

    pending.extend(Holds.lapse_graces())
    ended = Holds.ended()
    if not ended.is_empty() and attempt((state, _) => state.release(ended)) {
      Holds.forget(ended)
      for (id, _) in ended { pending.add(id) }
    }

    // Volumes take turns, so a large one doesn't hold up the rest.
    for id in pending.keys() {
      noted = Holds.noted_points(id)
      if attempt((state, tx) => tidy(edit state, edit tx, id, noted))
          and not database.state().has_sweeps(id) {
        pending.swap_remove(id)
      }
    }
  }
}

fn tidy(edit state: State, edit tx: Tx, id: VolumeId, noted: [Day]) {
  day = state.tidy(id, noted) else return
  tx.log_after_commit("swept {time.Date.from_day_number(day)} of {id.owner}'s {id.name}")
}

// Returns whether the change was saved. If it wasn't, this pauses first, since it will be retried.
fn attempt(step: fn(edit State, edit Tx)) -> Bool {
  tasks.isolated(() => commit((state, tx) => {
    tx.allow_when_full()  // Tidying is how room is made.
    step(edit state, edit tx)
  })) catch e {
    if not tasks.is_canceled() { Log.line("can't tidy the volumes: {e}") }
    _ = tasks.sleep(retry_delay)
    return false
  }

  true
}
