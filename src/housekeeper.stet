// Tidies volumes in the background, and frees deleted ones. A volume is looked at when a hold or a
// grace period on it ends, and at startup, which ends every hold.
import error
import tasks
import time
import server/saved_state { Tx }
import server/store
import ./volume { VolumeId }
import ./holds { hold_ended, Holds, Thinning }
import ./state { commit, database, State }

const retry_delay = 5s

// This has to run at startup, before anything can thin a volume.
pub fn renew_graces() {
  saved = database.state()
  for id in saved.volume_ids() { Holds.begin_grace(id, saved.restored_points(id)) }
}

pub fn run() { _ = tasks.all(tidy_volumes, compact_after_deletions) }

fn tidy_volumes() {
  var pending = Set.of(database.state().volume_ids() + database.state().deleted_ids())
  while not tasks.is_canceled() {
    if pending.is_empty() {
      _ = hold_ended.wait_until(Holds.next_lapse() - Clock.monotonic(), () => Holds.has_ended())
    }

    pending.extend(Holds.lapse_graces())
    ended = Holds.ended()
    if not ended.is_empty() and attempt(() => commit_chore((state, _) => state.release(ended))) {
      Holds.forget(ended)
      for (id, _) in ended { pending.add(id) }
    }

    // Volumes take turns, so a large one doesn't hold up the rest.
    for id in pending.keys() {
      if attempt(() => tidy(id)) and not database.state().has_sweeps(id) { pending.swap_remove(id) }
    }
  }
}

fn tidy(id: VolumeId) {
  thinning = Thinning(id)
  commit_chore((state, tx) => {
    day = state.tidy(id, thinning.noted) else return
    tx.log_after_commit("swept {time.Date.from_day_number(day)} of {id.owner}'s {id.name}")
  })
}

// The store only merges its files when enough of their rows have gone, so a deleted volume's bytes
// could stay on the disk for good. This can take long, so tidying doesn't wait for it.
fn compact_after_deletions() {
  while store.on_sync.wait_until(forever, needs_compaction) and not tasks.is_canceled() {
    freed = database.state().freed
    _ = attempt(() => {
      database.erase_removed_data()
      commit_chore((state, _) => state.record_compaction(freed))
    })
  }
}

fn needs_compaction() -> Bool { database.state().compacted < database.state().freed }

fn commit_chore(step: fn(edit State, edit Tx)) {
  commit((state, tx) => {
    tx.allow_when_full()  // Tidying is how room is made.
    step(edit state, edit tx)
  })
}

// Returns whether the change was saved. If it wasn't, this pauses first, since it will be retried.
fn attempt(change: fn() fails error.Error) -> Bool {
  tasks.isolated(change) catch e {
    if not tasks.is_canceled() { Log.line("can't tidy the volumes: {e}") }
    _ = tasks.sleep(retry_delay)
    return false
  }

  true
}
