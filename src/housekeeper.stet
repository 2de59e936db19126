// Tidies the volumes in the background, which is three jobs: thinning them, freeing their
// leftovers, and giving room back. Each has a task, so that no amount of freeing keeps a point
// listed. A volume is looked at when a hold, a grace period or a reminder of it ends, and at
// startup.
import error
import tasks
import time
import server/saved_state { Tx }
import server/store
import ./damage
import ./holds { HoldKey, Holds }
import ./notes { Notes }
import ./reminders { alarm, Inbox, Reminders }
import ./state { commit, compact_files, database, State }
import ./thinnings { Thinning }
import ./volume { VolumeId }

const retry_delay = 5s

// On a busy server each change waits in line behind the uploads', so many volumes wait together.
const max_thinnings = 256

// The volumes that have been thinned, and that `free_all_leftovers` hasn't yet heard of.
shared port Thinned = Inbox { add, is_empty, take_all }

const handed_over = tasks.Notify.new()

// This has to run at startup, before anything can thin a volume.
pub fn renew_graces() {
  saved = database.state()
  for id in saved.volume_ids() { Notes.begin_grace(id, saved.restored_points(id)) }
}

pub fn run() {
  with Thinned = Inbox() {
    _ = tasks.all(thin_volumes, free_all_leftovers, give_room_back)
  }
}

fn thin_volumes() {
  var pending = Set.of(database.state().volume_ids() + database.state().deleted_ids())
  while not tasks.is_canceled() {
    if pending.is_empty() {
      timeout = Notes.next_lapse() - Clock.monotonic()
      _ = alarm.wait_until(timeout, () => Holds.has_ended() or not Reminders.is_empty())
    }

    pending.extend(Notes.lapse_graces() + Reminders.take_all())
    ended = Holds.ended()
    var failure = if ended.is_empty() { none } else { attempt(() => release(ended)) }
    if failure is none {
      for (id, _) in ended { pending.add(id) }
    }

    ids = pending.keys()
    for i, outcome in tasks.map(ids, max_tasks: max_thinnings, id => attempt(() => thin(id))) {
      if outcome is none { pending.swap_remove(ids[i]) } else { failure = outcome }
    }

    if failure is some(why) { pause_after(why) }
  }
}

fn release(ended: [HoldKey]) {
  commit_chore((state, _) => state.release(ended))
  Holds.forget(ended)
}

fn thin(id: VolumeId) {
  thinning = Thinning(id)
  commit_chore((state, _) => state.thin(id, thinning.noted))
  Thinned.add(id)
  handed_over.wake_all()
}

// Volumes take turns, so neither a large one nor one that keeps failing holds up the rest.
fn free_all_leftovers() {
  var due = Map<VolumeId, MonotonicTime>()
  while not tasks.is_canceled() {
    soonest = due.values().min() else MonotonicTime.distant_future()
    _ = handed_over.wait_until(soonest - Clock.monotonic(), () => not Thinned.is_empty())
    for id in Thinned.take_all() { due[id] = Clock.monotonic() }

    for id in due.keys() {
      if due[id] > Clock.monotonic() or tasks.is_canceled() { continue }
      if attempt(() => free_leftovers(id)) is some(why) {
        report(why)
        due[id] = Clock.monotonic() + retry_delay
      } else if not database.state().has_leftovers(id) {
        due.swap_remove(id)
      }
    }
  }
}

fn free_leftovers(id: VolumeId) {
  commit_chore((state, tx) => {
    day = state.free_leftovers(id) else return
    tx.log_after_commit("swept {time.Date.from_day_number(day)} of {id.owner}'s {id.name}")
  })
}

fn give_room_back() {
  while store.on_sync.wait_until(forever, needs_compaction) and not tasks.is_canceled() {
    if attempt(compact) is some(why) { pause_after(why) }
  }
}

// With a damaged file, each try would rewrite much of the store and then fail.
fn needs_compaction() -> Bool {
  database.state().needs_compaction() and not damage.is_found()
}

fn compact() {
  freed = database.state().freed
  compact_files()
  commit_chore((state, _) => state.record_compaction(freed))
}

fn commit_chore(step: fn(edit State, edit Tx)) {
  commit((state, tx) => {
    tx.allow_when_full()  // Tidying is how room is made.
    step(edit state, edit tx)
  })
}

// Returns why the chore failed, or none if it was done.
fn attempt(chore: fn() fails error.Error) -> Text? {
  tasks.isolated(chore) catch e { return "{e}" }
  none
}

fn report(why: Str) {
  if not tasks.is_canceled() { Log.line("can't tidy the volumes: {why}") }
}

fn pause_after(why: Str) {
  report(why)
  _ = tasks.sleep(retry_delay)
}
