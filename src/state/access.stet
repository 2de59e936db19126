// The ways to reach the store.
part of state

// Runs `step` on a draft of the state, and returns once that's on disk. Every change is made here.
pub fn commit<T: Copy + Owned, E: Copy>(
  step: fn(edit State, edit saved_state.Tx) -> T fails E,
) -> T {
  damage.watch(() => {
    // The store may stop a change's task, which would otherwise leave a client with no reply.
    tasks.isolated(() => {
      database.change(rules.no_caller(), (state, tx) => run_step(edit state, edit tx, step))
    }) catch tasks.StopReport(stop) {
      fail failures.of_stopped_change(stop)
    }
  })
}

// Runs a query that needs the blocks, which are on disk. The other tables can be read directly.
pub fn read_blocks<T: Copy + Owned, E: Copy>(
  query: pure fn(State) -> T fails E | error.Error allowing marks.Rows,
) -> T {
  damage.watch(() => store.read_state(database.state(), query))
}

// Has the store rewrite its files without the rows that have been removed.
pub fn compact_files() { damage.watch(() => database.erase_removed_data()) }

fn run_step<T, E>(
  edit state: State,
  edit tx: saved_state.Tx,
  step: fn(edit State, edit saved_state.Tx) -> T fails E,
) -> T {
  spec was_valid = state.accounts_for_versions()
  spec before = state
  value = step(edit state, edit tx)
  note_change(proof_only(was_valid), proof_only(state.accounts_for_versions()))
  note_marks(proof_only(was_valid), proof_only(every id: VolumeId { state.keeps_mark(before, id) }))
  note_volumes(
    proof_only(
      every id: VolumeId {
        state.volumes.row(id) is not none or before.volumes.row(id) is none
      }
    )
  )
  value
}

// These mark the end of a change, for the claims at the top of main.stet.
fn note_change(_was_valid: ProofOnly<Bool>, _is_valid: ProofOnly<Bool>) {}

fn note_marks(_was_valid: ProofOnly<Bool>, _are_kept: ProofOnly<Bool>) {}

fn note_volumes(_are_kept: ProofOnly<Bool>) {}
