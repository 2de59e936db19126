// The rules that every change is proved or checked to keep.
part of state

pub State is saved_state.Stored {
  // This runs after every change, and nothing is saved if a rule is broken.
  fn rules(before: State, after: State, edit tx: saved_state.Tx) {
    points_are_fixed = after.blocks.are_unchanged_on(before.blocks, id => after.points(id))
    kept_points_are_fixed = tx.keeps_rule("a restore point's blocks never change", points_are_fixed)
    proved require kept_points_are_fixed

    tx.guard_rule(
      "bytes that a block needs are never freed",
      after.blocks.lost_no_bytes(before.blocks),
    )
    tx.guard_rule(
      "a block's new content has its bytes stored",
      after.blocks.stored_new_bytes(before.blocks),
    )
    tx.guard_rule("stored bytes are never replaced", after.blocks.replaced_no_bytes(before.blocks))

    downloads_are_kept = after.volumes.all_changes(before.volumes, (id, _, _) => {
      after.downloading(id).all(day => after.points(id).has(day) or not before.points(id).has(day))
    })

    kept_downloads =
      tx.keeps_rule("a point that's being downloaded is never removed", downloads_are_kept)
    proved require kept_downloads

    policies_are_followed = after.volumes.all_changes(before.volumes, (id, old_row, new_row) => {
      was = old_row else return true
      volume = new_row else return after.deleted.has(id)
      volume.follows_policy_of(was)
    })

    kept_policies =
      tx.keeps_rule("only its policy or a deletion removes a sealed point", policies_are_followed)
    proved require kept_policies

    points_were_uploaded = after.volumes.all_changes(before.volumes, (id, old_row, _) => {
      after.points(id).all(day => before.points(id).has(day) or old_row?.upload == day)
    })

    kept_uploads =
      tx.keeps_rule("only a night that's being uploaded becomes a point", points_were_uploaded)
    proved require kept_uploads

    // Tests that break a rule on purpose skip this.
    if not tx.skips_proof {
      proved require if before.blocks.has_its_bytes() { after.blocks.has_its_bytes() }
    }
  }
}
