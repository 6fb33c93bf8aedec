// The rules that run after every change, whichever mutation, job or sign-up made it. If one is
// broken, nothing is saved. state.tests breaks each of them on purpose.
part of state

pub State is saved_state.Stored {
  keeps_members = true
  keeps_jobs = true
  keeps_files = true
  staff_role = Role.liaison.rank()

  fn rules(before: State, after: State, edit tx: saved_state.Tx) {
    // A new table won't compile until it's listed here.
    State {
      names,
      ever_staff,
      lanes,
      requests,
      residents,
      threads,
      posts,
      photos,
      promises,
      steps,
    } = after

    is_organizer = roles.with_rank(tx.role) is :organizer

    // ## People and lanes

    only_own_name = names.all_changes(before.names, (id, _, _) => id == tx.user_id or is_organizer)
    tx.guard_rule("only an organizer can set someone else's name", only_own_name)

    staff_are_known = ever_staff.all_old_rows(before.ever_staff, _ => false)
      and tx.members.new_roles().all(given => given.role == 0 or ever_staff.has(given.id))
    tx.guard_rule("whoever becomes staff is remembered for good", staff_are_known)

    lanes_in_order =
      lanes.all_changes(before.lanes, (_, _, lane) => lane is not none and is_organizer)
    tx.guard_rule("only an organizer names a lane, and none is removed", lanes_in_order)

    only_own_request = requests.all_changes(before.requests, (id, _, request) => {
      (id == tx.user_id or is_organizer) and (request is none or request?.owner == id)
    })

    tx.guard_rule("only its owner or an organizer changes a request", only_own_request)

    placed_by_organizer = residents.all_changes(before.residents, (_, _, _) => is_organizer)
    kept_placing =
      tx.keeps_rule("only an organizer says who lives in which lane", placed_by_organizer)
    proved require kept_placing

    // ## The forum

    in_own_lane = threads.all_changes(before.threads, (_, old_thread, new_thread) => {
      thread = new_thread else return false
      if old_thread is some(was) {
        return was.lane_id == thread.lane_id and was.author_id == thread.author_id
      }

      thread.author_id == tx.user_id and before.residents.get(tx.user_id)?.lane_id == thread.lane_id
    })

    tx.guard_rule("a resident starts a thread in their own lane, where it stays", in_own_lane)

    posts_are_own = posts.all_changes(before.posts, (_, old_post, new_post) => {
      post = new_post else return false
      was = old_post else return post.owner == tx.user_id
      post.owner == was.owner and is_removed(post) and (post.owner == tx.user_id or is_organizer)
    })

    kept_posts = tx.keeps_rule(
      "a post is in its author's own words, or removed by them or an organizer",
      posts_are_own,
    )
    proved require kept_posts

    photos_are_own = photos.all_new_values(
      before.photos,
      photo => photo.author_id,
      id => id == tx.user_id,
    ) and photos.all_old_rows(before.photos, photo => photo.author_id == tx.user_id or is_organizer)
    tx.guard_rule(
      "only its author adds a photo, and only they or an organizer remove it",
      photos_are_own,
    )

    // ## Promises

    record_is_fixed = promises.all_old_rows(before.promises, _ => false)
      and steps.all_old_rows(before.steps, _ => false)
    kept_record = tx.keeps_rule("a promise's record is never changed or erased", record_is_fixed)
    proved require kept_record

    is_liaison = roles.with_rank(tx.role) is :liaison
    made_by_liaison = promises.all_changes(before.promises, (_, _, promise) => {
      made = promise else return false
      is_liaison
        and made.liaison_id == tx.user_id
        and threads.get(made.thread_id)?.lane_id == made.lane_id
    })

    kept_making =
      tx.keeps_rule("only a liaison makes a promise, to a thread's own lane", made_by_liaison)
    proved require kept_making

    steps_are_signed = steps.all_changes(before.steps, (_, _, step) => {
      step is some(taken) and taken.author_id == tx.user_id and taken.at == tx.now
    })

    kept_signing = tx.keeps_rule("a step has its real author and time", steps_are_signed)
    proved require kept_signing

    updated_by_liaison = steps.all_changes(before.steps, (_, _, step) => {
      is_liaison or step?.act is not some(:moved(_, _) | :reported(_))
    })

    kept_updating =
      tx.keeps_rule("only a liaison moves a date or reports work done", updated_by_liaison)
    proved require kept_updating

    answered_by_lane = steps.all_changes(before.steps, (key, _, step) => {
      if step?.act is not some(:confirmed | :disputed) { return true }
      (some(promise), some(resident)) =
        (promises.get(key.0), before.residents.get(tx.user_id)) else return false
      resident.lane_id == promise.lane_id and tx.role <= 0 and not before.ever_staff.has(tx.user_id)
    })

    kept_answering =
      tx.keeps_rule("only its lane's residents answer a promise, and never staff", answered_by_lane)
    proved require kept_answering
  }
}

fn is_removed(post: Private<Post>) -> Bool {
  post.read(private_rows.read_as(post.owner))?.body
    is some(:removed_by_author | :removed_by_organizer)
}
