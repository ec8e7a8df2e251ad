// Decides how an attempt stands.

import ./goals { Loss, State }
import ./lessons { Lesson, Limit }
import ./names
import ./steps { Step }

// Once an event has been missed no steps are kept, so no verdict can depend on them.
pub type History = complete(List<Step>) | events_missed

pub type Verdict = passed | unfinished | destroyed(Loss) | over_limit(Limit)

pub fn verdict(lesson: Lesson, state: State, history: History) -> Verdict {
  // Whatever reaches the goal within the limits passes, and nothing else does.
  claim (result is :passed) == (state.is_goal_of(lesson) and is_within_limits(lesson, history))
  claim (result is :over_limit(_)) == not is_within_limits(lesson, history)
  claim if result is :over_limit(broken) { lesson.limits.has(broken) }

  // A loss is always announced, and never made up.
  claim if result is :unfinished {
    every goal in lesson.goals { state.loss_for(goal) is none }
  }

  claim if result is :destroyed(lost) {
    any goal in lesson.goals { state.loss_for(goal) == lost }
  }

  if history is :complete(taken) {
    for limit in lesson.limits {
      if is_broken(limit, taken) { return :over_limit(limit) }
    }
  }

  if state.completes(lesson) { return :passed }
  for goal in lesson.goals {
    if state.loss_for(goal) is some(loss) { return :destroyed(loss) }
  }

  :unfinished
}

// This states the limits afresh, so that it shares no slip with `is_broken`.
spec fn is_within_limits(lesson: Lesson, history: History) -> Bool {
  :complete(taken) = history else return true
  every limit in lesson.limits { is_kept(limit, taken) }
}

spec fn is_kept(limit: Limit, taken: [Step]) -> Bool {
  match limit {
    :no_copies => every step in taken { deed(step) is not :copying }
    :max_moves(most) => count_moves(taken) <= most
    :always_whole(path) => every step in taken {
      (every name in names_given_up(step) { not is_at_or_above(name, path) })
        and not names_written(step).has(path)
    }
  }
}

spec fn count_moves(taken: [Step]) -> Int { taken.count(step => deed(step) is :moving) }

spec type Deed = copying | moving | other

spec fn deed(step: Step) -> Deed {
  match step {
    :made(_, origin) | :replaced(_, origin) => match origin {
      :copy_of(_) => :copying
      :outside => :moving
      :new_file | :new_folder | :hard_link_to(_) | :hard_link_to_unseen | :symlink_to(_) => :other
    }
    :overwrote(_, _, _) => :copying
    :moved(_, _) | :moved_over(_, _) | :moved_out(_) | :swapped(_, _, _) => :moving
    :saved(_) | :edited(_, _) | :changed_mode(_, _, _) => :other
    :deleted(_) | :deleted_after_copy(_, _) | :unlinked(_, _) => :other
  }
}

spec fn names_given_up(step: Step) -> [Text] {
  match step {
    :moved(path, _) | :moved_over(path, _) | :moved_out(path) => [path]
    :deleted(path) | :deleted_after_copy(path, _) | :unlinked(path, _) => [path]
    :swapped(_, _, vacated) => vacated
    else => []
  }
}

spec fn is_at_or_above(name: Str, path: Str) -> Bool {
  name == path or path.bytes.starts_with(name.bytes + ['/'])
}

spec fn names_written(step: Step) -> [Text] {
  if step is :edited(path, others) | :overwrote(path, _, others) { others + [path] } else { [] }
}

// How many more moves the limits allow, or none if no limit applies.
pub fn moves_left(lesson: Lesson, history: History) -> Int? {
  claim if history is :complete(done) {
    every limit in lesson.limits {
      if limit is :max_moves(most) { result is some(left) and count_moves(done) + left <= most }
    }
  }

  claim if result is some(left) {
    history is :complete(done) and any limit in lesson.limits {
      limit is :max_moves(most) and count_moves(done) + left == most
    }
  }

  :complete(taken) = history else return none
  var fewest: Size? = none
  for limit in lesson.limits {
    if limit is :max_moves(most) { fewest = min(fewest else most, most) }
  }

  (try fewest) - taken.count(step => is_move(step))
}

fn is_broken(limit: Limit, taken: [Step]) -> Bool {
  claim result == not is_kept(limit, taken)

  match limit {
    :no_copies => taken.any(step => is_copy(step))
    :max_moves(most) => taken.count(step => is_move(step)) > most
    :always_whole(path) => taken.any(step => disturbs(step, path))
  }
}

fn is_copy(step: Step) -> Bool {
  step is :made(_, :copy_of(_)) | :replaced(_, :copy_of(_)) | :overwrote(_, _, _)
}

fn is_move(step: Step) -> Bool {
  step is :moved(_, _) | :moved_over(_, _) | :moved_out(_) | :swapped(_, _, _)
    or step is :made(_, :outside) | :replaced(_, :outside)
}

// Whether a reader could have found `path` missing or half written.
fn disturbs(step: Step, path: Str) -> Bool {
  match step {
    :moved(from, _) | :moved_over(from, _) | :moved_out(from) => names.is_within(path, from)
    :deleted(gone) | :deleted_after_copy(gone, _) | :unlinked(gone, _) =>
      names.is_within(path, gone)
    :swapped(_, _, vacated) => vacated.any(gone => names.is_within(path, gone))
    :edited(written, others) | :overwrote(written, _, others) => written == path or others.has(path)
    :made(_, _) | :replaced(_, _) | :saved(_) | :changed_mode(_, _, _) => false
  }
}
