// Turns a burst of inotify's changes into events. A change only has a name, and by the time we look
// that name may be gone or be another file's. So each event is matched with its file by working
// backward from the snapshot that was taken after the burst.

import system
import unix { Change }
import ./names
import ./snapshots { Entry, Identity, Snapshot }

pub type EventKind =
  | created
  | listed   // found in a folder that's too new to have been watched
  | arrived  // moved here from a place that isn't watched
  | left     // moved to such a place
  | renamed(to: Text)
  | swapped(other: Text)
  | removed
  | written
  | metadata_changed

// `outcome` is the event's file as it is after the burst, or none if it can't be followed that far.
pub data Event { path: Text, kind: EventKind, is_folder: Bool = false, outcome: Entry? = none }

pub spec fn Event.introduces(self, identity: Identity) -> Bool {
  @kind is :created | :listed | :arrived and @outcome is some(entry) and entry.identity == identity
}

// The changes' names are relative to the practice folder.
pub fn from_changes(changes: [Change], after: Snapshot) -> List<Event> {
  with_outcomes(defer_early_listings(pair_moves(changes)), after)
}

fn pair_moves(changes: [Change]) -> List<Event> {
  var events = List<Event>(), departures = Map<Int, Size>()
  for change in changes {
    path = system.decode_file_name(change.name)
    if change.kind is :moved_here and departures.swap_remove(change.move_id) is some(position) {
      events[position].kind = :renamed(path)

      // In an exchange, the watch finds the other folder under the old name, and reports it as new.
      if events.get(position + 1) is some(next)
          and next.kind is :created
          and next.path == events[position].path {
        events[position + 1].kind = :listed
      }

      continue
    }

    kind: EventKind = match change.kind {
      :created => if change.was_listed { :listed } else { :created }
      :moved_here => :arrived
      :moved_away => :left
      :removed => :removed
      :written if not change.was_listed => :written
      :metadata_changed => :metadata_changed
      :written | :closed_after_write | :watch_ended | :events_lost | :unreadable => continue
    }

    if kind is :left { departures[change.move_id] = events.size }
    events.push(Event { path, kind, is_folder: change.is_folder })
  }

  events
}

// If a folder is moved away and one is soon moved in under that name, the watch finds and lists it
// too early. This puts that listing after the arrival, so that what it holds isn't moved in as
// well.
fn defer_early_listings(take events: List<Event>) -> List<Event> {
  var early = Map<Text, List<Size>>(), listing: Text? = none, ranked = List<(Int, Event)>()
  for position, event in take events {
    is_found_again = event.kind is :created | :listed
      and event.is_folder
      and ranked.last() is some((_, previous))
      and previous.kind is :left | :renamed(_)
      and previous.path == event.path
    if is_found_again { listing = event.path } else if event.kind is not :listed { listing = none }

    if listing is some(folder) {
      early.get_or_insert(folder, []).push(position)
    } else if early.swap_remove(event.path) is some(listed) and event.kind is :arrived {
      for at in listed {
        ranked[at] = (position * 2 + 1, Event { ..ranked[at].1, kind: :listed })
      }
    }

    ranked.push((position * 2, event))
  }

  ranked.sort_by_int(((rank, _)) => rank)
  ranked.map(((_, event)) => copy event)
}

// Undoes the events one at a time. `outcomes` has the names that exist at that point.
fn with_outcomes(take events: List<Event>, after: Snapshot) -> List<Event> {
  var outcomes = Map<Text, Entry?>(), undone = List<Event>()
  for path, entry in after.entries { outcomes[path] = entry }

  while events.pop() is some(latest) {
    var event = latest

    // An atomic exchange is reported as a rename and its reverse, but leaves both names in place.
    if event.kind is :renamed(to)
        and outcomes.has(event.path)
        and final_rename(events, to, event.path) is some(position) {
      events.truncate(position)
      event.kind = :swapped(to)
    }

    event.outcome = undo(edit outcomes, event)
    undone.push(event)
  }

  undone.reverse()
  undone
}

// The position of that rename, if nothing but a folder's listing follows it.
fn final_rename(events: [Event], from: Str, to: Str) -> Size? {
  position = try events.find_last_where(event => event.kind is not :listed)
  event = events[position]
  if event.path == from and event.kind == :renamed(to) { position } else { none }
}

// Returns the event's outcome.
fn undo(edit outcomes: Map<Text, Entry?>, event: Event) -> Entry? {
  match event.kind {
    :created | :arrived => return try outcomes.swap_remove(event.path)
    :left | :removed => outcomes[event.path] = none
    :renamed(to) => {
      put_tree(edit outcomes, event.path, names.take_tree(edit outcomes, to, event.is_folder))
    }
    :swapped(other) => {
      here = names.take_tree(edit outcomes, event.path, true)
      put_tree(edit outcomes, event.path, names.take_tree(edit outcomes, other, true))
      put_tree(edit outcomes, other, here)
    }
    :listed | :written | :metadata_changed => {}
  }

  try outcomes.get(event.path)
}

fn put_tree(edit outcomes: Map<Text, Entry?>, path: Str, take tree: List<(Text, Entry?)>) {
  for (suffix, outcome) in take tree { outcomes[path + suffix] = outcome }
}
