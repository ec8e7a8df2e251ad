// What the rest of a burst says about files that drop out of sight partway through it.
//
// A new folder isn't watched at once, so a move into it shows as one name that leaves and another
// that's listed, in either order.

import ./events { Event }
import ./snapshots { Entry, Identity }

pub type Lookahead {
  pub readonly leaving: Set<Text> = Set(),
  pub readonly listed_at: Map<Identity, Text> = Map(),
  unwritten_by_text: Map<Text, Entry> = Map(),
}

pub fn Lookahead.of(burst: [Event]) -> Lookahead {
  claim every identity: Identity {
    if result.may_reappear(identity) {
      any event in burst { event.introduces(identity) }
    }
  }

  var ahead = Lookahead {}, written = Set<Identity>(), arrived = Set<Identity>()
  for event in burst {
    if event.kind is :left { ahead.leaving.add(event.path) }
    entry = event.outcome else continue
    if event.kind is :written { written.add(entry.identity) }
    if event.kind is :arrived { arrived.add(entry.identity) }

    // A file that was seen to arrive is listed too if its folder is then renamed.
    if event.kind is :listed and not arrived.has(entry.identity) {
      ahead.listed_at[entry.identity] = event.path
    }
  }

  for event in burst {
    entry = event.outcome else continue
    may_be_returning = event.kind is :listed | :arrived and not ahead.leaving.is_empty()
    may_be_link = event.kind is :created
    if (may_be_link or may_be_returning)
        and not written.has(entry.identity)
        and entry.text() is some(text) {
      ahead.unwritten_by_text[text] = entry
    }
  }

  ahead
}

// A file with the same contents that gets a new name although nobody writes to it. So it was linked
// or moved there, and not copied.
pub fn Lookahead.reappearance_of(self, entry: Entry) -> Entry? {
  @unwritten_by_text.get(try entry.text())
}

pub spec fn Lookahead.may_reappear(self, identity: Identity) -> Bool {
  any _, entry in @unwritten_by_text { entry.identity == identity }
}
