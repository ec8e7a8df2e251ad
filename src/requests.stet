// Lets `start`, `reset` and `restore`, typed in the student's shell, reach a coach that's already
// watching. A request is a file with a wish in it, which the coach empties once that's done, or
// adds its refusal to. It counts only while its sender keeps it locked, so one that was given up
// can't wipe later work.

import io
import ./catalog
import ./homes { Home }
import ./lessons { Lesson }
import ./restores { Refusal }

const file_name = "coach-request"

// No lesson's source begins this way.
const restore_prefix = "restore "

pub type Wish = begin(Lesson) | restore(path: Text)

pub type Request { pub readonly wish: Wish, file: io.File }

fn Wish.text(self) -> Text {
  match self {
    :begin(lesson) => lesson.source()
    :restore(path) => restore_prefix + path
  }
}

// Returns none for a request that has been answered.
fn parse_wish(text: Str) -> Wish? {
  path = text.strip_prefix(restore_prefix) else return :begin(try catalog.from_source(text))
  if path.has('\0') { none } else { :restore(path) }
}

// Returns none if another sender got in the way.
pub fn try_send(home: Home, wish: Wish) -> Request? {
  home.folder.save(file_name, wish.text()) catch io.Error { reason: :busy, .. } { return none }
  request = try open(home)
  if request.wish.text() != wish.text() { return none }
  request.file.lock(100ms) catch io.Error { reason: :busy, .. } { return none }
  request
}

// The request that a sender is waiting on.
pub fn pending(home: Home) -> Request? {
  request = try open(home)
  if request.is_awaited() { request } else { none }
}

pub fn Request.is_awaited(self) -> Bool {
  @file.lock(0s, shared: true) catch io.Error { reason: :busy, .. } { return true }
  false
}

fn open(home: Home) -> Request? {
  file = home.folder.open_to_write(
    file_name,
    create: false,
  ) catch io.Error { reason: :missing, .. } {
    return none
  }

  Request { wish: try parse_wish(file.read_all().utf8_lossy()), file }
}

pub fn Request.answer(self, home: Home) {
  @file.resize(0)
  clear(home)
}

// The reason goes between two NULs, which no path has, so that half of it is no answer.
pub fn Request.refuse(self, home: Home, refusal: Refusal) {
  @file.add("\0{refusal.reason}\0")
  clear(home)
}

// Fails if the coach has refused it.
pub fn Request.is_done(self) -> Bool {
  text = @file.read_all().utf8_lossy()
  if @wish is :restore(_) and text.split('\0').list() is [_, reason, _] { fail Refusal { reason } }
  text.is_empty()
}

// This is no answer, so a sender that's still waiting sends its request again.
pub fn clear(home: Home) { home.folder.remove(file_name) }
