// Lets `start` and `reset`, typed in the student's shell, reach a coach that's already watching.
// A request is a file with a lesson's source in it, which the coach empties once that lesson is
// ready. It counts only while its sender keeps it locked, so one that was given up can't wipe later
// work.

import io
import ./catalog
import ./homes { Home }
import ./lessons { Lesson }

const file_name = "coach-request"

pub type Request { pub readonly lesson: Lesson, file: io.File }

// Returns none if another sender got in the way.
pub fn try_send(home: Home, lesson: Lesson) -> Request? {
  home.folder.save(file_name, lesson.source()) catch io.Error { reason: :busy, .. } { return none }
  request = try open(home)
  if request.lesson.source() != lesson.source() { return none }
  request.file.lock(100ms) catch io.Error { reason: :busy, .. } { return none }
  request
}

// The request that a sender is waiting on.
pub fn pending(home: Home) -> Request? {
  request = try open(home)
  request.file.lock(0s, shared: true) catch io.Error { reason: :busy, .. } { return request }
  none
}

fn open(home: Home) -> Request? {
  file = home.folder.open_to_write(
    file_name,
    create: false,
  ) catch io.Error { reason: :missing, .. } {
    return none
  }

  Request { lesson: try catalog.restore(file.read_all().utf8_lossy()), file }
}

pub fn Request.answer(self, home: Home) {
  @file.resize(0)
  clear(home)
}

pub fn Request.is_answered(self) -> Bool { @file.size() == 0 }

// This is no answer, so a sender that's still waiting sends its request again.
pub fn clear(home: Home) { home.folder.remove(file_name) }
