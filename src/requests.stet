// Lets `start` and `reset`, typed in the student's shell, reach a coach that's already watching.
// A request is a file with a lesson's name in it, which the coach removes once that lesson is
// ready.

import io
import ./catalog
import ./homes { Home }
import ./lessons { Lesson }

const file_name = "coach-request"

// Returns false if another request is in the way.
pub fn try_send(home: Home, lesson: Lesson) -> Bool {
  home.folder.save_new(file_name, lesson.name) catch io.Error { reason: :exists | :busy, .. } {
    return false
  }

  true
}

pub fn pending(home: Home) -> Lesson? {
  name = home.folder.read_text(file_name) catch io.Error { reason: :missing, .. } { return none }
  catalog.find(name)
}

pub fn clear(home: Home) { home.folder.remove(file_name) }
