// A coach that watches home/practice on the fake disk, and that a test drives a burst at a time.
import io
import ./attempts { Attempt }
import ./observer { Observer }
import ./steps { Step }
import ./student
import ./teacher

pub data Coach { home: io.Folder, attempt: Attempt, watcher: Observer }

// Takes a built-in lesson's name, or a teacher's statements.
pub fn Coach.begin(name: Str) -> Coach {
  home = io.Folder.open_or_create("home")
  attempt = Attempt.begin(home, teacher.any_lesson(name))
  Coach { home, attempt, watcher: Observer.start("home") }
}

// Takes in the next burst and returns its steps, or returns none if the folder isn't still.
pub fn Coach.try_catch_up(edit self) -> List<Step>? {
  @attempt.advance(@home, try @watcher.next(@home))
}

pub fn Coach.catch_up(edit self) -> List<Step> { @try_catch_up() else panic("the folder is still") }

// Runs the commands of student.tests as one burst.
pub fn Coach.watch(edit self, commands: Str) -> List<Step> {
  student.run(commands)
  @catch_up()
}
