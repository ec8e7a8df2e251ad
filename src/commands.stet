import io
import sockets
import system { Setting }
import tasks
import ./attempts { Attempt }
import ./catalog
import ./endings
import ./homes { Home, Problem, Record, Stage }
import ./lesson_files
import ./lessons { Lesson }
import ./narrator { Narrator }
import ./observer { Observer }
import ./practice
import ./requests { Wish }
import ./restores
import ./sessions { Session }
import ./statements

// How long a coach that's already watching gets to respond.
const answer_time = 10s

pub table Exit | code: u8 {
  success      | 0
  unfinished   | 1
  trouble      | 2
  reset_needed | 3
}

pub fn list_lessons() -> Exit {
  for lesson in catalog.all() { Console.print("{lesson.name.pad_end(12)}{lesson.title}") }
  :success
}

pub fn verify(file: Setting) -> Exit {
  claim never uses files except [files.read]

  lesson = read_or_report(file) else return :trouble
  Console.print("{lesson.briefing()}\nAt the end:")
  for line in endings.summary(lesson) { Console.print(line) }
  :success
}

pub fn show(name: Str) -> Exit {
  claim never uses files

  lesson = find_or_report(name) else return :trouble
  for line in statements.lines_for(lesson) { Console.print(line) }
  :success
}

fn find_or_report(name: Str) -> Lesson? {
  if catalog.find(name) is some(lesson) { return lesson }
  Log.line("coach: there's no lesson named {name}. `coach lessons` lists them")
  none
}

fn read_or_report(file: Setting) -> Lesson? {
  lesson_files.read("{file}") catch e {
    for flaw in e.flaws {
      place = if flaw.line is some(line) { "{file}:{line}" } else { "{file}" }
      io.print_error("{place}: {flaw.reason}")
    }

    return none
  }
}

pub fn start(name: Setting, path: Path) -> Exit {
  found = if name.has('/') { read_or_report(name) } else { find_or_report(name) }
  lesson = found else return :trouble
  begin(Home.open_or_create(path), lesson)
}

pub fn reset(path: Path) -> Exit {
  home = Home.open(path)
  begin(home, home.load().lesson)
}

fn begin(home: Home, lesson: Lesson) -> Exit {
  _lock = lock_or_hand_over(home, :begin(lesson)) else {
    Console.print("The practice folder is ready, and the coach that was running is watching it.")
    return :success
  }

  sockets.receive_signals([:cont], continues => {
    var session = Session.begin(home, lesson, continues)
    session.follow(home, continues)
  })

  :success
}

// Returns none if a coach that was already watching has granted the wish. That coach may exit
// before it sees the request, so we keep trying for the lock.
fn lock_or_hand_over(home: Home, wish: Wish) -> io.Lock? {
  deadline = Clock.monotonic() + answer_time

  // The coach may be at work on one that another sender has since replaced, so they're all kept.
  var sent = List<requests.Request>()
  while Clock.monotonic() < deadline {
    // In this order, a request that's answered just now isn't sent again, or carried out again if
    // it made the coach pass the attempt and exit.
    lock = home.try_lock(100ms)
    is_free = lock is none and requests.pending(home) is none
    for request in sent {
      if request.is_done() { return none }
    }

    if lock is not none {
      requests.clear(home)
      return lock
    }

    if is_free and requests.try_send(home, wish) is some(request) { sent.push(request) }
  }

  requests.clear(home)
  fail Problem.no_answer
}

pub fn resume(path: Path) -> Exit {
  home = Home.open(path)
  _lock = home.try_lock(1s) else fail Problem.watched  // A check holds it for a moment.
  record = home.load()
  if report_if_over(home, record.stage) is some(exit) { return exit }

  sockets.receive_signals([:cont], continues => {
    var session = Session.resume(home, record, continues)
    session.follow(home, continues)
  })

  :success
}

pub fn restore(path: Path, typed: Str) -> Exit {
  claim practice.build never called

  file = typed.trim_prefix("./")
  home = Home.open(path)
  _ = home.load()  // No request is sent or cleared in a folder that isn't the coach's.
  if lock_or_hand_over(home, :restore(file)) is some(_lock) {
    record = home.load()
    var watcher = Observer.start(path)
    snapshot = watcher.first_snapshot(home.folder) else fail Problem.restless
    var attempt = Attempt.resume(home.folder, record.lesson, snapshot, record.originals)
    restores.put_back(home, record, edit attempt, file)
  }

  Console.print(narrator.put_back(file))
  :success
}

pub fn check(path: Path) -> Exit {
  claim never uses files except [files.read, io.Folder.open_to_edit, io.Folder.lock]

  home = Home.open(path)
  if report_if_over(home, load_once_built(home).stage) is some(exit) { return exit }

  if is_watched(home) { _ = tasks.sleep(observer.notice_time) }
  var watcher = Observer.start(path)
  deadline = Clock.monotonic() + answer_time
  while Clock.monotonic() < deadline {
    // The record is read last, so that it has any save or verdict that led to the snapshot.
    snapshot = watcher.first_snapshot(home.folder) else fail Problem.restless
    has_coach = is_watched(home)
    record = home.load()
    if is_being_built(home, record) { continue }
    if report_if_over(home, record.stage) is some(exit) { return exit }

    var attempt = Attempt.resume(home.folder, record.lesson, snapshot, record.originals)
    if not has_coach { return report(home, attempt) }

    // The coach may have seen a limit broken or a file moved out, so a pass or a loss waits for it.
    attempt.adopt(record.findings)
    if attempt.verdict() is not :passed and attempt.findings() == record.findings {
      return report(home, attempt)
    }
  }

  fail Problem.no_answer
}

// Another check holds the lock only for a moment.
fn is_watched(home: Home) -> Bool { home.try_lock(100ms) is none }

fn is_being_built(home: Home, record: Record) -> Bool {
  record.stage is :building and is_watched(home)
}

fn load_once_built(home: Home) -> Record {
  deadline = Clock.monotonic() + answer_time
  while Clock.monotonic() < deadline {
    record = home.load()
    if not is_being_built(home, record) { return record }
  }

  fail Problem.no_answer
}

fn report(home: Home, attempt: Attempt) -> Exit {
  verdict = attempt.verdict()
  if verdict is :unfinished {
    Console.print("{attempt.lesson.briefing()}\nNot finished yet.")
  }

  var voice = Narrator.new(home.full_path)
  for line in voice.update(attempt, []) { Console.print(line) }
  match verdict {
    :passed => :success
    :unfinished => :unfinished
    :destroyed(_) | :over_limit(_) => :reset_needed
  }
}

fn report_if_over(home: Home, stage: Stage) -> Exit? {
  voice = Narrator.new(home.full_path)
  Console.print(match stage {
    :open => return none
    :passed => narrator.passed
    :passed_on_final_state => narrator.passed_on_final_state
    :over_limit => voice.reset_needed("This attempt broke one of the lesson's limits.")
    :building => voice.reset_needed("The practice folder wasn't fully built.")
  })

  if stage is :over_limit | :building { :reset_needed } else { :success }
}
