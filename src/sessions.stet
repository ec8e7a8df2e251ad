// The coach's main loop.

import sockets { SignalQueue }
import ./attempts { Attempt }
import ./homes { Home, Problem, Record, Stage }
import ./lessons { Lesson }
import ./narrator { Narrator }
import ./observer { Observer }
import ./requests { Request }
import ./restores { Refusal }
import ./steps { Step }
import ./suspensions { Suspensions }

// The caller holds the home's lock for as long as it has a Session.
pub type Session { attempt: Attempt, watcher: Observer, voice: Narrator, saved: Record? = none }

pub fn Session.begin(home: Home, lesson: Lesson, continues: SignalQueue) -> Session {
  from continues, home

  // If we're killed while building, the half-built folder mustn't be judged.
  home.save(Record { lesson, stage: :building })
  attempt = Attempt.begin(home.folder, lesson)
  Session.of(home, attempt, Observer.start(home.path, Suspensions.new(continues)))
}

pub fn Session.resume(home: Home, record: Record, continues: SignalQueue) -> Session {
  var watcher = Observer.start(home.path, Suspensions.new(continues))
  snapshot = watcher.first_snapshot(home.folder) else fail Problem.restless
  Session.of(home, Attempt.resume(home.folder, record.lesson, snapshot, record.originals), watcher)
}

fn Session.of(home: Home, take attempt: Attempt, take watcher: Observer) -> Session {
  var session = Session { attempt, watcher, voice: Narrator.new(home.full_path) }

  session.save(home)
  Console.print(session.voice.introduction(session.attempt.lesson))
  session.report([])
  session
}

// Returns when the student passes.
pub fn Session.follow(edit self, home: Home, continues: SignalQueue) {
  from continues, home

  while @stage() is :open | :over_limit {
    next = @watcher.next(home.folder) catch e {
      home.check_present()
      fail e
    }

    home.check_present()

    pending = requests.pending(home)
    if pending is some(request) and request.wish is :begin(lesson) {
      Console.print("")
      self = Session.begin(home, lesson, continues)
      request.answer(home)
      continue
    }

    burst = take next else continue

    // A broken limit ends the attempt, but something that was destroyed may yet be brought back.
    if @stage() is :open {
      taken = @attempt.advance(home.folder, burst)
      @save(home)
      @report(taken)
    }

    // A restore waits until all that was typed before it has been judged.
    if pending is some(request)
        and request.wish is :restore(path)
        and @watcher.is_still()
        and request.is_awaited() {
      @restore(home, request, path)
    }
  }
}

fn Session.restore(edit self, home: Home, request: Request, path: Str) {
  restores.put_back(home, @record(), edit @attempt, path) catch Refusal(refusal) {
    return request.refuse(home, refusal)
  }

  @watcher.overlook_arrival(path)
  @save(home)
  Console.print(narrator.put_back(path))
  @report([])
  request.answer(home)
}

fn Session.stage(self) -> Stage {
  match @attempt.verdict() {
    :passed => if @attempt.history is :complete(_) { :passed } else { :passed_on_final_state }
    :over_limit(_) => :over_limit
    :unfinished | :destroyed(_) => :open
  }
}

fn Session.record(self) -> Record {
  Record {
    lesson: @attempt.lesson,
    stage: @stage(),
    originals: @attempt.state.originals,
    findings: @attempt.findings(),
  }
}

fn Session.save(edit self, home: Home) {
  record = @record()
  if @saved == record { return }
  home.save(record)
  @saved = record
}

fn Session.report(edit self, taken: [Step]) {
  for line in @voice.update(@attempt, taken) { Console.print(line) }
}
