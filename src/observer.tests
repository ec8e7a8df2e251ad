import file_details
import system { Disks, FakeDisk }
import unix { FakeWatch }

with Fs, Disk, Disks, FileInfo, FileControl = FakeDisk.new(), Watch = FakeWatch.new()

fn open_home() -> io.Folder {
  io.make_folders("home/practice")
  io.Folder.open_to_edit("home")
}

fn write_repeatedly(path: Path, times: Int, pause: Duration) {
  for count in 1..=times {
    _ = Fs.write(path, "{count}")
    _ = tasks.sleep(pause)
  }
}

test "changes that come close together make one burst" {
  home = open_home()
  var observer = Observer.start("home")
  (next, _) =
    tasks.all(() => observer.next(home), () => write_repeatedly("home/practice/a", 5, 100ms))
  expect next is some(burst) and burst.after.entries["a"].text() == "5"
  expect observer.next(home)?.changes.size == 0
}

test "a folder that's never still isn't judged, and its changes are kept" {
  home = open_home()
  var observer = Observer.start("home")
  (next, _) =
    tasks.all(() => observer.next(home), () => write_repeatedly("home/practice/a", 300, 10ms))
  expect next is none
  expect observer.next(home) is some(burst) and burst.changes[0].kind is :created
}

test "a busy swap file, or a log beside the practice folder, doesn't hold up a burst" {
  home = open_home()
  path: Path = if each(true, false) { "home/practice/.a.swp" } else { "home/log" }
  var observer = Observer.start("home")
  (next, _) = tasks.all(() => observer.next(home), () => write_repeatedly(path, 300, 10ms))
  expect next is not none
}

test "however often a swap file is written, no events count as missed" {
  home = open_home()
  var observer = Observer.start("home")
  for _ in 0..=max_burst_changes {
    _ = observer.record(Change { id: 1, kind: :written, name: "practice/.a.swp".bytes })
  }

  expect observer.next(home)?.has_missed_events == false
}

test "writes under an editor's name do hold up a burst if the file has an ordinary name too" {
  home = open_home()
  home.save("practice/a~", "")
  file_details.make_hard_link_in(home, "practice/a~", "practice/a")
  var observer = Observer.start("home")
  _ = observer.first_snapshot(home)
  (next, _) =
    tasks.all(() => observer.next(home), () => write_repeatedly("home/practice/a~", 300, 10ms))
  expect next is none
}

test "an overflow of the kernel's queue is reported once" {
  home = open_home()
  var observer = Observer.start("home")
  Watch.emit(-1, :events_lost, false, 0, [])
  expect observer.next(home)?.has_missed_events == true
  expect observer.next(home)?.has_missed_events == false
}

test "an endless burst is dropped, and counts as missed" {
  home = open_home()
  var observer = Observer.start("home")
  for _ in 0..=max_burst_changes {
    _ = observer.record(Change { id: 1, kind: :removed, name: "practice/a".bytes })
  }

  expect observer.next(home) is some(burst) and burst.has_missed_events and burst.changes.is_empty()
}

test "if the system runs out of watches, the folder is polled and events count as missed" {
  home = open_home()
  Fs.max_watches = each(0, 2)
  var observer = Observer.start("home")
  for name in ["a", "b"] {
    home.make_folders("practice/{name}")
    expect observer.next(home) is some(burst)
      and burst.has_missed_events
      and burst.after.entries.has(name)
  }
}

test "a change that lands during a snapshot is reported without waiting for the next poll" {
  home = open_home()
  var observer = Observer.start("home")
  home.save("practice/a", "")
  expect observer.look(home) is none
  started = Clock.monotonic()
  expect observer.next(home) is not none and Clock.monotonic() - started < 500ms
}
