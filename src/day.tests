import file_details
import system { FakeDisk }
import ./samples { collector, east, lane }

test "a route is read again if it was saved, or if the kernel lost track" {
  saved = unix.Change { id: 1, kind: :moved_here, name: copy "asha.json".bytes }
  expect touches(saved, "asha") and not touches(saved, "bala")
  expect touches(unix.Change { id: -1, kind: :events_lost }, "bala")
}

test "a day can be read by someone who may not change it"
    with Fs, Disk, FileInfo, FileControl = FakeDisk.new(), Process = unix.FakeProcess.new() {
  planned = Route.new(collector("asha"), east(0), [lane(0)], Moment.epoch())
  create("day", Moment.epoch(), Map.of_pairs([("asha", planned)]), none)
  paths: [Path] = [
    "day/day.json", "day/routes/asha.json", "day/locks/asha.duty", "day/routes", "day/locks", "day",
  ]
  for path in paths { file_details.chmod(path, 0o555) }

  today = open("day")
  expect today.load("asha") == planned and today.situation(planned).on_duty.is_empty()
}
