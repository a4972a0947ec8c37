import system { FakeDisk }
import unix { FakeProcess }
import ./samples { collector, east, lane }

with Fs, Disk, FileInfo, FileControl = FakeDisk.new(), Process = FakeProcess.new()

// Bala is far from his one lane, and Chhaya, who has none, stands next to it. Asha is absent.
fn open_day() {
  now = Clock.now()
  routes: Map<Text, Route> = Map.of_pairs([
    ("asha", Route.new(collector("asha"), east(0), [lane(9000)], now)),
    ("bala", Route.new(collector("bala"), east(5000), [lane(0)], now)),
    ("chhaya", Route.new(collector("chhaya", cart_kg: 10), east(0), [], now)),
  ])
  day.create("day", now, routes, none)
}

fn unfinished_stretches(name: Str) -> Int {
  day.open("day").load_all().values().sum(loaded => {
    loaded.stretches.count(stretch => stretch.has_work() and stretch.worker.collector.name == name)
  })
}

test "a power cut can't give back a lost stretch to someone who has taken another" {
  open_day()
  var bala = start(day.open("day"), "bala"), chhaya = start(day.open("day"), "chhaya")

  // At one of these, Chhaya's process ends with her split in the file, but not yet synced.
  failing_change = each(0..=8)
  Fs.failing_changes = [failing_change]
  is_settled = chhaya.settle("bala") catch _ { false }
  if failing_change == 8 { expect not Fs.failing_changes.is_empty() }  // So none was left out.
  Fs.failing_changes = []
  bala.refresh()
  if is_settled or bala.stretch().has_work() { return }

  last_change = each(0..=8)
  Disk.power_loss_after = last_change
  outcome = bala.look_for_stretch() catch _ { Search.nothing }
  if last_change == 8 { expect outcome is :taken }
  Disk.restart(each(0..40))
  expect unfinished_stretches("bala") <= 1
}
