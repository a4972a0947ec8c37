test "a route is read again if it was saved, or if the kernel lost track" {
  saved = unix.Change { id: 1, kind: :moved_here, name: copy "asha.json".bytes }
  expect touches(saved, "asha") and not touches(saved, "bala")
  expect touches(unix.Change { id: -1, kind: :events_lost }, "bala")
}
