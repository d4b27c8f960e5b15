import io
import system { FakeDisk }
import zone { Zone }
import ./bench { Bench, ward_of }
import ./helpers { hour, hours, in_march }
import ./letters
import ./sick_calls
import ./spans { Span }

with Fs, Disk, FileInfo, FileControl = FakeDisk.new()

// Ann was given opening 1, which has been archived, and Bo opening 2.
fn saved_store() -> Store {
  var bench = Bench.new(ward_of(["ann", "bo"]))
  for (name, from) in [("ann", 10), ("bo", 300)] {
    bench.give(bench.post(hours(from, from + 12)), name)
  }

  io.make_folders("ward")
  var store = Store.open("ward")
  store.change((edit board) => board = copy bench.board)
  store.archive_old(hour(200))
  store
}

test "a board in which one letter has changed is refused" {
  _ = saved_store()
  at = Fs.files["ward/board"].find_bytes("bo@ward") else panic("contacts are saved")
  Fs.files["ward/board"][at] = 'j'
  expect Store.open("ward") fails _
}

// Copies of a file with each bit changed in turn, and cut short at each byte.
fn damaged_copies(file: [u8]) -> List<List<u8>> {
  var copies = List<List<u8>>()
  for at in 0..file.size {
    copies.push(copy file[..at])
    for bit in 0..8 {
      var changed = copy file
      changed[at] ^= u8(1 << bit)
      copies.push(changed)
    }
  }

  copies
}

test "damage anywhere in a saved file is noticed" {
  store = saved_store()
  for damaged in damaged_copies(io.read("ward/archive/1")) {
    Fs.files["ward/archive/1"] = damaged
    expect store.archived(1) fails io.Error { reason: :invalid, .. }
  }

  for damaged in damaged_copies(io.read("ward/board")) {
    Fs.files["ward/board"] = damaged
    expect Store.open("ward") fails _
    expect io.read("ward/board") == damaged
  }
}

test "files that were saved without checksums are still read" {
  store = saved_store()
  opening = store.archived(1) else panic("it was archived")
  Fs.files["ward/board"] = bytes.encode(store.board)
  Fs.files["ward/archive/1"] = bytes.encode(opening)
  board = copy store.board
  _ = take store  // This releases its lock.
  reopened = Store.open("ward")
  expect reopened.board == board and reopened.archived(1) == opening
}

test "a board without a checksum is refused if someone on its staff has no place" {
  board = Bench.new(ward_of(["ann"])).board
  saved = bytes.encode(board)
  io.make_folders("ward")
  for at in 0..saved.size {
    if not saved[at..].starts_with("ann") { continue }
    io.save("ward/board", concat([saved[..at], "i", saved[at + 1..]]))
    store = Store.open("ward") catch _ { continue }
    expect store.board.ward.staff.keys() == ["ann"] and store.board.rotation == board.rotation
  }
}

fn open_old_folder(board: [u8]) -> Store {
  io.make_folders("ward")
  io.save("ward/board", board)
  Store.open("ward")
}

fn old_bench(board: [u8]) -> Bench {
  Bench { board: open_old_folder(board).board, now: in_march("01T12:00") }
}

// The release whose layout is in saved/0003 wrote these at hour 200. Ann's covers 1 and 2 have been
// canceled, Bo has opening 3, and the offers for 4 reached Bo but not Ann.
const earlier_board: [u8] = embed "golden/0003/board"
const earlier_opening: [u8] = embed "golden/0003/archive/1"

test "a folder that an earlier release saved still opens, and its round goes on" {
  io.make_folders("ward/archive")
  io.save("ward/archive/1", earlier_opening)
  store = open_old_folder(earlier_board)
  expect store.archived(1)?.status == :canceled

  var bench = Bench { board: store.board, now: hour(200) }
  expect bench.status(2) is :canceled and bench.status(3) == :filled("bo")
  expect bench.send() == ""
  bench.wait(30s)
  expect bench.send() == "offer 4 ann"
}

// The release whose layout is in saved/0005 wrote this. Ann has opening 1, on 3 March 2031, and a
// rota shift on the 4th. Bo hasn't been told that his cover, opening 2, is canceled.
const board_before_sick_calls: [u8] = embed "golden/0005/board"

test "a folder from before sick calls still opens, with its reasons and its notices" {
  var bench = old_bench(board_before_sick_calls)
  expect bench.status(1) == :filled("ann")
  expect bench.board.openings[2].history.any(it => it.event is :skipped("ann", :too_little_rest(_)))
  expect bench.send() == "canceled 2 bo"
}

// The release whose layout is in saved/0006 wrote this. Ann's rota shift on 4 March 2031 has been
// released as opening 1, and Bo hasn't been told that it's his.
const board_before_moves: [u8] = embed "golden/0006/board"

test "a folder from before moves still opens, with its released shift and its notice" {
  var bench = old_bench(board_before_moves)
  shift = bench.board.ward.staff["ann"].shifts[0]
  expect bench.send() == "chosen 1 bo"
  if each(false, true) {
    bench.board.move(1, Span { ..shift, start: shift.start + 2h }, bench.now)
  }

  expect sick_calls.come_back(edit bench.board, "ann", bench.now) == [:still_released(shift, 1)]
}

// The release whose layout is in saved/0007 wrote this. Ann took opening 1, for 10 March 2031, and
// was told of its move to the 12th. She hasn't heard that it went to the 13th and was canceled, and
// Bo hasn't heard that it was filled.
const board_before_last_sent: [u8] = embed "golden/0007/board"

test "a folder that didn't keep what was sent still opens, and its notices name the right days" {
  Bench { board, now } = old_bench(board_before_last_sent)
  notices = board.outbox.messages.filter(it => board.is_wanted(it, now))
  expect notices.map(
    it => letters.write(board, it, Zone.new_utc()).text.replace(" Mar 2031 07:00 to 19:30", "")
  )
    == [
      "You are not working nurse, Mon 10. The offer has closed.",
      "Canceled: cover is no longer needed for nurse, Thu 13. It was moved from Wed 12.",
    ]
}
