// Keeps the board on disk. A change takes effect only once it's saved, so nothing that anyone is
// told can be lost afterward.
import bytes
import crc
import error
import io
import ./board { Board }
import ./folders { Folder }
import ./openings { Opening }

pub type Store {
  folder: Folder,
  pub readonly board: Board,
  is_file_in_doubt: Bool = false,  // A save that fails may still have replaced the file.
}

pub fn Store.open(path: Path) -> Store {
  folder = Folder.open(path)
  var board = Board.new()
  if folder.read("board") is some(saved) {
    board = bytes.try_decode<Board>(without_checksum(saved))
      else fail error.other("the saved board is damaged")
  }

  // The last run may have been killed before its save was safe from a power cut.
  save(folder, board)
  Store { folder, board }
}

fn save(folder: Folder, board: Board) {
  claim if succeeds { io.Folder.save returned _ }

  folder.save("board", with_checksum(bytes.encode(board)))
}

pub fn Store.change<R: Owned>(edit self, update: fn(edit Board) -> R) -> R {
  claim if @board != old @board { io.Folder.save returned _ }
  claim if @board != old @board { last save(_, saved) returned _ and identical(saved, @board) }
  claim if fails { identical(@board, old @board) }

  // Once a save has failed, nothing succeeds until the board in use has been saved over it.
  claim @is_file_in_doubt == fails
  claim if succeeds and old @is_file_in_doubt {
    last save(_, saved) returned _ and identical(saved, @board)
  }

  // Even a change that alters nothing fails once the folder has been replaced.
  claim if succeeds { last Folder.check_in_place returned _ }

  var next = copy @board
  answer = update(edit next)
  needs_save = next != @board or @is_file_in_doubt
  @is_file_in_doubt = true
  if needs_save {
    save(@folder, next)
    @board = next
  } else {
    @folder.check_in_place()
  }

  @is_file_in_doubt = false
  answer
}

fn archive_name(id: Int) -> Text { "archive/{id}" }

// Moves old openings to files of their own, since the whole board is written at each change.
pub fn Store.archive_old(edit self, now: Moment) {
  ids = @board.openings.keys().filter(id => @board.is_history(id, now))
  if ids.is_empty() { return }

  @folder.make_subfolder("archive")
  for id in ids {
    @folder.save(archive_name(id), with_checksum(bytes.encode(@board.openings[id])))
  }

  @change((edit board) => {
    // allow(slow-guard): this is rare, and forgetting a cover too soon could cost someone their rest.
    for id in ids { board.forget(id, now) }
  })
}

pub fn Store.archived(self, id: Int) -> Opening? {
  saved = try @folder.read(archive_name(id))
  bytes.try_decode<Opening>(without_checksum(saved)) else fail @folder.damaged(archive_name(id))
}

fn with_checksum(contents: [u8]) -> List<u8> {
  concat([crc.crc32c(0, contents).be_bytes(), contents])
}

// A checksum that doesn't match is left on, where it stops the file from being decoded. That way a
// file from a release that wrote no checksums can still be read.
fn without_checksum(file: [u8]) -> [u8] {
  if file.size >= 4 and file.be32(0) == crc.crc32c(0, file[4..]) { file[4..] } else { file }
}
