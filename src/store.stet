// Keeps the board on disk. A change takes effect only once it's saved, so nothing that anyone is
// told can be lost afterward.
import bytes
import crc
import error
import io
import ./board { Board }
import ./openings { Opening }

pub type Store {
  folder: Path,
  pub readonly board: Board,
  is_file_in_doubt: Bool = false,  // A save that fails may still have replaced the file.
}

pub fn Store.open(folder: Path) -> Store {
  path: Path = "{folder}/board"
  var board = Board.new()
  if io.exists(path) {
    saved = io.read(path)
    board = bytes.try_decode<Board>(without_checksum(saved))
      else fail error.other("the saved board is damaged")
  }

  // The last run may have been killed before its save was safe from a power cut.
  save(folder, board)
  Store { folder, board }
}

fn save(folder: Path, board: Board) {
  claim if succeeds { io.save_private returned _ }

  io.save_private("{folder}/board", with_checksum(bytes.encode(board)))
}

pub fn Store.change<R: Owned>(edit self, update: fn(edit Board) -> R) -> R {
  claim if @board != old @board { io.save_private returned _ }
  claim if @board != old @board { last save(_, saved) returned _ and identical(saved, @board) }
  claim if fails { identical(@board, old @board) }

  // Once a save has failed, nothing succeeds until the board in use has been saved over it.
  claim @is_file_in_doubt == fails
  claim if succeeds and old @is_file_in_doubt {
    last save(_, saved) returned _ and identical(saved, @board)
  }

  var next = copy @board
  answer = update(edit next)
  if next != @board or @is_file_in_doubt {
    @is_file_in_doubt = true
    save(@folder, next)
    @is_file_in_doubt = false
    @board = next
  }

  answer
}

fn Store.archive_path(self, id: Int) -> Path { "{@folder}/archive/{id}" }

// Moves old openings to files of their own, since the whole board is written at each change.
pub fn Store.archive_old(edit self, now: Moment) {
  ids = @board.openings.keys().filter(id => @board.is_history(id, now))
  if ids.is_empty() { return }

  io.make_private_folders("{@folder}/archive")
  for id in ids {
    io.save_private(@archive_path(id), with_checksum(bytes.encode(@board.openings[id])))
  }

  @change((edit board) => {
    // allow(slow-guard): this is rare, and forgetting a cover too soon could cost someone their rest.
    for id in ids { board.forget(id, now) }
  })
}

pub fn Store.archived(self, id: Int) -> Opening? {
  saved = io.read(@archive_path(id)) catch io.Error { reason: :missing, .. } { return none }
  bytes.try_decode<Opening>(without_checksum(saved)) else fail io.error(@archive_path(id), :invalid)
}

fn with_checksum(contents: [u8]) -> List<u8> {
  concat([crc.crc32c(0, contents).be_bytes(), contents])
}

// A checksum that doesn't match is left on, where it stops the file from being decoded. That way a
// file from a release that wrote no checksums can still be read.
fn without_checksum(file: [u8]) -> [u8] {
  if file.size >= 4 and file.be32(0) == crc.crc32c(0, file[4..]) { file[4..] } else { file }
}
