// Keeps the board on disk. A change takes effect only once it's saved, so nothing that anyone is
// told can be lost afterward.
import bytes
import error
import io
import ./board { Board }

pub type Store { folder: Path, pub readonly board: Board }

pub fn Store.open(folder: Path) -> Store {
  path: Path = "{folder}/board"
  var board = Board.new()
  if io.exists(path) {
    board =
      bytes.try_decode<Board>(io.read(path)) else fail error.other("the saved board is damaged")
  }

  // The last run may have been killed before its save was safe from a power cut.
  save(folder, board)
  Store { folder, board }
}

fn save(folder: Path, board: Board) { io.save_private("{folder}/board", bytes.encode(board)) }

pub fn Store.change<R: Owned>(edit self, update: fn(edit Board) -> R) -> R {
  var next = copy @board
  answer = update(edit next)
  if next != @board {
    save(@folder, next)
    @board = next
  }

  answer
}
