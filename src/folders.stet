// The daemon's own folder. It's kept open and locked, so a save can't land in another folder that
// has taken its name, where another daemon may be running.
import error
import file_details
import io

const private_file_mode = 0o600
const private_folder_mode = 0o700

pub type Folder { path: Path, held: io.Folder, lock: io.Lock, lock_file: io.File }

// The daemon has to stop, since what it knows may be out of date.
pub data Replaced {}

pub Replaced is Shown {
  fn text(self) -> LogLine { "the folder has been replaced, so this daemon has stopped" }
}

// The system releases both locks however this process ends, so they're never left stale. The
// folder's can't be deleted, and the file's also keeps out earlier releases and other machines.
pub fn Folder.open(path: Path) -> Folder {
  io.make_private_folders(path)
  held = io.Folder.open_to_edit(path)
  {
    lock = held.lock(0s)
    lock_file = held.open_to_write("lock", mode: private_file_mode, durable: false)
    lock_file.lock(0s)
    Folder { path, held, lock, lock_file }
  } catch io.Error { reason: :busy, .. } {
    fail error.other("another daemon is using this folder")
  }
}

// A folder that's only missing may be put back, so that's a failure of the disk. One with another
// lock file has had its contents replaced.
pub fn Folder.check_in_place(self) {
  found = io.stat(@path) else fail io.error(@path, :missing)
  if @held.stat()?.is_same_file(found) != true { fail Replaced {} }

  locked = @lock_file.stat()
  if io.stat("{@path}/lock") is some(other) and not other.is_same_file(locked) { fail Replaced {} }
}

pub fn Folder.read(self, name: Str) -> List<u8>? {
  @held.read(name) catch io.Error { reason: :missing, .. } { return none }
}

pub fn Folder.damaged(self, name: Str) -> io.Error { @held.error(name, :invalid) }

pub fn Folder.save(self, name: Str, contents: [u8]) {
  claim before io.Folder.save(_, _, _, _, _) { Folder.check_in_place returned _ }

  @check_in_place()

  // A save keeps the old file's mode, which may be wider if it was restored from a copy.
  if @held.exists(name) { file_details.set_metadata(@held, name, private_file_mode) }
  @held.save(name, contents, private_file_mode)

  // A copy that was made during the save may not have it, so nobody may be told that it's done.
  @check_in_place()
}

pub fn Folder.make_subfolder(self, name: Str) {
  @check_in_place()
  @held.make_folders(name, private_folder_mode)
}
