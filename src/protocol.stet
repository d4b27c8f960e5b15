// What goes over the socket: one line of JSON with a request, and then one with its reply.
import json { Json }

pub const max_request_bytes = 64 << 20

pub fn socket_path(folder: Path) -> Path { "{folder}/socket" }

pub type Request =
  | load(Load)
  | post(Post)
  | move(Move)
  | cancel(About)
  | sick(Sick)
  | back(Back)
  | accept(From)
  | decline(From)
  | list
  | show(About)
  | rotation

pub Request is Json { tag = :member("do") }

pub data Load { ward_file: Text }  // This is the file's text, and not its name.
pub data Post { role: Text, start: Text, end: Text, note: Text?, another: Bool = false }
pub data Move { opening: Int, start: Text, end: Text }
pub data Sick { name: Text, start: Text, end: Text }
pub data Back { name: Text }
pub data About { opening: Int }
pub data From { opening: Int, name: Text }

pub table Result | exit_code: u8 {
  done           | 0
  chosen         | 0
  pending        | 0
  refused        | 1
  invalid        | 2
  failed         | 3
}

pub data Reply is Json { result: Result, text: Text, opening: Int? = none }
