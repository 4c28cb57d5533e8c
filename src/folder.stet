// A folder that's held open, so that it's still the same one if it's renamed, or if another takes
// its name.
import file_details
import io

pub type Folder { pub readonly path: Path, handle: io.Folder }

pub fn Folder.open(path: Path) -> Folder { Folder { path, handle: io.Folder.open_to_edit(path) } }

pub fn Folder.lock(self) -> io.Lock { @handle.lock(wait: 100ms) }

// Whether the path that it was opened by is known to lead to it still.
pub fn Folder.is_at_path(self) -> Bool {
  (named, held) = (io.stat(@path), @handle.stat()) catch _ { return false }
  named is some(first) and held is some(second) and first.is_same_file(second)
}

pub fn Folder.read(self, name: Str) -> List<u8> { @handle.read(@followed(name)) }

pub fn Folder.save(self, name: Str, text: Str) { @handle.save(@followed(name), text) }

pub fn Folder.rename_new(self, from: Str, to: Str) { @handle.rename_new(from, to) }

pub fn Folder.remove(self, name: Str) { @handle.remove(name) }

// A handle follows no links, and a file may be a link to another in the folder.
fn Folder.followed(self, name: Str) -> Text {
  is_link = @handle.stat(name) is some(found) and found.kind is :link
  if not is_link or not @is_at_path() { return name }

  // Resolving the link itself fails if its file is missing, and a save should then make that file.
  target = file_details.link_target_in(@handle, name).utf8_lossy()
  start = if target.starts_with("/") { name } else { target[..] }
  file_details.resolve_inside_text(@path, start, :follow) catch e {
    fail @handle.error(name, e.reason)
  }
}
