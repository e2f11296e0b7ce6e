// A deployment folder in memory, for the tests of other modules.

import glue
import grants
import ./deployment { Deployment, FileId, FileType, Listed, Release }
import ./survey { survey }
import ./tree { Tree }

data Item { path: Text, file_type: FileType, target: Text = "", is_denied: Bool }

pub type FakeDeployment { items: List<Item> }

// Each line is "file", "folder/" or "link -> target". One that starts with "!" can't be read.
pub fn deployment_of(lines: [Text]) -> FakeDeployment {
  FakeDeployment { items: lines.map(line => parse_item(line)) }
}

// Only the C code can make a Release, so call this outside the fake, which ignores it.
pub fn any_release() -> Release { Deployment.enter(grants.readable("testdata/release")) }

pub fn tree_of(lines: [Text]) -> Tree {
  release = any_release()
  with Deployment = deployment_of(lines) { survey(release) }
}

fn parse_item(line: Str) -> Item {
  is_denied = line.starts_with("!")
  (path, arrow_target) = line.trim_prefix("!").cut_text(" -> ")
  if arrow_target is some(target) { return Item { path, file_type: :link, target, is_denied } }
  file_type: FileType = if path.ends_with("/") { :folder } else { :other }
  Item { path: path.trim_suffix("/"), file_type, is_denied }
}

fn FakeDeployment.check_access(self, path: [u8]) {
  if @items.any(item => item.is_denied and item.path.bytes == path) {
    fail glue.LibraryError { message: "Permission denied" }
  }
}

pub FakeDeployment is Deployment {
  fn enter(self, _folder: grants.Readable) -> Release { panic("use `any_release`") }

  fn list(self, _release: Release, path: [u8]) -> List<Listed> {
    @check_access(path)
    prefix = if path.is_empty() { List<u8>() } else { concat([path, "/"]) }
    @items.filter_map(item => {
      name = try item.path.bytes.strip_prefix(prefix)
      if name.is_empty() or name.has('/') { return none }
      Listed { name, file_type: item.file_type }
    })
  }

  fn read_link(self, _release: Release, path: [u8], buffer_size: Size) -> List<u8> {
    @check_access(path)
    link = @items.first_where(item => item.path.bytes == path) else panic("it was listed")
    link.target.bytes.first_items(buffer_size)
  }

  fn identify(self, _release: Release, _path: [u8]) -> FileId { panic("a survey doesn't ask") }

  fn is_deleted(self, _release: Release) -> Bool { false }
}
