// Which kinds of number a folder may hold. An approval covers everything below its folder.
import file_details
import io
import unix { Metadata }
import ./rules { InvalidRules, Rules }

data Approval { kind: Size, path: Path, folder: Metadata }

pub type Approvals { list: List<Approval> }

spec fn has_approval(list: [Approval], kind: Int, path: Path) -> Bool {
  any approval in list { approval.kind == kind and approval.path == path }
}

spec fn Approval.is_from(self, rules: Rules) -> Bool {
  rules.kinds.get(@kind) is some(kind)
    and kind.approved.has(@path)
    and any folder_metadata(path) returned folder { path == @path and folder == @folder }
}

// A missing folder is refused, since a misspelled one would put the real one on the cleanup list.
pub fn Approvals.look_up(rules: Rules) -> Approvals {
  // Each folder in the rules is approved for its own kind, and no other folder is.
  claim if succeeds {
    every index, kind in rules.kinds {
      every path in kind.approved { has_approval(result.list, index, path) }
    }
  }

  claim if succeeds {
    every approval in result.list { approval.is_from(rules) }
  }

  var list = List<Approval>()
  for index, kind in rules.kinds {
    for at, path in kind.approved {
      folder = folder_metadata(path) catch e {
        fail InvalidRules { message: "kinds[{index}].approved[{at}] can't be used: {e.reason}" }
      }

      list.push(Approval { kind: index, path, folder })
    }
  }

  Approvals { list }
}

// The operator chose this path, so it may be a link.
pub fn folder_metadata(path: Path) -> Metadata {
  metadata = file_details.metadata(path, follow: true) else fail io.error(path, :missing)
  if metadata.kind is not :folder { fail io.error(path, :not_folder) }
  metadata
}

// Returns the kinds allowed in a folder whose parent allows `inherited`. Folders are compared by
// device and inode, so neither a similar name nor another path to the same folder misleads it.
pub fn Approvals.kinds_in(self, folder: Metadata, inherited: Set<Size>) -> Set<Size> {
  claim every kind: Size {
    result.has(kind)
      == (inherited.has(kind) or any approval in @list {
        approval.kind == kind
          and approval.folder.device == folder.device
          and approval.folder.inode == folder.inode
      })
  }

  var kinds = copy inherited
  for approval in @list {
    if approval.folder.is_same_file(folder) { kinds.add(approval.kind) }
  }

  kinds
}

// A survey may start somewhere below an approved folder.
pub fn Approvals.kinds_above(self, root: Path) -> Set<Size> {
  claim if succeeds {
    every approval in @list {
      result.has(approval.kind) or io.is_within(root, approval.path) returned false
    }
  }

  claim if succeeds {
    every kind in result {
      any approval in @list {
        approval.kind == kind and io.is_within(root, approval.path) returned true
      }
    }
  }

  var kinds = Set<Size>()
  for approval in @list {
    if io.is_within(root, approval.path) { kinds.add(approval.kind) }
  }

  kinds
}
