// Sets who may use a new copy or timeline, so that it's no more open than what it stands for.
import file_details
import io
import system { OpenFile }
import unix { FileControl }
import ./access { Access, acl_attribute }
import ./refusal { NotWritten }

// Gives a new file or folder the group and the ACL of its `model`, where it can, and as much of the
// `usual` mode as lets nobody do more than there. Returns whether that changed anything.
pub fn pass_on(model: Access, usual: Access, file: OpenFile, name: Str) -> Bool {
  claim if succeeds {
    last Access.narrowed_to(_, limit) returned safe
      and limit == model
      and set_mode(wanted: safe) returned _
  }

  was = Access.of(file, name)
  {
    if was.group != model.group and model.depends_on_group() {
      file_details.set_metadata(file, group: model.group)
    }

    // An empty one removes the ACL that the file got from its folder.
    if was.grants != model.grants
        and FileControl.set_attribute(file, acl_attribute, model.acl) is :failed(reason) {
      fail io.Error { path: name, reason }
    }
  } catch e {
    // The user may not be in that group, and the disk may have no ACLs or not know the ids.
    if e.reason is not (:denied | :unsupported | :invalid | :too_large) {
      fail io.Error { path: name, reason: e.reason }
    }
  }

  wanted = Access.of(file, name).with_mode_of(usual).narrowed_to(model)
  set_mode(wanted, file, name)
  wanted != was
}

// Some disks, such as exFAT, ignore modes without a word, so this reads it back.
pub fn set_mode(wanted: Access, file: OpenFile, name: Str) {
  if file_details.metadata_of(file).mode == wanted.mode() { return }
  file_details.set_metadata(file, mode: wanted.mode()) catch e {
    if e.reason is not (:denied | :unsupported) { fail io.Error { path: name, reason: e.reason } }
  }

  if (file_details.metadata_of(file).mode & ~wanted.mode() & 0o077) != 0 {
    fail NotWritten { message: "{name} has to be private, and this disk can't keep it so" }
  }
}
