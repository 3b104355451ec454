// Saves an atlas's picture and its JSON, so that a game never finds them from different runs.
//
// Two files can't be replaced in one step. So both are first written under hidden names, and then
// the JSON is emptied, the picture is replaced, and the new JSON takes its place.
import file_changes
import file_details
import io
import system { Setting }

pub fn save(name: Setting, picture: [u8], description: [u8]) {
  // It changes no other file.
  claim never uses files except [
    files.read,
    file_details.with_parent,
    io.Folder.lock,
    io.lock,
    file_changes.save_by_writer,
    file_changes.Writer.add,
    file_changes.Writer.sync,
    io.save,
    io.remove,
  ]

  claim before file_changes.save_by_writer(path, _, _) { is_in_pair(path, name) }
  claim before io.save(path, _, _) { is_in_pair(path, name) }
  claim before io.remove(path, _) {
    any file_details.resolve_link(link) returned real {
      identical(link, json_path(name)) and identical(path, real)
    }
  }

  // The picture isn't replaced out of turn, and the new JSON isn't saved without it.
  claim before replace_picture(_, _) { wait_for_turn returned _ }
  claim was_saved(picture_path(name), picture) or save_after never returned _
  claim if succeeds {
    was_saved(picture_path(name), picture) and was_saved(json_path(name), description)
  }

  _turn = wait_for_turn(name) catch e {
    fail failure_to_report(name, picture, io.error(json_path(name), e.reason))
  }

  save_after(json_path(name), description, () => replace_picture(name, picture)) catch e {
    fail failure_to_report(name, picture, e)
  }
}

fn picture_path(name: Setting) -> Path { "{name}.ppm" }

fn json_path(name: Setting) -> Path { "{name}.json" }

spec fn is_in_pair(path: Path, name: Setting) -> Bool {
  identical(path, picture_path(name)) or identical(path, json_path(name))
}

spec fn was_saved(file: Path, bytes: [u8]) -> Bool {
  any save_after(path, contents, _) returned _ { identical(path, file) and contents == bytes }
}

// Where the JSON is kept, if its name is a link.
fn real_json_path(name: Setting) -> Path { file_details.resolve_link(json_path(name)) }

// Runs take turns by locking the JSON's folder, which leaves no file behind. Where that can't be
// locked, as when it can't be read, they lock the root.
fn wait_for_turn(name: Setting) -> io.Lock {
  file_details.with_parent(real_json_path(name), (folder, _) => folder.lock()) catch e {
    if e.reason is not :denied | :unsupported { fail e }
    io.lock("/")
  }
}

// Replaces the picture and leaves the JSON empty, or else leaves both as they were. The JSON is
// emptied and not removed, so that it still has its mode if this run is stopped. That's done even
// if it's missing, to clear away the hidden file of a run that was stopped at the same step.
fn replace_picture(name: Setting, picture: [u8]) {
  (old_picture, old_json) = (io.stat(picture_path(name)), io.stat(json_path(name)))
  old_text = if old_json?.kind == :file { read_if_allowed(json_path(name)) } else { none }
  save_after(picture_path(name), picture, () => io.save(json_path(name), [])) catch e {
    // A save can fail once it has replaced its file, so only the files can say what happened.
    if io.stat(picture_path(name)) == old_picture and io.stat(json_path(name)) != old_json {
      if old_json is none { io.remove(real_json_path(name)) }
      if old_text is some(text) { io.save(json_path(name), text) }
    }

    fail e
  }
}

fn read_if_allowed(path: Path) -> List<u8>? {
  io.read(path) catch io.Error { reason: :denied, .. } { none }
}

// Saves a file, but calls `last_step` between writing all of it and putting it in place. If that
// fails, the file stays as it was.
fn save_after(path: Path, contents: [u8], last_step: fn() fails io.Error) {
  if io.stat(path)?.kind == :char_device {  // A link to /dev/null has nothing to replace.
    io.save(path, contents)
    return last_step()
  }

  file_changes.save_by_writer(path, draft => {
    draft.add(contents)
    draft.sync()
    last_step()
  })
}

// The JSON is tried first, but if the picture can't be saved either, that's the one to name.
fn failure_to_report(name: Setting, picture: [u8], failure: io.Error) -> io.Error {
  save_after(picture_path(name), picture, () => fail failure) catch e { return e }
  failure
}
