// Saves an atlas's picture and its JSON, so that a game never finds them from different runs.
//
// Two files can't be replaced in one step. So both are first written as drafts, under hidden names,
// and the JSON is kept empty while they take their places, since no game will load an empty one.
// `replace_pair` has the steps, in order.
import file_changes
import file_details
import io
import system { Setting }

pub fn save(name: Setting, picture: [u8], description: [u8]) {
  // It changes no other file.
  claim never uses files except [
    files.read,
    file_details.with_parent,
    io.Folder.lock,
    io.lock,
    file_changes.save_by_writer,
    file_changes.Writer.add,
    file_changes.Writer.sync,
    io.save,
    io.remove,
  ]

  claim before file_changes.save_by_writer(path, _, _) { is_in_pair(path, name) }
  claim before io.save(path, _, _) { is_in_pair(path, name) }
  claim before io.remove(path, _) {
    any file_details.resolve_link(link) returned real {
      identical(link, json_path(name)) and identical(path, real)
    }
  }

  // Neither file is replaced out of turn, and the new JSON isn't saved without the picture.
  claim before replace_pair(_, _, _) { wait_for_turn returned _ }
  claim was_saved(picture_path(name), picture) or with_draft never returned :put_in_place
  claim if succeeds {
    was_saved(picture_path(name), picture) and was_saved(json_path(name), description)
  }

  // The JSON's folder and the JSON are tried first, but if the picture can't be saved either,
  // that's the file to name. So each failure gives the picture a chance to fail in its place.
  _turn = wait_for_turn(name) catch e {
    rehearse_save(picture_path(name), picture)
    fail io.error(json_path(name), e.reason)
  }

  replace_pair(name, picture, description) catch e {
    rehearse_save(picture_path(name), picture)
    fail e
  }
}

pub fn can_name_files(name: Setting) -> Bool { not last_name(name.path_text()).is_empty() }

// What the JSON calls the picture.
pub fn picture_name(name: Setting) -> Text { last_name(picture_path(name).display()) }

// What follows a path's folders, with the characters that were typed and not std's escapes.
fn last_name(path: Str) -> Text {
  typed = system.raw_name_bytes(path).utf8_lossy()
  (before, after) = typed.cut_last('/')
  after else before
}

fn picture_path(name: Setting) -> Path { "{name}.ppm" }

fn json_path(name: Setting) -> Path { "{name}.json" }

// Where the JSON is kept, if its name is a link.
fn real_json_path(name: Setting) -> Path { file_details.resolve_link(json_path(name)) }

spec fn is_in_pair(path: Path, name: Setting) -> Bool {
  identical(path, picture_path(name)) or identical(path, json_path(name))
}

spec fn was_saved(file: Path, bytes: [u8]) -> Bool {
  any with_draft(path, contents, _) returned :put_in_place {
    identical(path, file) and contents == bytes
  }
}

// Runs take turns by locking the JSON's folder, which leaves no file behind. Where that can't be
// locked, as when it can't be read, they lock the root.
fn wait_for_turn(name: Setting) -> io.Lock {
  file_details.with_parent(real_json_path(name), (folder, _) => folder.lock()) catch e {
    if e.reason is not :denied | :unsupported { fail e }
    io.lock("/")
  }
}

// A game finds the old pair until step 3, then an empty JSON, and the new pair after step 5.
fn replace_pair(name: Setting, picture: [u8], description: [u8]) {
  // The same claim on `save` is proved from this one.
  claim was_saved(picture_path(name), picture) or with_draft never returned :put_in_place

  // 1. Write a draft of the JSON.
  _ = with_draft(json_path(name), description, () => {
    before = look_at_pair(name)

    // 2. Write a draft of the picture. A lack of room for either has now shown, with no harm done.
    _ = with_draft(picture_path(name), picture, () => {
      // 3. Empty the JSON. It isn't removed, so that it still has its mode if this run is stopped.
      // A missing one is emptied too, which clears away the draft of a run that was stopped here.
      io.save(json_path(name), [])

      // 4. Replace the picture.
      :put_in_place
    }) catch e {
      undo_emptying(name, before)
      fail e
    }

    // 5. Replace the empty JSON.
    :put_in_place
  })
}

// How the files were before step 3. There's no `json_text` unless that's a file that may be read.
data OldPair { picture: io.Stat?, json: io.Stat?, json_text: List<u8>? }

fn look_at_pair(name: Setting) -> OldPair {
  (picture, json) = (io.stat(picture_path(name)), io.stat(json_path(name)))
  json_text = if json?.kind == :file { read_if_allowed(json_path(name)) } else { none }
  OldPair { picture, json, json_text }
}

fn read_if_allowed(path: Path) -> List<u8>? {
  io.read(path) catch io.Error { reason: :denied, .. } { none }
}

// Undoes step 3, unless the picture that the old JSON describes has gone. A save can fail after it
// has replaced its file, so only the files can say how far the steps got.
fn undo_emptying(name: Setting, before: OldPair) {
  if io.stat(picture_path(name)) != before.picture { return }  // Step 4 was done.
  if io.stat(json_path(name)) == before.json { return }        // Step 3 wasn't.

  if before.json is none { io.remove(real_json_path(name)) }  // A link to it stays.
  if before.json_text is some(text) { io.save(json_path(name), text) }
}

// Fails as a save would, but leaves the file as it was. It writes all of a draft, since nothing
// less shows whether there's room.
fn rehearse_save(path: Path, contents: [u8]) {
  claim with_draft never returned :put_in_place
  claim file_changes.save_by_writer never returned _

  _ = with_draft(path, contents, () => :discard)
}

// What becomes of a draft.
type Fate = put_in_place | discard

type Discarded {}

// Writes all of `contents` to the disk, under a hidden name beside `path`. Then it calls `next`,
// which says what to do with that draft. If `next` fails, the draft is discarded.
fn with_draft(path: Path, contents: [u8], next: fn() -> Fate fails io.Error) -> Fate {
  // A device has nothing to replace, so a link to /dev/null is written directly.
  if io.stat(path)?.kind == :char_device {
    io.save(path, contents)
    return next()
  }

  // std puts the draft in place when this closure returns, and only a failure stops it.
  file_changes.save_by_writer(path, draft => {
    draft.add(contents)
    draft.sync()
    if next() == :discard { fail Discarded {} }
  }) catch Discarded(_) {
    return :discard
  }

  :put_in_place
}
