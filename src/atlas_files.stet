// Saves an atlas's picture and its JSON.
import io
import system { Setting }

pub fn save(name: Setting, picture: [u8], description: [u8]) {
  claim never uses files except [io.save]

  // It saves the picture, and then the JSON only if that worked.
  claim before io.save(path, _, _) {
    if io.save.calls.size == 0 {
      identical(path, picture_path(name))
    } else {
      identical(path, json_path(name)) and io.save returned _
    }
  }

  claim if succeeds { io.save.calls.size == 2 and io.save never failed }

  io.save(picture_path(name), picture)
  io.save(json_path(name), description)
}

fn picture_path(name: Setting) -> Path { "{name}.ppm" }

fn json_path(name: Setting) -> Path { "{name}.json" }
