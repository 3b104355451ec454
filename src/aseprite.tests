import ./chalk
import ./picture { Picture }

// Every number in this atlas is different, so that none can stand in for another.
fn made_up_atlas() -> Atlas {
  Atlas {
    picture: Picture(1024, 7, chalk.slate),
    boxes: List.filled_by(192, i => Rect { x: 1000 + i, y: 2000 + i, w: 3000 + i, h: 4000 + i }),
    places: List.filled_by(192, i => Rect { x: 5000 + i, y: 6000 + i, w: 7000 + i, h: 8000 + i }),
  }
}

// Each row's name, duration and speed, and whether it plays once.
const rows: List<(Text, Int, Int, Bool)> = [
  ("mirror", 167, 0, true),
  ("walk_down", 83, 2, false),
  ("walk_left", 83, 2, false),
  ("walk_right", 83, 2, false),
  ("walk_up", 83, 2, false),
  ("run_down", 83, 4, false),
  ("run_left", 83, 4, false),
  ("run_right", 83, 4, false),
  ("run_up", 83, 4, false),
  ("comb_over", 167, 0, true),
  ("hat", 167, 0, true),
  ("barber", 83, 0, false),
  ("stand_down", 167, 0, false),
  ("stand_left", 167, 0, false),
  ("stand_right", 167, 0, false),
  ("stand_up", 167, 0, false),
]

// These lines are written with ' for ", and < and > for braces.
fn as_json(text: Str) -> Text { text.replace("'", `"`).replace("<", `{`).replace(">", `}`) }

test "the whole description, word for word" {
  var frames = List<Text>(), tags = List<Text>()
  for row, (name, duration, speed, plays_once) in rows {
    for number in 0..12 {
      i = row * 12 + number
      frames.push(
        "<'filename':'{name}_{number}',"
          + "'frame':<'x':{5000 + i},'y':{6000 + i},'w':{7000 + i},'h':{8000 + i}>,"
          + "'rotated':false,'trimmed':true,"
          + "'spriteSourceSize':<'x':{1000 + i},'y':{2000 + i},'w':{3000 + i},'h':{4000 + i}>,"
          + "'sourceSize':<'w':128,'h':104>,'duration':{duration}>"
      )
    }

    tags.push(
      "<'name':'{name}','from':{row * 12},'to':{row * 12 + 11},'direction':'forward',"
        + "'speed':{speed}{if plays_once { ",'repeat':'1'" } else { "" }}>"
    )
  }

  expected = "<'frames':[{frames.join(",")}],'meta':<'image':'tower.ppm','size':<'w':1024,'h':7>,"
    + "'background':'#252d33','anchor':<'x':64,'y':98>,'frameTags':[{tags.join(",")}],"
    + "'customer':<'seed':'9','cut':40,'name':'MR YILMAZ','style':'THE CHIMNEYS',"
    + "'verdict':'LISTS TO STARBOARD'>>>\n"
  victim = customer.visit(9, 40)
  expect describe(made_up_atlas(), victim, "tower.ppm", background.default) == as_json(expected)
  expect describe(made_up_atlas(), victim, "tower.ppm", Background { pixel: [0, 128, 255] })
    == as_json(expected).replace("#252d33", "#0080ff")
}

test "any picture's name and any seed read back" (image: Text, seed: Int) {
  description =
    json.parse(describe(made_up_atlas(), customer.visit(seed, 0), image, background.default))
  expect description.at("meta").at("image").text() == image
  expect description.at("meta").at("customer").at("seed").text() == "{seed}"
}
