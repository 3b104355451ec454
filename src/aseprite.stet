// Describes an atlas to a game engine, in JSON that's laid out like Aseprite's.
import json { Json }
import ./atlas { Atlas }
import ./background { Background }
import ./board
import ./canvas
import ./customer { Victim }
import ./packing { Rect }
import ./pose { frame_count }
import ./sheet { Row }

data Description { frames: List<Frame>, meta: Meta }

data Frame {
  filename: Text,
  frame: Rect,
  rotated: Bool,
  trimmed: Bool,
  sprite_source_size: Rect,
  source_size: Extent,
  duration: Int,
}

data Meta {
  image: Text,
  size: Extent,
  background: Background,
  anchor: Point,
  frame_tags: List<Tag>,
  customer: Bill,
}

data Extent { w: Int, h: Int }
data Point { x: Int, y: Int }
data Tag { name: Text, from: Int, to: Int, direction: Text, speed: Int, repeat: Text? }

// What the chalkboard's footer says. The seed is in quotes, since engines round long numbers.
data Bill { seed: json.QuotedInt, cut: Int, name: Text, style: Text, verdict: Text }

Description is Json
Frame is Json { casing = :camel }
Meta is Json { casing = :camel }

// `image` is the name of the picture's file, and `colour` is its background.
pub fn describe(packed: Atlas, victim: Victim, image: Str, colour: Background) -> Text
    uses nothing {
  frames = List.filled_by(packed.boxes.size, cell => frame_of(packed, cell))
  meta = Meta {
    image,
    size: Extent { w: packed.picture.width, h: packed.picture.height },
    background: colour,
    anchor: Point { x: canvas.width / 2, y: canvas.ground },
    frame_tags: Row.all.map(tag_of),
    customer: bill_of(victim),
  }

  "{json.encode(Description { frames, meta })}\n"
}

fn frame_of(packed: Atlas, cell: Int) -> Frame {
  row = Row.all[cell / frame_count]
  Frame {
    filename: "{row.name}_{cell % frame_count}",
    frame: packed.places[cell],
    rotated: false,
    trimmed: true,
    sprite_source_size: packed.boxes[cell],
    source_size: Extent { w: canvas.width, h: canvas.height },
    duration: row.milliseconds,
  }
}

fn tag_of(row: Row) -> Tag {
  first = Int(row) * frame_count
  Tag {
    name: row.name,
    from: first,
    to: first + frame_count - 1,
    direction: "forward",
    speed: row.speed,
    repeat: if row.loops { none } else { "1" },
  }
}

fn bill_of(victim: Victim) -> Bill {
  Bill {
    seed: json.QuotedInt(victim.seed),
    cut: victim.cut,
    name: victim.customer.name,
    style: victim.customer.style.title,
    verdict: board.verdict(victim.lean),
  }
}
