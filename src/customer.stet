// Who sat down in the chair, which is up to the seed, and how he got up, which is up to the power.
import random { Rng }
import ./balance { Lean }
import ./hair { Haircut, Hairdo, Seconds }
import ./styles { Style }

// The lengths of his legs and back, and the radii of the rest, in pixels.
pub table Physique | legs: F32 | back: F32 | belly: F32 | chest: F32 | limbs: F32 {
  beanpole         | 21        | 15        | 4.2        | 4.4        | 1.7
  barrel           | 14        | 15        | 9.5        | 7.5        | 2.5
  strongman        | 16        | 17        | 5          | 8.6        | 2.8
  pear             | 16        | 16        | 8.4        | 4.8        | 2.1
  titch            | 13        | 11        | 5.6        | 5.2        | 2
}

pub table Nose | radius: F32 | length: F32 {
  button       | 1.7         | 0.8
  bulb         | 2.6         | 1.4
  beak         | 1.8         | 3.4
}

pub type Hat = bowler | topper | boater | bobble

// A stick of chalk, as 0xrrggbb. It has enough green that its faintest stroke shows on the slate.
pub type Stick = u32 where it <= 0xffffff and ((it >> 8) & 255) >= 0x60

pub data Colours { hair: Stick, skin: Stick, shirt: Stick, trousers: Stick, hat: Stick }

pub data Looks {
  physique: Physique,
  nose: Nose,
  hat: Hat,
  has_moustache: Bool,
  has_stripes: Bool,
  colours: Colours,
}

pub data Customer { name: Text, looks: Looks, style: Style, hairdo: Hairdo }

pub data Victim { seed: Int, cut: Seconds, customer: Customer, haircut: Haircut, lean: Lean }

pub fn Victim.is_uncut(self) -> Bool { @haircut.shaved.is_empty() }

pub fn visit(seed: Int, cut: Seconds) -> Victim uses nothing {
  claim result.haircut.shaved + result.haircut.remaining == result.customer.hairdo.locks
  claim result.lean == balance.lean_under(result.haircut.remaining)

  customer = walk_in(seed)
  haircut = customer.hairdo.clip(cut)
  Victim { seed, cut, lean: balance.lean_under(haircut.remaining), customer, haircut }
}

pub proof fn a_later_cut_only_removes_hair(seed: Int, earlier: Seconds, later: Seconds) {
  require earlier < later

  claim if visit(seed, earlier) returns first and visit(seed, later) returns second {
    second.customer == first.customer
      and second.haircut.remaining.size < first.haircut.remaining.size
      and every lock in second.haircut.remaining { first.haircut.remaining.has(lock) }
  }
}

const surnames: List<Text> = [
  "ABARA", "BIANCHI", "CRUMB", "DLAMINI", "ESPOSITO", "FENWICK", "GUPTA", "HADDAD", "IVANOV",
  "JELLICOE", "KOWALSKI", "LINDQVIST", "MBEKI", "NAKAMURA", "OKAFOR", "PLUMTREE", "QUIGLEY",
  "RAMOS", "SANTOSO", "TRAN", "UNDERHILL", "VARGAS", "WIGMORE", "YILMAZ",
]

const skin_colours: [Stick] = [0xf6cfb2, 0xeab891, 0xd59e74, 0xb98260, 0x9d6c52]

// These go around the colour wheel, so that those far apart in the list stand out from each other.
const bright_colours: [Stick] = [
  0xf0786e, 0xf79d4d, 0xf3d765, 0x9ed67f, 0x6ed3c4, 0x7db5f2, 0xb79bf0, 0xf291c4,
]

const trouser_colours: [Stick] = [0x7f9cc9, 0xb3a584, 0x9aa6ad, 0xb2869b, 0x86ab94]

fn walk_in(seed: Int) -> Customer {
  var rng = random.new(seed)
  style = pick(edit rng, Style.all)
  looks = Looks {
    physique: pick(edit rng, Physique.all),
    nose: pick(edit rng, Nose.all),
    has_moustache: rng.chance(0.35),
    has_stripes: rng.chance(0.5),
    colours: pick_colours(edit rng),
    hat: pick(edit rng, Hat.all),
  }

  Customer {
    name: "MR {pick(edit rng, surnames)}",
    looks,
    style,
    hairdo: styles.grow(style, edit rng),
  }
}

fn pick_colours(edit rng: Rng) -> Colours {
  count = bright_colours.size
  hair = rng.below(count)
  Colours {
    hair: bright_colours[hair],
    skin: pick(edit rng, skin_colours),
    shirt: bright_colours[(hair + rng.between(2, 4)) % count],
    trousers: pick(edit rng, trouser_colours),
    hat: bright_colours[(hair + rng.between(5, 6)) % count],
  }
}

fn pick<T: Copy>(edit rng: Rng, choices: [T]) -> T {
  rng.choice(choices) else panic("there's something to pick")
}
