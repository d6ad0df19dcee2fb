// A slow, plain circle, written from SPEC.md. It shares no code with the service.
import json { Json }

pub type Image = moon | blossom | star | rain | snow
pub Image is Json

pub type Images = List<Image> where it.size <= 2
pub data Slip { is_long: Bool, is_autumn: Bool, images: Images }

// Positions are numbered from 1, and the odd ones are long.
const size = 8

fn place(position: Int) -> Image? {
  match position {
    4 => :moon
    7 => :blossom
    else => none
  }
}

fn needs_autumn(position: Int) -> Bool { position is 3 | 4 }

table gap(one: Image, other: Image) -> Int {
  :moon          | :moon          => 2
  :moon or :star | :moon or :star => 1
  :blossom       | :blossom       => 3
  :rain          | :rain          => 3
  :rain or :snow | :rain or :snow => 1
  _              | _              => 0
}

// The same plan, as the leader would send it.
pub const plan: Str = `{"positions":[{"length":"long"},{"length":"short"},`
  + `{"length":"long","seasons":["autumn"]},`
  + `{"length":"short","seasons":["autumn"],"reserved_for":"moon"},`
  + `{"length":"long"},{"length":"short"},`
  + `{"length":"long","reserved_for":"blossom"},{"length":"short"}],"spacing":[`
  + `{"topics":["moon"],"gap":2},{"topics":["star","moon"],"gap":1},`
  + `{"topics":["blossom"],"gap":3},{"topics":["rain","snow"],"gap":1},{"topics":["rain"],"gap":3}]}`

// Returns a verse that has what the position asks for, and `extra` too.
pub fn written_for(position: Int, extra: Image? = none) -> Slip {
  Slip {
    is_long: position % 2 == 1,
    is_autumn: true,
    images: [place(position), extra].filter_map(image => image),
  }
}

fn is_good_poem(poem: [Slip]) -> Bool {
  for at, slip in poem {
    position = at + 1
    if slip.is_long != (position % 2 == 1) { return false }
    if needs_autumn(position) and not slip.is_autumn { return false }
    if place(position) is some(image) and not slip.images.has(image) { return false }
    for before, earlier in poem[..at] {
      intervening = poem[before + 1..at].size
      if slip.images.any(one => earlier.images.any(other => intervening < gap(one, other))) {
        return false
      }
    }
  }

  true
}

// Returns each open position where `slip` could stand in a good, finished poem.
pub fn positions_for(linked: [Slip], slip: Slip) -> List<Int> {
  var found = List<Int>()
  for position in linked.size + 1..=size {
    var poem = copy linked
    for open in linked.size + 1..=size {
      poem.push(if open == position { slip } else { written_for(open) })
    }

    if is_good_poem(poem) { found.push(position) }
  }

  found
}
