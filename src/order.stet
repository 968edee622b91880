// Works out the order that she meant. Her numbers refer to the order that she saw, which is the one
// that was last settled, and they count from 1.
import ./names { Label }

// The number that a track had when the folder was last settled.
pub type SettledNumber = Int where it >= 1

pub type Request =
  | stay(number: Int)                     // She left the track where it was.
  | move(from: SettledNumber, to: Label)  // She gave it another label.
  | insert(at: Label)                     // It's new, and has a label.
  | append                                // It's new, and has none.

// `index` says which of the caller's tracks this is.
pub data Entry { index: Size, request: Request }

// Where a track goes among those that have the same number. One that comes from further down the
// list goes before the holder of that number, and one from further up goes after it. Either way it
// ends up with the number that she typed.
const before_holder = 0
const holder = 1
const after_holder = 2
const with_suffix = 3

// Places are compared field by field. `from` keeps the old order of tracks that tie on the rest.
data Place is Ordered {
  is_at_end: Bool = false,
  number: Int = 0,
  rank: Int = holder,
  suffix: Text = "",
  from: Int = 0,
}

fn place_of(request: Request) -> Place {
  match request {
    :stay(number) => Place { number }
    :move(from, to) =>
      place_at(to, if from < to.number { after_holder } else { before_holder }, from)
    :insert(at) => place_at(at, before_holder, 0)
    :append => Place { is_at_end: true }
  }
}

fn place_at(label: Label, plain_rank: Int, from: Int) -> Place {
  rank = if label.suffix.is_empty() { plain_rank } else { with_suffix }
  Place { number: label.number, rank, suffix: label.suffix, from }
}

// The number that she sees on a track.
spec fn number_seen(request: Request) -> Int? {
  match request {
    :stay(number) => number
    :move(_, label) | :insert(label) => label.number
    :append => none
  }
}

spec fn suffix_seen(request: Request) -> [u8] {
  if request is :move(_, label) | :insert(label) { label.suffix.bytes } else { [] }
}

// Among the tracks that ask for one plain number, new ones come first, then those that moved up,
// the track that had it, and those that moved down.
spec fn turn(request: Request) -> Int {
  match request {
    :insert(_) | :append => 0
    :move(from, to) => if from >= to.number { 1 } else { 3 }
    :stay(_) => 2
  }
}

// Whether she has asked for `first` to play before `second`.
pub spec fn must_precede(first: Request, second: Request) -> Bool {
  number = number_seen(first) else return false
  other_number = number_seen(second) else return true
  if number != other_number { return number < other_number }
  if suffix_seen(first) != suffix_seen(second) {
    return suffix_seen(first).less(suffix_seen(second))
  }

  suffix_seen(first).is_empty() and turn(first) < turn(second)
}

// Returns the entries in their new order. Those that tie stay in the order that they came in.
pub fn arrange(entries: [Entry]) -> List<Entry> {
  // No track is lost or played twice.
  claim is_permutation(result, entries)

  // Every request is met. So untouched tracks keep their order, a lower number plays before a
  // higher one, 4b plays after 4, and new tracks without a number come last.
  claim every j in 0..result.size {
    every i in 0..j { not must_precede(result[j].request, result[i].request) }
  }

  entries.sorted_by(entry => place_of(entry.request))
}
