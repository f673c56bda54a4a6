// Mechanisms for the tests to share.
import random
import ./listing
import ./mechanism { Link, Mechanism }
import ./paints { Coloring, Paint }

pub const four_bar = "AD AB BC CD"
pub const watt_six_bar = "ADG AB BC CDE EF FG"
pub const stephenson_six_bar = "ADG AB BCE CD EF FG"
pub const peaucellier = "OQ QP OA OB PA PB AT BT"
pub const jansen_leg = "OF OM MA MC FAB FC BD CDE"

// The same four-bar in five lines, from `link frame: A D` to `fixed frame`.
pub const four_bar_list: Text = listing_of(four_bar, ["frame", "crank", "rod", "rocker"])

pub const loader = """
  title Front loader
  link mast: A B K
  link boom: A C D E L
  link level rod: B F
  link bell crank: C F G
  link idler: D H
  link bucket link: H J
  link bucket: E J lip
  ram lift: K L
  ram tilt: G H
  fixed mast
  """

// Each word is a link, and its letters are its pins. The first link is fixed. Unless it's given
// a name, a link is named by its word in lower case, with a ' added if that's taken. A word such as
// K-L is a ram.
pub fn listing_of(words: Str, given_names: List<Text> = []) -> Text {
  var text = "", names = List<Text>()
  for word in words.words() {
    var name: Text = given_names.get(names.size) else word.lower_ascii()
    while names.has(name) { name += "'" }
    pins = word.replace("-", "").char_list().map(pin => "{pin}").join(" ")
    text += "{if word.has('-') { "ram" } else { "link" }} {name}: {pins}\n"
    names.push(name)
  }

  text + "fixed {names[0]}\n"
}

pub fn pinned(words: Str) -> Mechanism { listing.parse(listing_of(words)) }

// A few links on a few pins, so that shared pins, doubled links and locks are all common.
pub fn random_mechanism(seed: Int) -> Mechanism {
  var rng = random.new(seed), words = List<Text>()
  letters = "ABCDEFGHIJKL".char_list()
  pin_count = 4 + rng.below(9)
  for _ in 0..1 + rng.below(12) {
    size = [1, 2, 2, 2, 2, 2, 2, 3, 3, 4][rng.below(10)]
    words.push(rng.sample(letters[..pin_count], size).map(pin => "{pin}").join(""))
  }

  Mechanism { ..pinned(words.join(" ")), fixed: rng.below(words.size) }
}

// Dozens of links, close to the number that would lock them all. Most join pins that are near in
// number, so that there are several clusters, and a few reach far, so that pebbles have to as well.
pub fn large_mechanism(seed: Int) -> Mechanism {
  var rng = random.new(seed), text = ""
  (pin_count, span) = (rng.between(16, 40), rng.between(4, 9))
  pins = List.filled_by(pin_count, pin => "p{pin}")
  link_count = rng.between(pin_count, 2 * pin_count)
  for link in 0..link_count {
    first = rng.below(pin_count - span + 1)
    nearby = if rng.chance(0.15) { pins[..] } else { pins[first..first + span] }
    size = if rng.chance(0.8) { 2 } else { [1, 3, 3, 3, 4, 6][rng.below(6)] }
    text += "link l{link}: {rng.sample(nearby, min(size, span)).join(" ")}\n"
  }

  listing.parse(text + "fixed l{rng.below(link_count)}\n")
}

// A wing on a frame, with two to five more plates or bars on its pins, in any order.
pub fn stacked_plates(seed: Int) -> Mechanism {
  var rng = random.new(seed)
  wing = "ABCDEF".char_list()[..rng.between(4, 6)].map(pin => "{pin}")
  var words: List<Text> = [wing.join("")]
  for _ in 0..rng.between(2, 5) {
    words.push(rng.sample(wing, [2, 3, 3, 3, 4][rng.below(5)]).join(""))
  }

  rng.shuffle(edit words)
  pinned("AM {words.join(" ")} {if rng.chance(0.5) { "M-B" } else { "" }}")
}

// Adds up to ten rams between any of the pins. A mechanism with just one pin gives way to another.
pub fn with_random_rams(mechanism: Mechanism, seed: Int) -> Mechanism {
  var rng = random.new(-1 - seed)
  pins: List<Size> = List.filled_by(mechanism.pin_names.size, pin => pin)
  if pins.size < 2 { return pinned("A AB A-B") }
  rams = List.filled_by(rng.between(1, 10), at => Link { name: "r{at}", pins: rng.sample(pins, 2) })
  Mechanism { ..mechanism, rams }
}

// Colors up to eight links, in any order and with no regard to which are locked together.
pub fn random_colorings(mechanism: Mechanism, seed: Int) -> List<Coloring> {
  var rng = random.new(1_000_000 + seed)
  links: List<Size> = List.filled_by(mechanism.links.size, link => link)
  chosen = rng.sample(links, rng.between(1, min(links.size, 8)))
  List.filled_by(chosen.size, at => Coloring {
    link: chosen[at],
    paint: Paint.all[rng.below(8)],
    line: at + 1,
  })
}
