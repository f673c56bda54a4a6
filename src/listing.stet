// Reads the maker's list of links:
//
//     title Gate latch
//     link post: A D  # a comment
//     link crank: A B
//     ram opener: D B
//     color crank: pink
//     fixed post
import unicode
import ./mechanism { Link, Mechanism }
import ./mistakes { Mistake, Problem }
import ./paints { ColorLine, Coloring, Paint }

data FixedLine { name: Text, line: Int }
data RamLine { name: Text, pin_names: List<Text>, line: Int }

// The lines so far. The links and pins that other lines name are looked up at the end, since they
// may be listed later.
type Draft {
  title: Text? = none,
  fixed: FixedLine? = none,
  links: List<Link> = [],
  rams: List<RamLine> = [],
  color_lines: List<ColorLine> = [],
  pin_numbers: Map<Text, Size> = Map(),
}

pub fn parse(source: [u8]) -> Mechanism {
  var draft = Draft {}, line = 0
  for bytes in (source.strip_prefix("\u{feff}") else source).split('\n') {
    line += 1
    draft.add_line(words_of(bytes), line) catch problem { fail Mistake { line, problem } }
  }

  rams = draft.rams.map(ram => draft.pinned(ram))
  colorings = draft.color_lines.map(asked => draft.coloring(asked))
  if draft.links.is_empty() { fail Mistake { line: none, problem: :no_links } }
  named = draft.fixed else fail Mistake { line: none, problem: :nothing_fixed }
  if rams.any(ram => ram.name == named.name) {
    fail Mistake { line: named.line, problem: :fixed_ram(named.name) }
  }

  fixed = draft.links.find_where(link => link.name == named.name)
    else fail Mistake { line: named.line, problem: :unknown_link(named.name) }
  Mechanism {
    title: draft.title,
    pin_names: draft.pin_numbers.keys(),
    links: draft.links,
    fixed,
    rams,
    colorings,
  }
}

// The words before any comment, as they were typed.
fn words_of(line: [u8]) -> List<Text> {
  text = line.utf8() else fail Problem.not_utf8
  if unicode.trim(text).chars.any(is_line_break) { fail Problem.unusual_line_break }

  var words = List<Text>()
  for word in unicode.words(text) {
    if word == "#" or (words.is_empty() and word.starts_with("#")) { break }
    words.push(word)
  }

  words
}

// Two names that differed by an invisible character would look the same, so only a title may have
// one. Emoji and the spelling of some languages need joiners and the like.
fn check_characters(words: [Text], is_title: Bool) {
  var judged = words.join("").char_list()
  if is_title { judged.retain(c => not is_safe_invisible(c)) }
  if not judged.all(c => unicode.is_printable(c)) { fail Problem.unprintable }
  if judged.any(c => unicode.is_default_ignorable(c)) { fail Problem.invisible }
}

// A direction control isn't safe, since it could reorder the text that follows it.
fn is_safe_invisible(c: Char) -> Bool {
  if c is '\u{202a}'..='\u{202e}' | '\u{2066}'..='\u{2069}' { return false }
  unicode.is_default_ignorable(c) or unicode.category(c) is :format
}

// Some editors start a new line at these and others don't, so there's no telling where a comment or
// a title was meant to end.
fn is_line_break(c: Char) -> Bool {
  c is '\r' | '\u{b}' | '\u{c}' | '\u{85}' | '\u{2028}' | '\u{2029}'
}

// Two spellings of an accent name one pin or link.
fn normalized(typed: Str) -> Text { unicode.nfc(typed) }

fn Draft.add_line(edit self, words: [Text], line: Int) {
  keyword = words.first() else return
  check_characters(words, is_title: keyword == "title")
  rest = words[1..].join(" ")

  match keyword {
    "link" => @add_link(name_and_pins(rest) else fail Problem.malformed_link)
    "ram" => @add_ram(name_and_pins(rest) else fail Problem.malformed_ram, line)
    "color" => @add_color(normalized(rest), line)
    "title" | "fixed" if rest.is_empty() => fail Problem.missing_name(keyword)
    "title" if @title is none => @title = normalized(rest)
    "fixed" if @fixed is none => @fixed = FixedLine { name: normalized(rest), line }
    "title" | "fixed" => fail Problem.repeated_keyword(keyword)
    else => fail Problem.unknown_keyword(keyword)
  }
}

// What follows the keyword on a link's or a ram's line.
data NameAndPins { name: Text, pin_names: List<Text> }

// Returns none unless there's a name, one colon and some pins. But first it fails at any sign that
// some words weren't meant as pins, since nothing else on such a line is worth judging.
fn name_and_pins(typed: Str) -> NameAndPins? {
  (before_colon, some(after_colon)) = typed.cut(':') else return none
  check_no_comment(after_colon)

  // A second colon has a message of its own, unless a remark began before it.
  (listed, after_second_colon) = after_colon.cut(':')
  pins = read_pins(listed)
  name = before_colon.trim()
  if name.is_empty() or pins.is_empty() or after_second_colon is not none { return none }
  NameAndPins { name: normalized(name), pin_names: pins.map(normalized) }
}

// A real comment is gone by now, so any # that's left is one that touches a word.
fn check_no_comment(text: Str) {
  word = words_between_commas(text).join([]).first_where(word => word.has('#')) else return
  fail Problem.pin_like_comment(word)
}

fn read_pins(text: Str) -> List<Str> {
  groups = words_between_commas(text)
  pins = groups.join([])
  if pins.first_where(pin => not begins_like_pin(pin)) is some(pin) {
    fail Problem.pin_like_remark(pin)
  }

  if groups.size > 1 and groups.any(group => group.size > 1) { fail Problem.mixed_separators }

  pins
}

fn words_between_commas(text: Str) -> List<List<Str>> {
  text.split(',').map(part => part.words().list()).filter(words => words.size > 0)
}

// Not every alphabet's digits are decimal ones to Unicode.
fn begins_like_pin(word: Str) -> Bool {
  word.chars.first() is some(c)
    and (unicode.is_letter(c)
      or unicode.category(c) is :decimal_number | :letter_number | :other_number)
}

fn Draft.check_unused(self, name: Str) {
  if @links.any(link => link.name == name) { fail Problem.repeated_link(name) }
  if @rams.first_where(ram => ram.name == name) is some(ram) {
    fail Problem.repeated_ram(name, ram.line)
  }
}

fn Draft.add_link(edit self, link: NameAndPins) {
  @check_unused(link.name)

  var pins = List<Size>()
  for pin_name in link.pin_names {
    next = @pin_numbers.size
    pin = @pin_numbers.get_or_insert(pin_name, next)
    if pins.has(pin) { fail Problem.repeated_pin(pin_name) }
    pins.push(pin)
  }

  @links.push(Link { name: link.name, pins })
}

fn Draft.add_ram(edit self, ram: NameAndPins, line: Int) {
  [a, b] = ram.pin_names else fail Problem.malformed_ram
  if a == b { fail Problem.malformed_ram }
  @check_unused(ram.name)
  @rams.push(RamLine { name: ram.name, pin_names: ram.pin_names, line })
}

fn Draft.pinned(self, ram: RamLine) -> Link {
  pins = ram.pin_names.map(name => {
    @pin_numbers.get(name) else fail Mistake { line: ram.line, problem: :pin_on_no_link(name) }
  })

  Link { name: ram.name, pins }
}

fn Draft.add_color(edit self, text: Str, line: Int) {
  [name, word] = text.split(':').map(part => part.trim()) else fail Problem.malformed_color
  if name.is_empty() or word.is_empty() or word.has(' ') { fail Problem.malformed_color }
  paint = Paint.from_name(word) else fail Problem.unknown_color(word)
  if @color_lines.first_where(earlier => earlier.name == name) is some(earlier) {
    fail Problem.repeated_color(name, earlier.line)
  }

  @color_lines.push(ColorLine { name, paint, line })
}

fn Draft.coloring(self, asked: ColorLine) -> Coloring {
  if @rams.any(ram => ram.name == asked.name) {
    fail Mistake { line: asked.line, problem: :colored_ram(asked.name) }
  }

  link = @links.find_where(link => link.name == asked.name)
    else fail Mistake { line: asked.line, problem: :unknown_link(asked.name) }
  Coloring { link, paint: asked.paint, line: asked.line }
}
