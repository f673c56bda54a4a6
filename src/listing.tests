fn refusal(source: [u8]) -> Text {
  _ = parse(source) catch mistake { return mistake.message() }
  "accepted"
}

fn refusal_with(lines: Str) -> Text {
  refusal("link frame: A M\nlink arm: A N\n{lines}\nfixed frame")
}

// Lines and links

test "links and pins are numbered as they're first listed" {
  expect parse("fixed main  beam\ntitle Harrow #2\nlink arm: B, C\nlink main beam : A B")
    == Mechanism {
      title: "Harrow #2",
      pin_names: ["B", "C", "A"],
      links: [Link { name: "arm", pins: [0, 1] }, Link { name: "main beam", pins: [2, 0] }],
      fixed: 1,
    }
}

test "pins differ by case, but not by how an accent is encoded" {
  expect parse("link a: \u{e9} P\nlink b: e\u{301} p\nfixed a").pin_names == ["\u{e9}", "P", "p"]
}

test "a pin that joins three links counts as two joints, and a lone hole as none" {
  expect parse("link a: P X\nlink b: P\nlink c: P\nfixed a").joint_count() == 2
}

test "each mistake is refused with its line" {
  expect refusal("") == "there are no links: list each as in 'link crank: A B'"
  expect refusal("link a: A") == "no link is fixed to the frame: name one as in 'fixed toolbar'"
  expect refusal("fixed b\nlink a: A") == "line 1: there's no link called 'b'"
  expect refusal("\nbar a: A")
    == "line 2: expected 'link', 'ram', 'color', 'fixed' or 'title', but found 'bar'"
  expect refusal("fixed") == "line 1: 'fixed' needs a name after it"
  expect refusal("fixed a\nfixed b") == "line 2: there can be only one 'fixed' line"
  expect refusal("title a\ntitle b") == "line 2: there can be only one 'title' line"
  expect refusal("link a: A\nlink a: B") == "line 2: there's already a link called 'a'"
  expect refusal("link a: A B A") == "line 1: pin 'A' is on this link twice"
  expect refusal("link a: A #1")
    == "line 1: '#1' can't be a pin, and a comment needs a space before and after its #"
  expect refusal([0xff]) == "line 1: this isn't UTF-8 text"
}

test "a link needs a name, one colon and a pin" {
  expect refusal(each("link", "link a A B", "link : A", "link a:", "link a: ,", "link a: A b: B"))
    == "line 1: expected a name, one colon and some pins, as in 'link crank: A B'"
}

test "a damaged list is refused, or else is whole" (position: u8, byte: u8?) {
  var source = copy "title T\nlink a: A, B # c\nlink b: B C\nfixed a\n".bytes
  at = Int(position) % source.size
  if byte is some(changed) { source[at] = changed } else { source.truncate(at) }
  read = parse(source) catch _ { return }
  expect read.links.all(link => not link.pins.is_empty())
  expect read.links_by_pin().all(links => not links.is_empty())
}

// Line breaks

test "comments, blank lines and a Windows editor's marks change nothing" {
  expect parse("\u{feff}#top\r\n\r\n\tlink a: A B # not pins\r\nfixed a\r\n")
    == parse("link a: A B\nfixed a")
}

test "a page break between lines, or a doubled carriage return, changes nothing" {
  expect parse("link a: A\r\r\n\u{c}\n\u{c}fixed a\r") == parse("link a: A\nfixed a")
}

test "a link isn't lost in a comment that ends with a lone carriage return" {
  expect refusal("link frame: A B\nlink arm: A C\n# braces\rlink stay: B C\nfixed frame")
    == "line 3: there's an unusual line break here: end each line with LF or CR LF"
}

test "whatever an editor may show as the end of a line, no line is lost in the one above" {
  lines = ["title T", "link a: A B", "# c", "link b: B C # d", "link c: C A", "fixed a", ""]
  at = each(1..lines.size)
  ending = each("\r", "\u{b}", "\u{c}", "\u{85}", "\u{2028}", "\u{2029}")
  read = parse("{lines[..at].join("\n")}{ending}{lines[at..].join("\n")}") catch _ { return }
  expect read == parse(lines.join("\n"))
}

// Comments

test "however its # is spaced, a comment after the pins is left out, or the list is refused" {
  gaps = ["", " ", "\t", "\u{a0}", ",", ", ", " ,"]
  (start, pins) =
    each(("link arm", "A"), ("link arm", "A C"), ("link arm", "A,C"), ("ram lift", "B A"))
  mark = "{each(gaps)}{each("#", "##")}{each(gaps)}"
  comment = each("", "top", "the top", "B", "A", "note: top", "# top", "C#")
  read = parse("link frame: A B\n{start}: {pins}{mark}{comment}\nfixed frame") catch mistake {
    expect mistake.line == 2
    expect mistake.problem is :pin_like_comment(name) and name.has('#')
    return
  }

  expect read == parse("link frame: A B\n{start}: {pins}\nfixed frame")
}

test "a pin with a # anywhere in it is refused, and is shown as it was typed" {
  letters = each("C", "top", "\u{e9}2", "e\u{301}2", "\u{2126}").char_list().map(c => "{c}")
  at = each(0..=letters.size)
  pin = "{letters[..at].join("")}#{letters[at..].join("")}"
  expect refusal("title T\nlink arm #1:{each("", " ", " A ", " A,")}{pin}{each("", " B", ",B")}")
    == "line 2: '{pin}' can't be a pin, and a comment needs a space before and after its #"
}

test "a forgotten colon is accepted if a badly spaced comment has one, since a name may hold a #" {
  name = each("arm A C# note", "brace A D #note")
  read = parse("link frame: A B\nlink {name}: the top\nfixed frame")
  expect read.links[1].name == name and read.pin_names == ["A", "B", "the", "top"]
}

// Stray words among the pins

test "a word is a pin just if it begins with a letter or digit, of any alphabet" {
  for code in 0x21..0x20000 {
    c = Char.of(u32(code)) else continue
    if c is '#' | ',' | ':' or not unicode.is_printable(c) or unicode.is_default_ignorable(c) {
      continue  // These have rules of their own.
    }

    source = "link arm: A {c}x x{c}y\nfixed arm"
    if unicode.category(c).label[0] is 'L' | 'N' {
      expect parse(source).pin_names.size == 3
    } else {
      expect refusal(source).starts_with("line 1: '{c}x' can't be a pin, since ")
    }
  }
}

test "any other word is a pin" {
  expect parse("link arm: A and C\nfixed arm").pin_names == ["A", "and", "C"]
}

test "a remark is named by its first word, wherever it begins and whatever follows it" {
  start = "{each("link", "ram")} stay:{each("", " M ", " M N ", " M,N,", " M, N\t")}"
  mark = each("//", "--", ";", "(steel)", "\u{2013}", "\u{37e}")
  rest = each("", " steel", " M", " steel, not cast", " note: steel", " {mark}")
  expect refusal_with("{start}{mark}{rest}").starts_with("line 3: '{mark}' can't be a pin, since ")
}

test "pins are read if commas are between all of them or none, and are otherwise refused" {
  gaps = List.filled_by(each(1..=3), _ => each(" ", "\t\u{a0}", ",", " , ", ", ,"))
  pins = ["A", "M", "N", "P"][..gaps.size + 1]
  keyword = each("link", "ram")
  spare = each("", " ", ", ")
  typed = List.filled_by(gaps.size, at => "{gaps[at]}{pins[at + 1]}").join("")
  line = "{keyword} stay, left hand:{spare}A{typed}{spare}"
  if 0 < gaps.count(gap => gap.has(',')) < gaps.size {
    expect refusal_with(line).starts_with("line 3: a pin's name is one word")
  } else if keyword == "link" {
    expect parse("{line}\nfixed stay, left hand").pin_names.join(" ") == pins.join(" ")
  } else {
    expect (refusal_with(line) == "accepted") == (pins.size == 2)
  }
}

test "a # in a pin has its own message, whatever else is wrong with the pins" {
  expect refusal("link arm: {each("A // see", "A, front pin")} #2")
    == "line 1: '#2' can't be a pin, and a comment needs a space before and after its #"
}

test "of several mistakes in a line's pins, the one that explains the others is given" {
  (pins, start) = each(
    ("M, front pin (steel) note: long", "'(steel)' can't be a pin, since "),
    ("M, front pin note: long", "a pin's name is one word"),
    ("M N: (steel), front pin", "expected a name, one colon and "),
    ("M // note: #2:1", "'#2:1' can't be a pin, and a comment "),
  )
  expect refusal_with("{each("link", "ram")} lift: {pins}").starts_with("line 3: {start}")
}

// Invisible characters

test "a character that would spoil a terminal or an SVG file, or hide in a name, is refused" {
  expect refusal("link a: A{each("\u{0}", "\u{1b}", "\u{200b}", "\u{202e}", "\u{ffff}")}")
    == "line 1: there's a character here that can't be printed"
}

test "a mark that can't be seen doesn't turn one pin into two" {
  expect refusal("link frame: A B\nlink arm: A C\nlink stay: B C\u{fe0f}\nfixed frame")
    == "line 3: there's a character here that can't be seen"
}

test "no invisible character, anywhere in a list, changes its links or pins" {
  source = "link frame: A B\nlink arm: A, C # c\nfixed frame\n"
  invisible = List
    .filled_by(0x110000, code => Char.of(u32(code)))
    .filter_map(c => c)
    .filter(c => unicode.is_default_ignorable(c))
  expect invisible.size > 4000
  for c in invisible {
    for at in 0..=source.size {
      read = parse("{source[..at]}{c}{source[at..]}") catch _ { continue }
      expect read == parse(source)
    }
  }
}

test "a title may have an emoji, with its invisible mark" {
  expect parse("title \u{2699}\u{fe0f} Gate\nlink a: A\nfixed a").title == "\u{2699}\u{fe0f} Gate"
}

test "a title keeps each character that's printable or invisible, except the direction controls" {
  for code in 0..0x110000 {
    c = Char.of(u32(code)) else continue
    if c.is_space() { continue }  // These separate words or lines.
    is_allowed = match unicode.category(c) {
      :control | :private_use => false
      :unassigned => unicode.is_default_ignorable(c)
      else => not (0x202a <= code <= 0x202e or 0x2066 <= code <= 0x2069)
    }

    source = "title 1{c}2\nlink a: A\nfixed a"
    if is_allowed {
      expect parse(source).title == unicode.nfc("1{c}2")
    } else {
      expect refusal(source) == "line 1: there's a character here that can't be printed"
    }
  }
}

// Rams

test "a ram may come anywhere, and changes no link and no pin's number" {
  lines = ["link frame: A M", "link arm: A \u{e9}", "fixed frame"]
  at = each(0..=lines.size)
  ram = "ram lift #1,  left : e\u{301},M # a comment"
  expect parse("{lines[..at].join("\n")}\n{ram}\n{lines[at..].join("\n")}")
    == Mechanism { ..parse(lines.join("\n")), rams: [Link { name: "lift #1, left", pins: [2, 1] }] }
}

test "a ram needs a name, one colon and two different pins" {
  rest = each("", "lift M N", ": M N", "lift:", "lift: M", "lift: M M", "lift: M N A", "a: M b: N")
  expect refusal_with("ram {rest}")
    == "line 3: expected a name, one colon and two different pins, as in 'ram lift: K L'"
}

test "a ram's pin has to be on a link, even if another ram has it too" {
  expect refusal_with(each("ram lift: M Nose", "ram lift: Nose M\nram tilt: Nose N"))
    == "line 3: this ram's pin 'Nose' isn't on any link"
  expect refusal("ram lift: K L") == "line 1: this ram's pin 'K' isn't on any link"
}

test "a ram can't share its name, whichever comes first, and can't be fixed" {
  expect refusal_with("ram arm: M N") == "line 3: there's already a link called 'arm'"
  expect refusal_with("ram lift: M N\n{each("ram", "link")} lift: A N")
    == "line 4: there's already a ram called 'lift', on line 3"
  expect refusal("link frame: M N\nfixed lift\nram lift: M N")
    == "line 2: 'lift' is a ram, and only a link can be fixed"
}

// Colors

test "a color line may come anywhere, and names its link as the link's own line does" {
  lines = ["link frame: A M", "link b\u{e9}am #2, left: A N", "ram lift: M N", "fixed frame"]
  at = each(0..=lines.size)
  color = "color  be\u{301}am \t #2, left{each(":", " : ")}teal{each("", " # note: red", "\r")}"
  expect parse("{lines[..at].map(line => "{line}\n").join("")}{color}\n{lines[at..].join("\n")}")
    == Mechanism {
      ..parse(lines.join("\n")),
      colorings: [Coloring { link: 1, paint: :teal, line: at + 1 }],
    }
}

test "a color line needs a name, one colon and one word" {
  rest = each(
    "",
    "arm pink",
    ": pink",
    "arm:",
    "arm: # pink",
    "arm: pink brown",
    "arm: pink #note",
    "arm: pink# the top",
    "arm:: pink",
    "arm: pink:",
  )
  expect refusal_with("color {rest}")
    == "line 3: expected a name, one colon and one color, as in 'color bucket: pink'"
}

test "a word that isn't a color is named, and so are the eight that are" {
  word = each("orange", "gray", "Pink", "pink,", "pink,brown", "pink#", "#f7b9d6")
  expect refusal_with("color arm: {word}")
    == "line 3: '{word}' isn't one of the colors: yellow, blue, green, red, purple, teal, pink, brown"
}

test "only a link can be colored, and only once" {
  expect refusal_with("color Arm: pink") == "line 3: there's no link called 'Arm'"
  expect refusal_with("color lift: pink\nram lift: M N")
    == "line 3: 'lift' is a ram, and only a link can be colored"
  expect refusal_with("color arm: pink\ncolor  arm : {each("pink", "red")}")
    == "line 4: there's already a color for 'arm', on line 3"
}
