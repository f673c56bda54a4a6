// What can be wrong with a list, and how it's put to the maker.
import ./paints { ColorLine, Paint }

pub type Problem =
  | not_utf8
  | unprintable
  | invisible
  | unusual_line_break
  | unknown_keyword(Text)
  | missing_name(Text)
  | repeated_keyword(Text)
  | malformed_link
  | malformed_ram
  | malformed_color
  | repeated_link(Text)
  | repeated_ram(Text, line: Int)
  | repeated_pin(Text)
  | repeated_color(Text, line: Int)
  | pin_like_comment(Text)
  | pin_like_remark(Text)
  | mixed_separators
  | pin_on_no_link(Text)
  | unknown_link(Text)
  | unknown_color(Text)
  | fixed_ram(Text)
  | colored_ram(Text)
  | moves_against(Text, earlier: ColorLine)
  | locked_to(Text, earlier: ColorLine)
  | no_links
  | nothing_fixed

// `line` is none if the mistake is in the list as a whole.
pub data Mistake { line: Int?, problem: Problem }

pub fn Mistake.message(self) -> Text {
  reason: Text = match @problem {
    :not_utf8 => "this isn't UTF-8 text"
    :unprintable => "there's a character here that can't be printed"
    :invisible => "there's a character here that can't be seen"
    :unusual_line_break => "there's an unusual line break here: end each line with LF or CR LF"
    :unknown_keyword(word) =>
      "expected 'link', 'ram', 'color', 'fixed' or 'title', but found '{word}'"
    :missing_name(keyword) => "'{keyword}' needs a name after it"
    :repeated_keyword(keyword) => "there can be only one '{keyword}' line"
    :malformed_link => "expected a name, one colon and some pins, as in 'link crank: A B'"
    :malformed_ram => "expected a name, one colon and two different pins, as in 'ram lift: K L'"
    :malformed_color => "expected a name, one colon and one color, as in 'color bucket: pink'"
    :repeated_link(name) => "there's already a link called '{name}'"
    :repeated_ram(name, line) => "there's already a ram called '{name}', on line {line}"
    :repeated_pin(name) => "pin '{name}' is on this link twice"
    :repeated_color(name, line) => "there's already a color for '{name}', on line {line}"
    :pin_like_comment(name) =>
      "'{name}' can't be a pin, and a comment needs a space before and after its #"
    :pin_like_remark(name) => "'{name}' can't be a pin, since a pin begins with a letter or digit: begin a comment with a # that has a space before and after it"
    :mixed_separators =>
      "a pin's name is one word: put commas between all the pins, or between none"
    :pin_on_no_link(name) => "this ram's pin '{name}' isn't on any link"
    :unknown_link(name) => "there's no link called '{name}'"
    :unknown_color(word) =>
      "'{word}' isn't one of the colors: {Paint.all.map(paint => paint.name).join(", ")}"
    :fixed_ram(name) => "'{name}' is a ram, and only a link can be fixed"
    :colored_ram(name) => "'{name}' is a ram, and only a link can be colored"
    :moves_against(name, other) => "'{name}' can move relative to '{other.name}', which is {other.paint.name} on line {other.line}, so it needs another color"
    :locked_to(name, other) => "'{name}' is locked to '{other.name}', which is {other.paint.name} on line {other.line}, so it can't have another color"
    :no_links => "there are no links: list each as in 'link crank: A B'"
    :nothing_fixed => "no link is fixed to the frame: name one as in 'fixed toolbar'"
  }

  if @line is some(number) { "line {number}: {reason}" } else { reason }
}
