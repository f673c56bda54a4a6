// The colors that the maker can give to links.
import colors { Color }

pub table Paint | fill: Color {
  yellow        | colors.rgb(0xf6, 0xc5, 0x50)
  blue          | colors.rgb(0x7f, 0xbd, 0xe9)
  green         | colors.rgb(0x93, 0xd0, 0x8f)
  red           | colors.rgb(0xf3, 0x9a, 0x83)
  purple        | colors.rgb(0xc6, 0xa8, 0xe6)
  teal          | colors.rgb(0x7f, 0xdc, 0xd2)
  pink          | colors.rgb(0xf7, 0xb9, 0xd6)
  brown         | colors.rgb(0xc9, 0xa5, 0x77)
}

// What the color line on `line` of the list asks for.
pub data Coloring { link: Size, paint: Paint, line: Int }

// A color line as it was written, with its link by name.
pub data ColorLine { name: Text, paint: Paint, line: Int }
