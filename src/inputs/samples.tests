// What the tests in this folder make their lists from.
import ./lists { read_night }

pub const header = "target,seconds,azimuth,rotator\n"

// Where another column goes among the four that are needed.
pub type Place = Int where 0 <= it <= 4

pub fn error_from(list: Str) -> Text {
  _ = read_night(list) catch e { return "{e}" }
  "no error"
}

// What a person might leave in a cell, with no line break.
pub table Plain | cell: Str {
  empty         | ""
  word          | "clear"
  comma         | `"thin, high"`
  quotes        | `"5"" off"`
  separator     | "a\u{2028}b"
}

// Unicode's White_Space characters, apart from LF and CR.
pub const white_space: List<Char> = (
  "\t\u{b}\u{c} \u{85}\u{a0}\u{1680}\u{2000}\u{2001}\u{2002}\u{2003}\u{2004}"
    + "\u{2005}\u{2006}\u{2007}\u{2008}\u{2009}\u{200a}\u{2028}\u{2029}\u{202f}\u{205f}\u{3000}"
).char_list()

pub type Space = Int where 0 <= it < 23

pub fn spaces(picks: [Space]) -> Text { picks.map(pick => "{white_space[pick]}").join("") }

pub fn quoted(cell: Str) -> Text { `"` + cell.replace(`"`, `""`) + `"` }
