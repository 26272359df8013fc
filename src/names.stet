// Decides which names are one project, and which can't be a name. It makes the headings' keys too.
import unicode
import ./problems { Problem }

// Two names with the same key are the same project.
pub data Name { key: Text, spelling: Text }

// Unicode doesn't call this a space, but people paste it as one.
const blank_braille = "\u{2800}"

fn single_spaced(text: Str) -> Text { unicode.words(text.replace(blank_braille, " ")).join(" ") }

// Unicode's own list leaves out the marks for an annotation, and for a picture in copied text.
fn is_invisible(char: Char) -> Bool {
  unicode.is_default_ignorable(char) or char is '\u{fff9}'..='\u{fffc}'
}

// A phone or a word processor curls the quotes that are typed.
table straightened(char: Char) -> Char {
  '‘' or '’' => '\''
  '“' or '”' => '"'
  else       => char
}

// This is the only invisible character that ends a flag.
const cancel_tag = '\u{e007f}'

// Straightens the quotes, and leaves out the invisible characters. Tags are among them, except
// after a black flag, where they say which flag to show, such as Scotland's.
fn plain_form(text: Str) -> Text {
  var plain = "", is_in_flag = false
  for char in text.chars {
    spells_flag = is_in_flag and char is '\u{e0020}'..='\u{e007e}'
    if spells_flag or not is_invisible(char) {
      plain.push_char(straightened(char))
      is_in_flag = spells_flag or char == '🏴'
    } else if char == cancel_tag {
      is_in_flag = false
    }
  }

  plain
}

// These invisible marks are common in Hebrew and Arabic text, but aren't safe to print.
fn without_direction_marks(text: Str) -> Text {
  if text.is_ascii() { return text }  // This saves most names three copies.
  text.replace("\u{200e}", "").replace("\u{200f}", "").replace("\u{61c}", "")
}

// An editor may curl CSV's own quotes, which then stay in the cell. They're straight again by now.
fn unquoted(name: Str) -> Str {
  var rest = name
  while rest.strip_prefix(`"`) is some(opened) and opened.strip_suffix(`"`) is some(inside) {
    rest = unicode.trim(inside)
  }

  rest
}

pub fn parse_name(typed: Str) -> Name {
  spelling = single_spaced(without_direction_marks(typed))
  if spelling.chars.any(char => char.is_unsafe_to_print()) { fail Problem.unprintable_name }
  key = unicode.name_key(unquoted(single_spaced(plain_form(spelling))))
  if key.is_empty() { fail Problem.blank_name }
  if key == `"` { fail Problem.ditto_name }
  Name { key, spelling }
}

// A later sheet's byte order mark is one of the invisible characters that this leaves out.
pub fn heading_key(cell: Str) -> Text { unicode.name_key(single_spaced(plain_form(cell))) }
