// The text that people type into the dictionary, and how it's compared.
import unicode

pub type Spelling = Text
  where it.char_count() <= 100 and is_one_line(it) and has_words(it),
    "must be one line of 1 to 100 characters"

// Tells a sense from others with the same spelling, as a short example of its use would.
pub type Hint = Text
  where it.char_count() <= 100 and is_one_line(it), "must be one line of at most 100 characters"

// Where a picture is kept, such as a file's name or a page of a sketchbook.
pub type PictureSource = Text
  where it.char_count() <= 500 and is_one_line(it) and has_words(it),
    "must be one line of 1 to 500 characters"

fn is_one_line(text: Str) -> Bool {
  not text.has_controls() and not text.contains("\u{2028}") and not text.contains("\u{2029}")
}

fn has_words(text: Str) -> Bool { not key(text).is_empty() }

// Two texts have the same key if they differ only in case, in spacing, in characters that don't
// show, in how an accented letter was typed, or in which apostrophe they have. Accents and
// apostrophes count, since they often mark a tone or a glottal stop. The keys are saved with each
// sense, so a change here needs a migration.
pub fn key(text: Str) -> Text {
  var visible = ""
  for char in text.chars {
    if not unicode.is_default_ignorable(char) { visible.push_char(char) }
  }

  // This comes last, since ignoring case turns "ŉ" into "ʼn".
  var folded = ""
  for char in unicode.name_key(unicode.words(visible).join(" ")).chars {
    folded.push_char(if is_apostrophe(char) { '\'' } else { char })
  }

  folded
}

fn is_apostrophe(char: Char) -> Bool {
  char is '\'' | '\u{2018}' | '\u{2019}' | '\u{2bc}' | '\u{a78b}' | '\u{a78c}'
}

expect key(" Haus \u{a0}SIK\u{200b}") == "haus sik"
expect key("a\u{308}") == key("ä") and key("ä") != key("a")
expect key("ma'a") != key("maa")
expect key("' ‘ ’ ʼ Ꞌ ꞌ ŉ") == "' ' ' ' ' ' 'n"
