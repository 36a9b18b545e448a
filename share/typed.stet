// Compares what people have typed by how it reads on a page.
import unicode

// Ignores capitals, extra spaces and characters that don't show.
pub fn key(text: Str) -> Text {
  shown = unicode.split_where(text, unicode.is_default_ignorable).join("")
  unicode.name_key(unicode.words(shown).join(" "))
}

pub fn is_same(first: Str, second: Str) -> Bool { key(first) == key(second) }

pub fn shows_nothing(text: Str) -> Bool { key(text).is_empty() }

expect is_same(" Main \u{a0}bl\u{ad}ock", "main block") and not is_same("Jo Ann", "Joann")
expect shows_nothing("\u{ad} \u{200e}") and not shows_nothing("-")
