// Matches the names that a coach types: of clients, gyms, lifts, series, kinds of bar and columns.
import unicode

// How a kind of bar or a heading is printed. The library's key does that well, but it can't match
// names, since it keeps Turkish ones apart from their capitals.
pub fn lower_case(name: Str) -> Text { unicode.name_key(name) }

// Names match if they have the same key, which is never printed. Turkish pairs i with İ and ı with
// I, so all four are one letter.
pub fn match_key(name: Str) -> Text {
  plain = lower_case(name).replace("ı", "i").replace("i\u{307}", "i")
  lower_case(plain)  // This joins each new i to any accent after it.
}

pub fn is_same_name(a: Str, b: Str) -> Bool { match_key(a) == match_key(b) }
