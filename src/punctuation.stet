// The punctuation that links words and numbers, or is part of a measure.
//
// Four rules ask whether a character is a link, and each has its own answer:
//
//                        -    U+2011  U+2010  –    _ .  /    '
//   links_chain          yes  yes                  yes  yes
//   links_unit_to_code   yes  yes                  yes
//   links_word           yes  yes     yes                    yes
//   links_range          yes  yes             yes
//
// The differences show in answers. BEDEN-38 is kept as a code, but with U+2010 or an en dash it's a
// word and a number. Addresses, bullets and lists name their own punctuation.
import ./letters { key }

// The keyboard's hyphen, or the non-breaking one that an editor puts in its place.
fn is_hyphen(c: Char) -> Bool { c is '-' | '\u{2011}' }

// Makers put these between the parts of a model code, as in SM-A525F/DS and NX.A1SEY.001.
pub fn links_chain(c: Char) -> Bool { is_hyphen(c) or c is '_' | '.' | '/' }

// After a unit, a slash leads to another unit or measure instead, as in 5 MG/KG/DK.
pub fn links_unit_to_code(c: Char) -> Bool { links_chain(c) and c != '/' }

// A word of prose, such as ALT-TÜR'Ü, may also have a typeset hyphen or a suffix.
pub fn links_word(c: Char) -> Bool { is_hyphen(c) or c == '\u{2010}' or is_apostrophe(c) }

// A range is typeset with an en dash, as in 3–5.
pub fn links_range(c: Char) -> Bool { is_hyphen(c) or c == '–' }

pub fn is_apostrophe(c: Char) -> Bool { key(c) == '\'' }
pub fn is_power(c: Char) -> Bool { c is '²' | '³' }

// A * is kept apart from the crosses, since with spaces around it, it may be a bullet.
pub fn is_times_sign(c: Char) -> Bool { is_cross(c) or c == '*' }
pub fn is_cross(c: Char) -> Bool { c is 'x' | 'X' | '×' }
