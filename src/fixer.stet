// The whole job, from a description's source to the fixed one.
import ./draft { Draft }
import ./lexicon { Lexicon }
import ./recasing { recase }
import ./sentences { find_places }
import ./shouting { find_shouting }
import ./tokens { tokenize }

pub data Fixed { description: Text }

pub fn fix(source: Str, terms: Lexicon) -> Fixed {
  var text = Draft(source)
  typed = text.glyphs.map(glyph => glyph.char)
  all_tokens = tokenize(text.glyphs, terms)
  places = find_places(typed, all_tokens)
  is_shouting = find_shouting(typed, all_tokens, places)

  recase(edit text, all_tokens, places, is_shouting)
  _ = text.undo_new_markup()
  Fixed { description: text.write() }
}
