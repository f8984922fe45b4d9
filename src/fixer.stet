// The whole job, from a description's source to the fixed one.
import json { Json }
import ./draft { Draft }
import ./lexicon { Lexicon }
import ./recasing { recase }
import ./review { Uncertain, list_uncertain }
import ./sentences { find_places }
import ./shouting { find_shouting }
import ./tokens { tokenize }

pub data Fixed is Json { description: Text, uncertain: List<Uncertain> }

pub fn fix(source: Str, terms: Lexicon) -> Fixed {
  var text = Draft(source)
  typed = text.glyphs.map(glyph => glyph.char)
  all_tokens = tokenize(text.glyphs, terms)
  places = find_places(typed, all_tokens)
  is_shouting = find_shouting(typed, all_tokens, places)

  recase(edit text, all_tokens, places, is_shouting)
  undone = Set.of(text.undo_new_markup())
  uncertain = list_uncertain(text, all_tokens, places, is_shouting, undone)
  Fixed { description: text.write(), uncertain }
}
