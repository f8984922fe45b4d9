# Notes

## Rules that must always hold
1. Only the case of visible letters changes. Nothing that a buyer reads is added, lost or respelled.
2. Tags and addresses stay exact, and no text turns into a tag.
3. Model codes stay as typed, and units and listed names come out in their proper form.
4. Each letter follows the language of its innermost mark that's still open: I becomes ı in Turkish, unless a word list makes it i, and always i elsewhere. A `lang` that names no language isn't a mark, and changes nothing.
5. An ordinary mixed-case sentence is left alone.
6. Formatting in the middle of a word or a sentence makes no difference to its case.
7. Fixing a description a second time with the same lists changes nothing, in a label's value or anywhere else.
8. A percentage or a count never changes the case of the word beside it by having more digits.
9. A word with a capital after its first letter counts the same toward shouting, whether its seller typed İ or i.
10. A word list changes nothing in a description but whether a typed I comes out as i or ı. A word that matches no entry, and its suffix, are recased and listed as with no list.
11. A label changes nothing outside its value, in the description or in the list of uncertain words.

## Other rules
**Shouting**
- Each sentence is judged by itself. Small letters in its units, codes and addresses don't make it mixed-case.
- Names, codes and acronyms don't count toward the three capital words in a row that shout in a mixed-case sentence. One of the three must have at least four letters.
- A suffix in small letters doesn't part a row. A stretch that has a row of three reaches past small connectives, abbreviations and listed names, to the nearest ordinary words.
- Two capital words are enough in a sentence, or in a heading before a colon, whose only small words are names, abbreviations or connectives such as "ve".
- In judging what's shouting, a dot with no space between two words or names in capitals doesn't part two sentences. Acronyms, abbreviations and suffixes are joined so too, but not a lone letter, a unit or a code with a digit. Inside a shouting stretch, the dot starts a sentence.
- What such dots join counts as one word toward the three, or as none if it's only names and acronyms. Where two capital words are enough, each of its words counts, so `SETUP.EXE: kurulum` has a heading of two, and gives `Setup.Exe: kurulum`.
- So that a second fix changes nothing, a name whose form is in capitals, such as `usb`, counts as in capitals where it may be given them. That's in a shouting heading, and beside such a dot unless an ordinary word comes before any capital word or punctuation on its side.
- A word, a suffix or a name is in capitals if it has a capital after its first letter, and no small letters but ç, ğ, ı, i, ö, ş, ü and ß, as GüZEL, SiYAH and iOS do. At a sentence's start, a word's i becomes İ, or I in a foreign mark.
- A suffix is judged apart from its word, so the `'i` of `IPHONE'i` is small, as `'ü` would be.
- Units and names are corrected only inside a shouting stretch.

**Sentences**
- A colon doesn't start a sentence. If a sentence starts with a number, a code or a name, the next word gets no capital.
- A newline starts a sentence, unless the line before ends with a comma, or it's inside an HTML block other than `<pre>`.
- Tags decide where lines are, and styles don't. So a newline in `<div style="white-space:pre-line">` doesn't start a sentence.
- Emoji, pictures, arrows, `|` and a lone `*` are bullets anywhere. A dash or the like is one at the start of a line, after a colon, and where that line repeats it.
- A number or a letter that ends a remark in brackets, as in `(ADET: 1)`, doesn't start an item.
- Lettered items don't run on within a line, as numbered ones do: `A) KIRMIZI B) SARI` gives `A) Kırmızı B) sarı`.
- A percentage is never an ordinal or a list's number, so a full stop after it ends the sentence. A whole one that starts a sentence and has a dash after it is a heading: `%100 - Pamuk`.

**Words**
- A mark only chooses between the two pairs of I. Azerbaijani counts as Turkish.
- A `lang` names no language if it's empty, `x-none`, or `und`, `zxx` or `mul` with or without subtags, in any case. It then doesn't hide an `xml:lang` beside it.
- An apostrophe after a number starts a suffix, and is never an inch mark: `55'LED TV` gives `55'led TV`.
- A listed name may start with punctuation, as .NET does, but isn't found where that touches the word before.
- Invisible characters, such as a soft hyphen, are passed over in a list of names and in a description.
- A name is recognized with any I, but a capital never gains or loses a dot.
- A letter only takes its usual other case, even in a listed name. So Σ always becomes σ, and never the final ς.
- İP, İp and ip are a common word even beside a model's number, but İP68 and İP-68 are codes.
- A listed name that has a slash and plain digits next takes its form, as in `13 PRO/14 PRO`, unless it ends a code such as `SM-PRO/14`.
- After a list's number and its hyphen, a listed name or a word with a Turkish letter comes out as after a space. So does a word with a small i that isn't in capitals, as in `2-Kil`. After any other number a short one makes a code, as in `KOD: 15-PRO`. `1-5G` is a range of grams even at a line's start, though 5G is a listed name.
- An İ shows that a part of a chain is a word, so `SİYAH-38` is a word and a number. A small i doesn't.
- A code that a fix could have made of joined words, such as `Mini-X200` or `iPhone-13`, stays as typed, but is read in pieces as `MİNİ-X200` is. So a full stop after its number is doubtful, and only a piece can be listed. With two small words or names, as in `Gri-38-beden`, its words count as ordinary ones.
- The I of a name that's listed in capitals never shows that it's a word, so `HDMİ-2` and `ıban-2` are codes.
- A chain that starts with a count holds no code until after a word with an I or a Turkish letter: `2ADET-MAVI-KALEM-38` gives `2adet-mavı-KALEM-38`.
- A short unknown word beside a number of three or more digits is kept as part of a model code, as in 9103 YE, unless the number has a unit or is a percentage or a count. The unit may be spelled out, as GRAM is, or be a currency sign, and may follow a range or dimensions such as 300X250.
- A percentage has a % touching it on either side. A count has the word ADET next, in any case, with nothing but spaces between. Either may have dots or commas, or be a range such as 100-150. A range never loses digits, so `EOS 250-2 ADET` keeps its code.
- An M after a number and a space is a size if the next word begins with BEDEN, or if the word before the number does, with or without a colon. That word may be in any case, and is on the same line with no other punctuation between. The number may be a range: 38-40, 38 - 40 or 38/40. A size stays as typed and isn't listed, even in `BEDEN: 38 M/S`.
- After a size and a slash, with or without spaces, a number or a range and its M are a size too. The size before may also be an S or an L that BEDEN or another size makes one, or any XS, XL, XXL or XXXL.
- A letter by itself stays as typed, as in "V yaka", except for the Turkish O, the E of E-POSTA and a foreign A.
- A G that touches its number, as in 2.4G or 4G/5G, is kept and listed, unless it ends a range such as 10-15G or follows a times sign. So is the M of 920M or 920M/940M, but not of 1,5M.
- A G that may be a network is listed with its number, and only that whole number counts. It's grams after a percentage, where it ends a range, and where its number follows a times sign.
- For that G, a range has a dash, as in 3-5 G. With spaces around the dash it has to go up, so `3 - 5 G` is grams and `IPHONE 13 - 5 G` is kept. An X or a * is a times sign only after a number, or a number and one word, as in `10 ADET X 5 G`. An X that ends a word or a code isn't one, and nor is a * after a word and a space.
- A list's number is read as the start of such a range: `2 - 5 G DESTEĞİ` gives grams, unlisted. `2- 5 G` and `2) 5 G` are kept and listed.
- A built-in unit of two or more characters, or M² or M³, takes its form right after a unit and a slash. The first unit may be spelled out or be a currency sign, and needs no number if it wouldn't elsewhere, as in `(GR/M2)`. It's kept or listed as it would be alone, so `80G/M2` gives `80G/m2`, with 80G listed. With a space by the slash, or inside a code such as `220V/PA-500`, nothing is read so.
- A unit of bits or bytes that has a small letter, such as Gb or GiB, stays as typed. So does an unlisted unit with µ or Ω, such as MΩ.
- Addresses are web and e-mail ones, and @handles. An & inside the part before an @ belongs to the address, however it's written.
- With no scheme, a host is an address only if it has WWW, if its ending is in src/addresses.stet, or if it has a path and is an IP number or ends in two letters. A word that a dot, a hyphen or an underscore joins to an address is kept with it.
- A non-breaking hyphen (U+2011) links a code, a range or a word before a colon, as `-` does. Of those three, U+2010 links only the word, an en dash only the range, and an underscore only the code.
- An uncertain word's line is counted by LF, so a lone CR starts a sentence but doesn't add a line. Its column counts code points, including those of tags.

**Labels and their values**
- Only spaces may come between a label and its colon. A label may end a hyphenated word, a code or a listed name, but not an address or a suffix.
- A number, a code, a name or an address counts as the word that starts a value, and so does a list's number.
- Any letter by itself is an initial, whose full stop doesn't end a value. Any other doubtful start ends it if that word gets a sentence's capital, as after `50 CM.`
- Where a value ends before a word that has a colon next, that word includes its suffix and its hyphenated parts, as in `E-POSTA:`, but a label stands by itself.
- Each part of a hyphenated word in a value starts with a capital, by the rules for a sentence's first letter. "ile" gets none with any I, and nor do letters that run on from a number, or a suffix whose apostrophe follows ®, ™, ©, +, ) or a double quote.
- A value's uncertain words are found on its new spelling, so `YAZAR: ILHAN` lists nothing.

**Word lists**
- An entry's letters may be of any alphabet. An accent that doesn't join its letter into one character, such as a second dot on an i, makes the line wrong. A file that isn't UTF-8 is unreadable.
- A list doesn't apply to a word that's wholly in foreign marks, or to its suffix.
- A list applies to whatever is recased as a word. That includes LITRE after a number, and the MINI of `MINI 350`, which is listed as `acronym` even so.
- Case is ignored in matching. A typed I fits i and ı, a typed İ or i fits only i, and ı only ı.
- If the visible text has none of ÇĞİÖŞÜçğıöşü, then C, G, O, S and U also fit ç, ğ, ö, ş and ü. They gain no accent.
- The matching entry with the most letters wins. If several tie and disagree on i or ı, even at a capital or in a foreign mark, the word and its suffix are recased as with no list.
- Entries disagree even if only their harmony does. With `kol-` and `köl-`, and no Turkish letter in the description, `KOLI` is recased as with no list, and listed as `word_spelling`. So is the word of `KOL'I`.
- Each I that's made small takes its entry's i or ı, except in a foreign mark, where it's i. The capital of a sentence or of a value's word never gains a dot, and nor does an I whose dot would turn text into markup.
- A browser shows `&micro` as µ, so with `micro` in a list, `USB&MICRO` gives `USB&mıcro`, listed as `word_spelling`. `USB & MICRO` and `USB&amp;MICRO` get their dot.
- For vowel harmony, a stem is read as its entry spells it, and the rest as it comes out. After a, ı, o, u, â, î or û, an I follows its mark. Harmony runs on through a second apostrophe.
- `word_spelling` stands in place of `dotless_i`, for a word whose entries disagree or whose I couldn't gain its dot.
- Any other matched word loses `dotless_i`, unless an I in its ending became ı. Then it's judged by the spelling that it would have with no list. A suffix is judged by its new spelling.

**Markup**
- A mark is a `lang` or an `xml:lang` attribute.
- No mark is carried past the end of its block, though a browser carries an unclosed `<i lang=en>` into the next paragraph.
- When an inline element ends, those still open inside it end too, with their marks and their hiding, and a later end tag isn't matched with them. But a, b, big, code, em, font, i, nobr, s, small, strike, strong, tt and u last until their own end tag or the end of their block. So do template and noscript, whose text no buyer sees.
- An unclosed button, select, object or marquee ends as a span does, unlike in a browser. So the words after `<b><button lang=en>SLIM</b>` are Turkish.
- If a block is still open inside an inline element, that element ends alone.
- Scripts, styles, SVG, the fallback text of a video or the like, and elements hidden by their own `hidden` or `style` attribute aren't changed. Style sheets aren't applied, and a hidden block, `<br>` or picture still starts a sentence.
- A letter that's written as a reference stays one: `&Uuml;` becomes `&uuml;`.
