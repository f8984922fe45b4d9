# Notes

## Open questions
- **Which tags, and what marks a foreign phrase?** The spec doesn't say. Tags are taken to be HTML, and a mark is a `lang` attribute. BBCode, such as `[B]`, is read as text.
- **Does "addresses" include postal ones?** It's taken to mean web and e-mail addresses. A postal address stays exact only inside `<address>`.
- **When is part of a mixed-case sentence shouting?** Three capital words in a row are taken as shouting, and one or two as emphasis.

## Rules that must always hold
1. Only the case of visible letters changes. Nothing that a buyer reads is added, lost or respelled.
2. Tags and addresses stay exact, and no text turns into a tag.
3. Model codes stay as typed, and units and listed names come out in their proper form.
4. Each letter follows the language of its innermost mark: I becomes ı in Turkish, and i elsewhere.
5. An ordinary mixed-case sentence is left alone.
6. Formatting in the middle of a word or a sentence makes no difference to its case.
7. Fixing a description a second time changes nothing.
