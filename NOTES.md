# Notes

## Open questions
SPEC.md is a brief, so these were decided here.
- **May a test that breaks the rules be saved?** Yes, but only after a question, so that half-done work can be kept. It stays marked as invalid.
- **Which tests can reach a limit?** Only valid ones, as they stand in the editor, saved or not.
- **Are fractions needed?** A value is a whole number or a word. There are no decimal fractions.

## Rules that must always hold
1. A test is marked valid only if every value, space and line break in it fits the description, and a test that fits is marked valid.
2. A number is checked against its range exactly, however many digits it has.
3. A broken promise points at values that really break it.
4. The editor changes nothing that I typed, except a count that was right and that my edit would have made wrong. Undo takes both back.
5. A saved test has clean spacing, and the same values that I saw.
6. A limit is shown as reached only if a valid test reaches it.
7. I don't lose work without being asked, whether it's in the editor or was saved by someone else.
