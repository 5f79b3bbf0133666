# Notes

## Open questions
- SPEC.md doesn't spell the tags. They are modelled on TEI here: `<ex>`, `<del>`, `<add>` and `<gap/>`. Do the scholars already have files in another notation?
- What is "a fitting length"? Here it's exactly the number or range of letters that the gap states, with no tolerance. Only visible letters count, and spaces and supplied letters don't.
- How often is "repeatedly"? Here a habit divides the pair, in the same direction, in two places or more.

## Rules that must always hold
1. I get my transcription back from the combined one, byte for byte.
2. The tags of the combined transcription always nest properly.
3. Where I left a gap, any reading of a fitting length is compatible with it, and no other is.
4. If we see the same letters and expand them differently, neither of us is said to have misread them.
5. Where we only break our lines differently, or carry tags across them differently, we don't disagree.
6. Wherever we do disagree, the report says so.
7. The command never overwrites either of our transcriptions.
