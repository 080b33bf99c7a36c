# Notes

## Open questions for the owner
- How large is a colleague's share? For now the designer sets it for each round. It's 10 pairs if she doesn't, or every pair if there are fewer.
- Should a colleague who never finished see the ranking once a round is closed? For now they don't, since the spec says "only after finishing".
- Should the designer see who chose or wrote what? For now she sees departments and no names, so that people can be frank. In a department of one, that still tells her who.
- Are circular preferences those of the group, or of one person? For now they're the group's: most prefer A to B, B to C, and C to A.

## Rules that must always hold
1. Nobody is asked about the same pair twice.
2. A colleague sees a round's ranking only after finishing their share of it.
3. Sketches with no chain of comparisons between them are reported as not yet comparable, and are never ranked against each other.
4. Win and loss counts always match the recorded choices.
5. My choice is mine: nobody else can make it, and once it's accepted it's never changed or lost.
6. While a round is open, I can always finish my share.
7. Only the designer and the people she has invited see her sketches.
