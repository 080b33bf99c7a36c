# Notes

## Open questions for the owner
- May the pairs give away the order before a share is finished? For now they can. Close calls are neighbors in the ranking, so once the order is clear, a newcomer's first pairs spell it out, all but which end is the top. Mixing in random pairs would blur that, and settle close calls more slowly. It would also find circles through far-apart sketches, which are seldom paired now.
- How large is a colleague's share? For now the designer sets it for each round. It's 10 pairs if she doesn't, or every pair if there are fewer. That's thin for a large round: with 50 sketches and 20 people who all agree, some sketches still rank below one that they beat. The default could grow with the round.
- Should a colleague who never finished see the ranking once a round is closed? For now they don't, since the spec says "only after finishing". Their page says just that, and not that the round is closed.
- Should the designer see who chose or wrote what? For now she sees departments and no names, so that people can be frank. In a department of one, that still tells her who, and she can move someone into one without their knowing. She can also tell when a choice came, by watching the counts or from a comment's cursor. Hiding who would take holding results until a round closes, and leaving out small departments.
- Are circular preferences those of the group, or of one person? For now they're the group's: most prefer A to B, B to C, and C to A.
- How should a forgotten password be replaced? For now it can't be: the service sends no mail, and if the designer could reset one she could choose in anyone's name. Inviting the person under a new name makes them a new colleague, who may get pairs that they've seen.
- When has someone stopped looking at a pair? For now never, even if they've left, so each pair that's abandoned is asked a little less for the rest of the round. It could stop counting after an hour or a day, if offers stored their time.

## Rules that must always hold
1. Nobody is asked about the same pair twice.
2. A colleague sees a round's ranking only after finishing their share of it.
3. Sketches with no chain of comparisons between them are reported as not yet comparable, and are never ranked against each other.
4. Win and loss counts always match the recorded choices.
5. My choice is mine: nobody else can make it, and once it's accepted it's never changed or lost.
6. While a round is open, I can always finish my share.
7. Only the designer and the people she has invited see her sketches.

## Other rules
- A round has 2 to 50 sketches. A title has up to 200 characters, a comment 2,000 and a department 60. A title or a department needs one that can be seen. A link is http or https, has up to 2,000 bytes, and is never fetched. One with a user name or a backslash is refused, since a page can't lead to it.
- A round can't be edited, deleted or reopened. Every colleague is asked about every open round, even one from before they joined.
- The designer makes no choices, and sees the ranking at any time. Colleagues never see the circles, the disagreements or the comments.
- A pair can't be skipped or called a tie. Which sketch is on the left is random. A blank comment isn't kept, and a line break that's typed on the page is one character.
- Pairs that are not yet comparable are asked about first. After that, a pair is worth the chance that its order is wrong, times what one more choice would teach. Pairs that others have been offered and haven't answered are worth less.
- The fit pulls strengths slightly toward 1, so an unbeaten sketch has a finite one. Strengths mean nothing across groups. Equal sketches share a rank, as in 1, 1, 3.
- A circle is made of strict majorities in direct comparisons. The report has a shortest circle through each sketch that's on one.
- Departments disagree on a pair when one has a strict majority for each sketch, however few chose. The votes are shown, and the pairs whose weaker side has the largest lead come first.
- Department names ignore case, extra spaces and invisible characters, and are shown in lower case. A choice counts for the department that its maker was in at the time, and still counts after they've left.
- An invitation works once, for a week, and for whoever holds its code. Inviting the same name again before they've joined replaces it.
