# Notes

## Open questions for the owner
None.

## Rules that must always hold
1. Nobody is asked about the same pair twice.
2. Until I've finished my share of a round, I see nothing of its ranking or of what others chose, apart from which pairs I'm offered. If I never finish, that's so even once it's closed.
3. Sketches with no chain of comparisons between them are reported as not yet comparable, and are never ranked against each other.
4. Win and loss counts always match the recorded choices.
5. My choice is mine: nobody else can make it, and once it's accepted it's never changed or lost.
6. While a round is open, I can always finish my share.
7. Only the designer and the people she has invited see her sketches. A used invitation never changes a password or signs anyone in.
8. Only the designer posts, withdraws, closes, manages colleagues or sees turnout. Opening an address changes nothing, and nor does a form from another site.
9. A form counts once, however often it's sent. My first accepted answer to a pair is the one that stands, and the designer's unchanged form posts one round.
10. A page never tells me that I chose something that I didn't, whatever address I open.
11. Once a sketch is withdrawn, nobody is asked about it and no new choice has it. Withdrawing changes no win, loss, strength or comment.
12. Turnout counts everyone who has chosen in the round exactly once.
13. If two people had swapped all their answers, and gave them while in one department, the turnout would be the same, even after the designer moves one or marks them as left.
14. However its name is typed, one department has one row of turnout, and never disagrees with itself.
15. No line of the log says that I was asked about a pair, or that I chose.

## Other rules

### Posting a round
- A round has 2 to 50 sketches. A title has up to 200 characters, and needs one that can be seen. A link is http or https, has up to 2,000 bytes and no user name or backslash, and is never fetched.
- A share is at least 1 and at most every pair, which is also the default if there are fewer than 10.
- On /new-round, a sketch's link runs from its line's first "http://" or "https://", in any case, and its title is what comes before. Both are trimmed, and a line with nothing to see is ignored.
- A line is refused if it has exactly the title or the link of an earlier one, even of a bad one. If a link has white space or a stray bracket, that's the only reason given about it. The API allows such repeats and such links.
- A refused round gets 400, with all that she typed and every reason. Lines are numbered from 1, counting blank ones. A form of over 1 MiB gets 413, as in the API.
- A round can't be deleted, reopened, or edited except by withdrawing.

### Choosing
- Every colleague is asked about every open round, even one from before they joined. The designer makes no choices.
- Pairs that are not yet comparable are asked about first. After that, a pair is worth the chance that its order is wrong, times what one more choice would teach.
- A pair can't be skipped or called a tie. Which sketch is on the left is random.
- A comment has up to 2,000 characters, and a line break that's typed on the page is one. A blank comment isn't kept.
- The choosing page names my department. It counts me as alone there if no other colleague in it has joined and hasn't left.
- A form that's sent again stores nothing, even after the close. The designer's leads to its round for good, but any change to what she typed, even of a space, makes it another form, and so does opening /new-round afresh. Mine, whatever its button or comment, leads where opening the round would, and only then does that page say which I had chosen.

### Withdrawing and closing
- The pages that confirm closing and withdrawing lead to the ranked page once that's done. The first shows the turnout, and the second already refuses what the API would. Withdrawing a sketch again succeeds even after the close.
- A withdrawn sketch keeps its id, and its choices still count toward their makers' shares. My own share is the round's, or what I've answered plus the pairs that are left for me, if that's fewer. My feed, my pages, the ranking and turnout go by my own share, while the round's `share` stays as posted.
- A dropped pair counts as neither answered nor waiting. Its form leads where opening the round would, even after the close, and that page says why it wasn't saved. If I had already answered the pair, my first answer stands.
- The page which says that a round closed before I finished doesn't suggest trying again. It's a 403, or a 409 if I pressed Start or chose in an unanswered pair, even a made-up one. After such a choice, it adds that the choice came too late and wasn't saved. If I had finished, an old Start button leads to the ranking.
- Only the designer's list and ranked page mark a round "closed".

### The results
- The designer sees the ranking at any time. A colleague's ranked page never has the circles, the disagreements or the comments.
- The fit pulls strengths slightly toward 1, so an unbeaten sketch has a finite one. Strengths mean nothing across groups. Equal sketches share a rank, as in 1, 1, 3.
- A circle is made of strict majorities in direct comparisons. The report has a shortest circle through each sketch that's on one.
- Departments disagree on a pair when one has a strict majority for each sketch. The pairs whose weaker side has the largest lead come first.
- A choice counts for the department that its maker was in at the time, and still counts after they've left.
- Turnout counts someone as partway from their first answer until they finish. They count in the department where they made most of their choices in that round, or the first by name on a tie, even after moving or leaving. `people` counts only those who have joined and haven't left. Rows are in order of Unicode code point.

### Colleagues and departments
- A department's name ignores case, extra spaces, invisible characters and whether an accent is typed separately. A new one is saved without those spaces and characters, and even a colleague who has left, or is the one being moved, keeps its spelling in use. It needs a character that can be seen, and has up to 60 as typed, unless it's typed just as an existing one is shown.
- An invitation works once, for a week, and for whoever holds its code. The join form gives one 403 page for every code that doesn't work, which says to log in if I've already chosen a password, and doesn't suggest trying again. Both it and the join page link to /login.
- /colleagues is in order of name. Someone who is marked as left is "left", whether or not they had joined.
