# Notes

## Open questions for the owner
None.

## Rules that must always hold
1. Nobody is asked about the same pair twice.
2. A colleague sees a round's ranking only after finishing their share of it. Someone who never finished never sees it, even once the round is closed.
3. Sketches with no chain of comparisons between them are reported as not yet comparable, and are never ranked against each other.
4. Win and loss counts always match the recorded choices.
5. My choice is mine: nobody else can make it, and once it's accepted it's never changed or lost.
6. While a round is open, I can always finish my share.
7. Only the designer and the people she has invited see her sketches.
8. However often I send a form, my first accepted answer to a pair is the one that counts, and it counts once.
9. A page never tells me that I chose something that I didn't, whatever address I open.
10. No page shows me anything of what others chose before I've finished my share, apart from which pairs I'm offered.
11. Turnout counts everyone who has chosen in the round exactly once.
12. If two people in one department had swapped all their answers, the turnout would be the same, even after the designer moves one or marks them as left.
13. However often the designer sends a form unchanged, it posts one round.
14. Only the designer posts, withdraws, closes, manages colleagues or sees turnout. Opening an address changes nothing, and nor does a form from another site.
15. Once a sketch is withdrawn, nobody is asked about it, and no new choice has it.
16. Withdrawing changes no win, loss, strength or comment.
17. No line of the log says that I was asked about a pair, or that I chose.
18. A used invitation never changes a password or signs anyone in.
19. However its name is typed, one department has one row of turnout, and never disagrees with itself.

## Other rules
- A round has 2 to 50 sketches. A title has up to 200 characters, a comment 2,000 and a department 60. A title or a department needs one that can be seen. A link is http or https, has up to 2,000 bytes, and is never fetched. One with a user name or a backslash is refused, since a page can't lead to it. So is one with a non-ASCII host, whose xn-- form works.
- The designer sets each round's share. If she doesn't, it's 10 pairs however large the round is, or every pair if there are fewer.
- My own share is the round's, or what I've answered plus the pairs that are left for me, if withdrawals make that fewer. My feed, my pages, the ranking and turnout all go by my own share, so a withdrawal can finish it for me. Such a withdrawal isn't refused, and the round's `share` stays as posted.
- On /new-round, a sketch's link runs from its line's first "http://" or "https://", in any case, and its title is what comes before. Both are trimmed, and a line with nothing to see is ignored. A line is refused if it has exactly the title or the link of an earlier one, even of a bad one. If a link has white space or a stray bracket, that's the only reason given about it. The API allows such repeats and such links.
- A refused round gets 400, with all that she typed and every reason. Lines are numbered from 1, counting blank ones. A form of over 1 MiB gets 413, as in the API.
- A form that has posted a round leads to that round for good. Any change to what she typed, even of a space, makes it another form, and so does opening /new-round afresh.
- "Close round" leads to a page with the turnout and a warning, and only confirming there closes the round. Once it's closed, that page leads to the ranked page. Only the designer's list and ranked page mark a round "closed".
- "Withdraw" is beside each sketch that's still in, on the designer's ranked page of an open round. It leads to a warning, and only confirming there withdraws the sketch, for good. A closed round gets 409, and so does leaving fewer than two sketches, already on the warning's page. Withdrawing a sketch again succeeds and changes nothing, even after the close, and its warning's page leads to the ranked page.
- A withdrawn sketch keeps its id and its place on the ranked page, where everyone sees it marked "withdrawn". Its choices still count, in the results and toward their makers' shares.
- A waiting pair with a withdrawn sketch is dropped, and counts as neither answered nor waiting. I get another by pressing Start again, or by asking the API for a pair.
- An answer to a dropped pair stores nothing, and the API refuses it with 409. Its form leads where opening the round would, even after the close, and that page says why it wasn't saved. Any pair with a withdrawn sketch that I haven't answered is treated so. If I had answered it, my first answer stands.
- A round can't be deleted, reopened, or edited except by withdrawing. Every colleague is asked about every open round, even one from before they joined.
- The designer makes no choices, and sees the ranking at any time. She sees departments and no names, and nothing stops her from working out who by timing, or by moving someone. Colleagues never see the circles, the disagreements or the comments.
- A pair can't be skipped or called a tie. Which sketch is on the left is random. A blank comment isn't kept, and a line break that's typed on the page is one character.
- A choosing form for a pair that I've answered stores nothing, whatever its button or comment, even after the close. It leads where opening the round would, and that page says which I had chosen. Opening the round in the ordinary way doesn't. The API refuses a repeated choice with 409.
- If a round closed before I finished, its pages say so, with how many pairs I answered, and don't suggest trying again. That's a 403, or a 409 if I pressed Start or chose in an unanswered pair. After such a choice, the page adds that it came too late and wasn't saved. A made-up form gets that page too. If I had finished, an old Start button leads to the ranking.
- Pairs that are not yet comparable are asked about first. After that, a pair is worth the chance that its order is wrong, times what one more choice would teach, even where that gives away the order. Pairs that others have been offered and haven't answered are worth less, however long ago they were abandoned.
- The fit pulls strengths slightly toward 1, so an unbeaten sketch has a finite one. Strengths mean nothing across groups. Equal sketches share a rank, as in 1, 1, 3.
- A circle is the group's, and not one person's. It's made of strict majorities in direct comparisons. The report has a shortest circle through each sketch that's on one.
- Departments disagree on a pair when one has a strict majority for each sketch, however few chose. The votes are shown, and the pairs whose weaker side has the largest lead come first.
- Department names ignore case, extra spaces, invisible characters and whether an accent is typed separately. A name that matches the department of any colleague, even one who has left or is the one being moved, or of any stored choice, takes that spelling. Any other is shown as typed, in lower case, without those spaces and characters. A saved spelling never changes.
- A department that's typed just as it's shown is accepted whatever its length, for any colleague. Sending someone's own back changes nothing. Any other text has the limit of 60 characters, as typed.
- A choice counts for the department that its maker was in at the time, and still counts after they've left.
- Turnout counts someone as finished once they've answered their share, and as partway once they've answered any of it. They count in the department where they made most of their choices in that round, or the first by name on a tie, even after moving or leaving. Turnout needn't hide someone who is moved and goes on answering, so rule 12 is about answers that the two gave while in one department. `people` is those in the department now who have joined and haven't left. Rows are in order of name, by Unicode code point, and one of three zeros is left out.
- The choosing page names my department. It warns that the designer can tell it's me if no other colleague who has joined, and hasn't left, is in it when the page is shown.
- An invitation works once, for a week, and for whoever holds its code. Inviting the same name again before they've joined replaces it. The join form gives one 403 page for every code that doesn't work, which says to log in if I've already chosen a password, and doesn't suggest trying again. Both it and the join page link to /login.
- /colleagues is in order of name. Someone who is marked as left is "left", whether or not they had joined. A join link is shown only on the reply to its invitation, and has the address at which the designer reached the site.
- A forgotten password can't be replaced.
