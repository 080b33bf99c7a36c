# Reviews

## 2027-01-08, at 7492a0e

**No bug was found in the program.** One promise in README.md was false. It's the first item below.

### What was tried
All of it was against the built server, over HTTP. No page was drawn in a browser.
- 12,000 random steps in 150 rounds, through the API and the forms: asking, choosing, stale and repeated answers, withdrawing, moving, closing and restarting. Pairs, shares, access, counts, strengths, groups, comments, disagreements, turnout and which sketches are on a circle all matched a separate model.
- Four withdrawals racing with doubled answers, 60 times. Five kills while seven people were choosing lost no accepted choice. A second server on the same data, and a data file cut in half, each refuse to start.
- Strangers, colleagues on the designer's routes, someone who has left, forms from another site, made-up addresses, and odd names, departments, links, comments and /new-round lines.
- 50 sketches, with 300 people in 100 departments and 90,000 choices, and then 47 withdrawals. The ranked page took at most 60 ms.

### For the owner to decide
These could hurt a user, but each follows a rule in NOTES.md, a limit in README.md, or the server library's own way. The worst come first.

1. **The pairs can tell a colleague which end of the ranking is the top, before they finish.** README.md said that they can't, so the limit in rule 10 may have been accepted on those words. Post Fox, Owl and Wave with a share of 2. Bob is asked Fox–Owl and Fox–Wave, and then Ann starts and chooses Owl over Wave. If Bob chose Fox both times, her next pair is Fox–Owl. If he turned it down both times, it's Fox–Wave. With eight earlier colleagues and seven sketches, opposite rankings also gave her different pairs. She has to know how pairs are picked to read this.
2. **The server's log says who wrote a comment.** Ann and Bob are both in Sales, and each comments under "The designer sees this with your department, sales, but not your name." The log has a line for each choice, in order, with the round and the chooser's id. `GET /api/colleagues` gives the name for that id, and the comments are in order too. That matters if the designer starts the server herself.
3. **A withdrawal can finish someone's share, and its warning doesn't say so.** In a round of three, Ann answers one pair, and Dee withdraws the third sketch. Ann sees the ranking at once, and turnout moves her from partway to finished. This is the open question in NOTES.md.
4. **A double click on Join reports a failure, though it worked.** The second reply is 403, "That invitation has been used or has expired. Ask the designer for another." The person could log in, but isn't told so. Inviting them again gets "That name is already taken", and a new name makes them a second colleague.
5. **Inviting a second Sam silently cancels the first Sam's link.** Invite Sam in Sales, and then sam in Legal before the first has joined. There's one row, now in legal, and the first link gets 403. The page doesn't say that an invitation was replaced.
6. **A forgotten password can't be replaced.** That includes the designer's: restarting with a new `DESIGNER_PASSWORD` changes nothing. A new `DESIGNER_NAME` adds a second designer, and the first keeps her access.
7. **The default share can misorder a large round.** With 50 sketches and 20 people who all agreed, 11 pairs were ranked against the only way that anyone chose them.
8. **A repeated `idempotency-key` can show a pair that's withdrawn or already answered.** Ann chooses with a key, Dee withdraws a sketch of her next pair, and Ann repeats the request. The reply offers that pair. The same happens if she has answered it meanwhile. No choice is stored twice.
9. **Words after a link become part of it.** On /new-round, `Fox https://example.com/1 (the red one)` posts a link that ends in `/1%20(the%20red%20one)`, with no warning. A round can't be edited, so the cure is to withdraw it or post again.
10. **README.md doesn't say how to let other machines in.** By a name such as sketches.office.example, a page gets 421 until that's in `HOSTS`. The server then won't start until `STET_BEHIND_PROXY` is set. Each refusal names the setting.
11. **A made-up address can say that an answer was lost.** Once sketch 1 is withdrawn, `/rounds/ID?dropped=1&dropped=2` tells Ann "your answer wasn't saved", though she was never offered that pair.
