# Reviews

## 2027-01-08, at 7492a0e

**No bug was found in the program.** One promise in README.md was false. It's the first item below.

### What was tried
All of it was against the built server, over HTTP. No page was drawn in a browser.
- 12,000 random steps in 150 rounds, through the API and the forms: asking, choosing, stale and repeated answers, withdrawing, moving, closing and restarting. Pairs, shares, access, counts, strengths, groups, comments, disagreements, turnout and which sketches are on a circle all matched a separate model.
- Four withdrawals racing with doubled answers, 60 times. Five kills while seven people were choosing lost no accepted choice. A second server on the same data, and a data file cut in half, each refuse to start.
- Strangers, colleagues on the designer's routes, someone who has left, forms from another site, made-up addresses, and odd names, departments, links, comments and /new-round lines.
- 50 sketches, with 300 people in 100 departments and 90,000 choices, and then 47 withdrawals. The ranked page took at most 60 ms.

### For the owner to decide
These could hurt a user, but each follows a rule in NOTES.md, a limit in README.md, or the server library's own way. The worst come first.

1. **The pairs can tell a colleague which end of the ranking is the top, before they finish.** README.md said that they can't, so the limit in rule 10 may have been accepted on those words. Post Fox, Owl and Wave with a share of 2. Bob is asked Fox–Owl and Fox–Wave, and then Ann starts and chooses Owl over Wave. If Bob chose Fox both times, her next pair is Fox–Owl. If he turned it down both times, it's Fox–Wave. With eight earlier colleagues and seven sketches, opposite rankings also gave her different pairs. She has to know how pairs are picked to read this.
2. **The server's log says who wrote a comment.** Ann and Bob are both in Sales, and each comments under "The designer sees this with your department, sales, but not your name." The log has a line for each choice, in order, with the round and the chooser's id. `GET /api/colleagues` gives the name for that id, and the comments are in order too. That matters if the designer starts the server herself.
3. **A withdrawal can finish someone's share, and its warning doesn't say so.** In a round of three, Ann answers one pair, and Dee withdraws the third sketch. Ann sees the ranking at once, and turnout moves her from partway to finished. This is the open question in NOTES.md.
4. **A double click on Join reports a failure, though it worked.** The second reply is 403, "That invitation has been used or has expired. Ask the designer for another." The person could log in, but isn't told so. Inviting them again gets "That name is already taken", and a new name makes them a second colleague.
5. **Inviting a second Sam silently cancels the first Sam's link.** Invite Sam in Sales, and then sam in Legal before the first has joined. There's one row, now in legal, and the first link gets 403. The page doesn't say that an invitation was replaced.
6. **A forgotten password can't be replaced.** That includes the designer's: restarting with a new `DESIGNER_PASSWORD` changes nothing. A new `DESIGNER_NAME` adds a second designer, and the first keeps her access.
7. **The default share can misorder a large round.** With 50 sketches and 20 people who all agreed, 11 pairs were ranked against the only way that anyone chose them.
8. **A repeated `idempotency-key` can show a pair that's withdrawn or already answered.** Ann chooses with a key, Dee withdraws a sketch of her next pair, and Ann repeats the request. The reply offers that pair. The same happens if she has answered it meanwhile. No choice is stored twice.
9. **Words after a link become part of it.** On /new-round, `Fox https://example.com/1 (the red one)` posts a link that ends in `/1%20(the%20red%20one)`, with no warning. A round can't be edited, so the cure is to withdraw it or post again.
10. **README.md doesn't say how to let other machines in.** By a name such as sketches.office.example, a page gets 421 until that's in `HOSTS`. The server then won't start until `STET_BEHIND_PROXY` is set. Each refusal names the setting.
11. **A made-up address can say that an answer was lost.** Once sketch 1 is withdrawn, `/rounds/ID?dropped=1&dropped=2` tells Ann "your answer wasn't saved", though she was never offered that pair.

## 2027-01-08, a second review, at e649764

**One small bug was found, in how departments are spelled.** It loses no choice, and changes no ranking.

### The bug
**Some departments' names are shown misspelled.**
- Input: invite one colleague to `Πωλήσεις`, which is Greek for Sales, and another to `Außendienst`.
- The right answer: `πωλήσεις` and `außendienst`. NOTES.md says that departments "are shown in lower case", and only the first letter of each is a capital.
- What it did: /colleagues, the choosing page, turnout, the disagreements and the API show `πωλήσεισ` and `aussendienst`. No Greek word ends in σ.
- A name can also grow past its limit. `Qualitätssicherung für Großkunden, Außendienst, Straßenbau` has 58 characters, and is accepted and shown with 61. Pressing "Change department" without editing it then gets 400, "A department must have 1 to 60 characters."

### What was tried
This looked where the first review didn't. It was against the built server, but for the 31 days, which were simulated. Still no page was drawn in a browser: there was none on the PATH, and Stet's test tabs refuse this package.
- **Upgrades.** Data from the build at 0604fe9 kept its sessions, waiting pairs, results and comments, both directly and by way of 8b9d96a. An old invitation worked, and an old form led to its round. Going back to 8b9d96a refuses to start, and harms nothing.
- **The data's folder.** It works through a link. With each file in turn removed, emptied or changed by a bit, the server gave the same answers or refused to start. When the file couldn't grow, a choice got 507, and all 118 accepted ones were kept. When the folder was swapped for a copy while in use, one more choice was accepted, which the copy lacks, and the next got 503.
- **Statistics.** In 170 rounds, `chance_stronger`, the length of each shortest circle and every column of the ranked page matched a separate calculation. With known strengths, chances in the 50s, 60s, 70s, 80s and 90s came true 56, 66, 72, 85 and 99 times in 100. A department with the opposite taste gave a disagreement in all 30 tries. A 49-way tie shares rank 1, and the lower id was on the left in 629 of 1,225 pairs.
- **Long lists.** Paging through 3,201 rounds and 1,225 comments, by the API and by the pages' links, missed and repeated nothing. A feed of 200 large rounds with withdrawals took 26 ms.
- **Accounts.** Old cookies after logging out, changing a password, leaving and coming back, and 31 days. Four people racing for one code, 40 logins at once, a colleague's name as `DESIGNER_NAME`, and the headers of an https proxy.

### For the owner to decide
An owner could have wanted each of these. The worst come first, and the numbers go on from the first review's.

12. **"Where departments disagree" fills up by chance.** In 100 rounds of eight sketches, 20 people in four departments all chose by the same odds. Every round reported at least 3 disagreements, and the average was 8 of the 28 pairs. 38 rounds also reported a circle. That follows NOTES.md, and the votes are shown, but neither the page nor README.md warns of it.
13. **Someone who has finished can read a colleague's choice.** Ann finishes, and reloads the ranked page after Bob answers a pair. One sketch has gained a win and another a loss, which is his choice. She only has to know when he's answering. README.md's limits say this of the designer alone.
14. **Marking someone as left cancels their invitation for good.** Invite Sam, mark him as left, and then as back. He's listed as invited again, but his new and unused link gets 403, "That invitation has been used or has expired." NOTES.md doesn't give this rule. Inviting him again works.
15. **A department typed in capitals can become a second one.** Turkish `Satış` and `SATIŞ` get two rows of turnout, and the report has `satış` disagreeing with `satiş`. `Πωλήσεις` and `ΠΩΛΗΣΕΙΣ` are two as well. NOTES.md says that case is ignored, but here that depends on the language.
16. **Titles and names that look the same get past the checks for repeats.** /new-round accepts "Red fox" twice if one has a doubled space, and "Café" twice if one has a separate accent. /colleagues invites "Ann Lee" with a doubled space when Ann Lee has already joined.
17. **A pasted list of links can be posted broken,** much as in point 9. `[Fox](https://e.com/1)` becomes the title `[Fox](` and the link `https://e.com/1)`, and `Fox <https://e.com/1>` keeps its brackets too. Two sketches parted by a Unicode line separator (U+2028) become one.
18. **A form sent after the session has ended doesn't lead to the login.** A choice, or even "Log out", gets 401, with "sign in to do this" and "Go back to try again". And someone who opens a round's link while signed out lands on the list after logging in, and not on that round.
