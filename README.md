# Two Sketches at a Time

An HTTP service for a designer who gets a thumbs-up on everything. She posts a round of alternative sketches, and each colleague is shown two at a time, chooses one and may say why. The service fits Bradley-Terry strengths, and asks next about the closest calls. She gets a ranked page, with circular preferences, the pairs on which departments disagree, and the comments.

## Running it

    stet build
    DESIGNER_NAME=dee DESIGNER_PASSWORD='a long password' tmp/main

It listens on `HOST` and `PORT` (127.0.0.1 and 8080), and keeps its data in the folder `DATA` (data/). The designer's account is made on the first start. She logs in at `http://127.0.0.1:8080/`, and her list of rounds leads to the rest:

- **Colleagues** (/colleagues) is where she invites someone, changes a department, or marks someone as left or back. Inviting Ann shows a join link, just once. Ann opens it, chooses a password, logs in and makes her choices.
- **New round** (/new-round) takes a title, a share and a sketch on each line, as in `Red fox https://example.com/fox`. The link goes last, with nothing around it: a line is refused if its link has any white space, a `<` or a `>`, more `)` than `(`, or more `]` than `[`. Write a link's own space as `%20`. Sending the same form again posts nothing more.
- **A round's ranked page** has its turnout, which is how many in each department have finished or are partway. "Close round" asks her to confirm first, and so does "Withdraw" beside a sketch.

Nobody is asked about a withdrawn sketch again. It stays on the ranked page, marked "withdrawn", and its choices still count. If it was in Ann's waiting pair, she presses Start for another, and an answer to the old one isn't saved. If too few pairs are left for her share, she finishes by answering those that are.

If Ann sends a pair's form again, as by a double click, she carries on, and is told that her first answer stands. If the round closes before she has finished, its page says how many pairs she answered, and she never sees its ranking.

## The API

The designer can do the same with curl:

    curl -c tmp/dee 127.0.0.1:8080/api/login --json '{"name": "dee", "password": "a long password"}'
    curl -b tmp/dee 127.0.0.1:8080/api/colleagues --json '{"name": "ann", "department": "Sales"}'
    curl -b tmp/dee 127.0.0.1:8080/api/rounds --json '{"title": "Logo", "sketches": [
      {"title": "Fox", "link": "https://example.com/fox"},
      {"title": "Owl", "link": "https://example.com/owl"},
      {"title": "Wave", "link": "https://example.com/wave"}]}'

The invitation's reply has a `code`, and Ann joins at `http://127.0.0.1:8080/join?code=CODE`.

Bodies are JSON, a session is a cookie, and a refusal is `{"error", "message"}`. A sketch's id is its position in its round, from 0. A list marked * takes `limit` and `from`, which is the last page's `next`.

| Route, under /api | For | What it does |
|-|-|-|
| `POST /join` | anyone | Takes `code` and `password` |
| `POST /login` | anyone | Takes `name` and `password` |
| `POST /logout`, `POST /password` | members | The second takes `password` and `new_password` |
| `GET /colleagues`, `POST /colleagues` | designer | Lists them, or invites one by `name` and `department` |
| `PATCH /colleagues/:id` | designer | Sets `department` or `has_left` |
| `POST /rounds` | designer | Takes `title`, `sketches` and an optional `share`, the number of pairs for each colleague |
| `GET /rounds` *, `GET /rounds/:id` | members | Lists rounds, newest first, or shows one, with its `sketches` and the ids of those that are `withdrawn` |
| `POST /rounds/:id/close` | designer | Stops taking choices |
| `POST /rounds/:id/sketches/:sketch/withdraw` | designer | Withdraws a sketch for good, and returns the round. A closed round gets 409, and so does leaving fewer than two sketches. A repeat succeeds and changes nothing |
| `GET /feed` * | colleagues | The open rounds that they haven't finished, with their own `share` and any `pair` that's waiting |
| `POST /rounds/:id/pair` | colleagues | Starts their share, replaces a dropped pair, or returns the `pair` that's waiting. It's safe to repeat, and ignores an `idempotency-key` |
| `POST /rounds/:id/choices` | colleagues | Takes `winner`, `loser` and an optional `comment`. Returns the next `pair`, which is null at the end. A repeat gets 409, unless it repeats an `idempotency-key` |
| `GET /rounds/:id/ranking` | designer, and those who have finished | Ranked `groups`, the `unranked` sketches that are in no choice, and the pairs that are `not_yet_comparable` |
| `GET /rounds/:id/report` | designer | `circles` and `disagreements` |
| `GET /rounds/:id/turnout` | designer | `departments`, each with its `department`, how many have `finished` or are `partway` there, and the `people` who are in it now |
| `GET /rounds/:id/comments` * | designer | Newest first, with departments and no names |

A sketch of strength s is expected to beat one of strength t with a chance of s / (s + t), which the ranking calls `chance_to_beat`. Beside it, `chance_stronger` estimates how likely it is to be truly the better of the two.

## Limits

- **Give a large round a larger `share`.** The default is 10 pairs, which is thin for 50 sketches: with 20 people who all agree, some sketches still rank below one that they beat.
- **Withdrawing can shorten a share.** Withdraw one of three sketches, and a newcomer sees the ranking after one choice. Someone who had already answered the remaining pair sees it at once, and turnout counts them as finished.
- **A choice that repeats an `idempotency-key` gets its first reply,** whose `pair` may have been dropped since. An answer to that gets 409, and `POST /rounds/:id/pair` gives the current one.
- **The pairs can give away the order.** Close calls are neighbors in the ranking, so once the order is clear, a newcomer's first pairs can spell it out. How the pairs change after their own answers can also show which end is the top.
- **The designer can sometimes work out who.** She sees departments and no names. But a department of one tells her who, and she can move someone into one. She can also tell when a choice or a comment came. And if someone she has moved goes on answering, turnout can show that they had begun in their old department. The choosing page warns someone who is alone in their department as it's shown, and of nothing else.
- **The log has who logged in, and when.** It names nobody for asking for a pair or sending a choice, and has no line for an ordinary request. It does give someone's id and the time when they join, log in, change their password, or are marked as left or back. So if only one person in a department has logged in, it tells whose the comments are. A request that the server fails at, or finds too large, can be logged with its route and time, but not its sender. Starting the server with `STET_AUDIT=all` logs who sent every request.
- **The data says who chose and wrote what.** Each choice is saved under its maker's id, so that nobody is asked twice, and its comment is saved along with it. Whoever can read the `DATA` folder or a backup can match them to names. If the designer mustn't be able to, someone else has to run the server.
- **With few votes, circles and disagreements often arise by chance,** even when everyone has the same taste. One vote can be a majority, and nothing is left out for being weak. Twenty people in four departments, who all chose among eight sketches by the same odds, got about 8 disagreements a round, and often a circle. The ranked page warns of this above each list that has anything in it, and shows the votes.
- **Circles are the group's.** One person's own circle isn't looked for. One through far-apart sketches can be missed, since they're seldom paired.
- **`Satış` and `SATIŞ` are two departments.** Case is ignored by Unicode's usual rules, which pair I with i and not with the Turkish ı. Accents count too, so `Πωλήσεις` and `ΠΩΛΗΣΕΙΣ` are also two.
- **A department keeps its first spelling,** in lower case, for as long as any colleague or stored choice has it. So once there's an `aussendienst`, typing `Außendienst` gives that too.
- **A forgotten password can't be replaced.** Inviting the person under a new name makes them a new colleague, who may get pairs that they've seen.
- **An abandoned pair keeps counting as waiting,** even if its colleague has left, so others are asked about it a little less for the rest of the round.
- **A join link has the address at which the designer reached the site.** So she should invite from one that her colleagues can reach too, and not from 127.0.0.1.
- **A link with a non-ASCII host is refused.** Use its xn-- form, such as `https://xn--bcher-kva.example` for `https://bücher.example`.

## What's proved and what's tested

"For every route" marks a rule about stored data, which holds whatever request changes it, and is also checked before each change is saved. The other proofs are about one function each. That the routes call those with the right arguments, and what the JSON and the pages make of their answers, is only tested.

The proofs take the library's store and sign-in on trust, and say nothing of a call that panics. Nor do they cover the old reply that a repeated `idempotency-key` gets, which can show a pair that has since been answered or dropped.

| Rule | Proved | Only tested |
|-|-|-|
| Nobody is asked about the same pair twice | For every route: a pair stays on offer until it's answered or has a withdrawn sketch, and then it's never offered again. The function that reports someone's progress shows just their own waiting pair, with its titles and links | How it's shown |
| The ranking waits for a finished share | The functions that give out a round's counts and its ranking do so to the designer and to those who have finished, and to nobody else. Finishing is answering the posted share or, once a sketch is withdrawn, every pair of those still in. Until then, what a colleague can read through src/access.stet doesn't depend on what others chose or wrote. That leaves out which pair they're offered, which can give away the ranking (see Limits) | That no route shows the results in another way |
| Sketches with no chain are not yet comparable | The ranking that's given out has every sketch once, and it's unranked just if it has never been compared. Two sketches are in one group just if a chain joins them, and are otherwise listed as not yet comparable | How it's shown |
| Counts match the choices | For every route, the stored counts follow the stored choices. The wins and losses that a ranking gives each sketch are the sums of those counts. Each department's counts are those of the stored choices that were made in it | Which column each number is in on the page |
| My choice is mine, and is kept | For every route: a choice answers its maker's own offer and has their department, a comment comes with its writer's new choice, and neither is ever changed or removed. The function that records a choice saves it the right way round, with its whole comment unless that's blank. The one that offers a pair changes nothing but offers | That the button which names a sketch chooses it, and that a choice survives crashes, disk faults and races |
| I can always finish an open round | Asking for a pair is never refused to a colleague and leaves one on offer until their share is done, and an answer to it is accepted unless it has been dropped. The functions behind the feed say that an open round waits for them just until its ranking is open to them. For every route: nobody is offered a pair once they've answered the posted share, and a posted round can only have sketches withdrawn, and be closed | That asking and answering don't panic. That the fit converges and that a pair is left are checked on every call |
| A withdrawn sketch is out for good | For every route: only the designer withdraws, only from an open round, and it's never undone. No new offer or choice has a withdrawn sketch. The function that reports someone's progress never shows one | What a dropped pair's form is told. That a dropped pair doesn't count as waiting. Races, crashes and disk faults |
| Withdrawing changes no win, loss, strength or comment | The function that withdraws adds just that sketch to the round's list, and changes no choice, count, comment or offer. A repeat changes nothing. It refuses just an unknown round or sketch, a closed round, or leaving fewer than two | That the ranking, its strengths, the report and the comments then come out the same. Turnout can change, if a share is shortened |
| A page says what really happened | The function that looks up my earlier answer gives just my stored choice for that pair and round. The one that says I missed a round does so just when it no longer waits for me and its ranking isn't open to me | Which page each form and address leads to, with its words and status. That a repeated form stores nothing, even in a race. Who is warned that they're alone in a department |
| Only invited people see the sketches | Every route needs a signed-in member, but for joining, logging in and the health check. For every route, only the designer changes a round, adds a colleague or sets a department | Invitations, and shutting out someone who has left. That only the designer marks someone as left or back, or reads the comments, the report and the turnout |
| Departments disagree | Given the departments' counts, a pair is reported just if one department has a majority for one sketch, and another for the other. Each side names just the departments that prefer it, with their votes | That each is reported once, and the sharpest first |
| Turnout counts everyone once | A round's `finished` and `partway` add up to the number of people with a stored choice in it. Three steps are proved separately. One calls someone finished just if they've made their share. One picks the commonest of a list of departments, or the first by name on a tie. One gives each department its own numbers, in order of name, with no row of zeros | That the steps are put together so that each person is in the right row and column. Who has joined and hasn't left |
| Turnout doesn't say who answered | Only that `finished` and `partway` don't depend on the order in which people are counted, or on the list of who is in each department now. The designer can still sometimes work out who (see Limits) | That the turnout is the same when two people in a department swap their answers, even after one is moved or leaves |
| A department has one spelling | For every route: nobody is put in a department under another spelling than the one that's found for it, and a choice has its maker's. One is found just if a colleague or a stored choice has a name that the library matches with it, and it's that name | Which names match, and how a new one is spelled. That a department then has one row of turnout, and doesn't disagree with itself. That it can be sent back as it's shown |
| A form posts one round | The function that posts a form adds just its round the first time, and after that changes nothing and gives the same round. For every route, a form's round is never forgotten or replaced | That a form is known again just when it's unchanged, through races, crashes and disk faults. That the page may be kept for the Back button, though no browser has tried it |

These are only tested:
- The strengths, the ranks and the chances. That a group is in order of its ranks is proved.
- Which pair is most worth asking about, and that the server picks it from the recorded choices.
- How /new-round reads and refuses its lines, what /colleagues shows and does, and that only confirming closes a round or withdraws a sketch.
- The circles, the warning about chance, and how the page words the circles and the comments.
- That a colleague can't tell what another wrote, and that the designer can't tell who in a department chose or wrote something. That leaves out a department of one, what she knows of when people answered or logged in, and the data's files (see Limits).
- That a used invitation sets no password and signs nobody in, even in a race.
- That the server prints nobody's name or id for asking or choosing, and still reports a full disk.

src/results.tests compares the server with a plain list of choices, on generated actions. src/turnout.tests does that for turnout, src/department_names.tests for spellings, src/pages/visits.tests for the choosing pages, and src/pages/anonymity.tests checks the warning against a list of who works where. The tests in src/pages/ read the pages' HTML and press their buttons, but no test draws them in a browser. Nor does one check that the data's files are private to their owner.

Start reading at src/state.stet, which has the data and its rules, and src/pairing.stet, which picks the pairs.
