# Two Sketches at a Time

This is an HTTP service for a designer who gets a thumbs-up on everything and learns nothing from it. She posts a round of alternative sketches, as titles and links. Each colleague is shown two at a time, chooses one and may say why. The number of pairs that each is asked about is their *share*, and they see the ranking only once they've finished it.

The service fits Bradley-Terry strengths, which estimate how likely each sketch is to beat another, and asks next about the closest calls. The designer gets a ranked page with the comments, the pairs on which departments disagree, and any circular preferences, where A beats B, B beats C and C beats A.

## From an empty folder to a ranking

Run this in a shell at the project's top. It needs `stet`, `curl` and `jq`, and port 8080 has to be free.

```sh
stet build
demo=$(mktemp -d)
DATA=$demo/data DESIGNER_NAME=dee DESIGNER_PASSWORD='a long password' tmp/main &
server=$!
curl -s -o /dev/null --retry 10 --retry-connrefused 127.0.0.1:8080/healthz

# Calls the API as one person, and keeps their session's cookie.
as() { curl -s -b "$demo/$1" -c "$demo/$1" "127.0.0.1:8080/api$2" --json "$3"; }

# Dee, the designer, invites Ann and posts three sketches.
as dee /login '{"name": "dee", "password": "a long password"}' > /dev/null
code=$(as dee /colleagues '{"name": "ann", "department": "Sales"}' | jq -r .code)
round=$(as dee /rounds '{"title": "Logo", "sketches": [
  {"title": "Fox", "link": "https://example.com/fox"},
  {"title": "Owl", "link": "https://example.com/owl"},
  {"title": "Wave", "link": "https://example.com/wave"}]}' | jq -r .id)

# Ann joins and answers her three pairs. She always prefers the sketch that was listed first.
as ann /join '{"code": "'"$code"'", "password": "another long one"}'
as ann /login '{"name": "ann", "password": "another long one"}' > /dev/null
for pair in 1 2 3; do
  choice=$(as ann "/rounds/$round/pair" '{}' | jq '[.pair[].id] | {winner: min, loser: max}')
  as ann "/rounds/$round/choices" "$choice" > /dev/null
done

# She has finished her share, so she may see the ranking.
curl -s -b "$demo/ann" "127.0.0.1:8080/api/rounds/$round/ranking" |
  jq -r '.groups[0][] | "\(.rank). \(.sketch.title) won \(.wins) and lost \(.losses)"'
kill $server
```

After the lines from the build and the server's start, it prints:

```text
1. Fox won 2 and lost 0
2. Owl won 1 and lost 1
3. Wave won 0 and lost 2
```

## Using the pages

People can do all of that in a browser. To try it, leave out the example's last line, and log in as `dee` at `http://127.0.0.1:8080/`. The designer's list of rounds leads to the rest:

- **Colleagues** (/colleagues) is where she invites someone, changes a department, or marks someone as left or back. Inviting Ann shows a join link, just once. Ann opens it, chooses a password, logs in and makes her choices.
- **New round** (/new-round) takes a title, a share and a sketch on each line, as in `Red fox https://example.com/fox`. The link goes last, with nothing around it: a line is refused if its link has any white space, a `<` or a `>`, more `)` than `(`, or more `]` than `[`. Write a link's own space as `%20`. Sending the same form again posts nothing more.
- **A round's ranked page** has its turnout, which is how many in each department have finished or are partway. "Close round" asks her to confirm first, and so does "Withdraw" beside a sketch.

Nobody is asked about a withdrawn sketch again. It stays on the ranked page, marked "withdrawn", and its choices still count. If it was in Ann's waiting pair, she presses Start for another, and an answer to the old one isn't saved. If too few pairs are left for her share, she finishes by answering those that are.

If Ann sends a pair's form again, as by a double click, she carries on, and is told that her first answer stands. If the round closes before she has finished, its page says how many pairs she answered, and she never sees its ranking.

## Running the server

The server takes its settings from the environment.

| Setting | What it's for |
|-|-|
| `DESIGNER_NAME`, `DESIGNER_PASSWORD` | The designer's account, which is made on the first start |
| `DATA` | The folder that holds the data, data/ by default |
| `HOST`, `PORT` | Where it listens, 127.0.0.1 and 8080 by default |
| `HOSTS` | The names by which people reach it |
| `STET_BEHIND_PROXY` | `https` or `http`, for how browsers reach a proxy in front of it, or `none` if there's no proxy |

### Letting other machines in

By default, only the server's own machine can reach it. To open it to an office's network, set all three of these:

    HOST=0.0.0.0 HOSTS=sketches.office.example STET_BEHIND_PROXY=none

`HOST` has it listen on every address. A request by a name such as sketches.office.example gets 421 until that name is in `HOSTS`. The server then refuses to start until `STET_BEHIND_PROXY` is set, because with `none`, passwords and sessions cross the network unencrypted. To encrypt them, run an https proxy on the same machine, leave `HOST` unset and set `STET_BEHIND_PROXY=https`.

## The API

Bodies are JSON, a session is a cookie, and a refusal is `{"error", "message"}`. A sketch's id is its position in its round, from 0. A list marked * takes `limit` and `from`, which is the last page's `next`.

| Route, under /api | For | What it does |
|-|-|-|
| `POST /join` | anyone | Takes `code` and `password` |
| `POST /login` | anyone | Takes `name` and `password` |
| `POST /logout`, `POST /password` | members | The second takes `password` and `new_password` |
| `GET /colleagues`, `POST /colleagues` | designer | Lists them, or invites one by `name` and `department` |
| `PATCH /colleagues/:id` | designer | Sets `department` or `has_left` |
| `POST /rounds` | designer | Takes `title`, `sketches` and an optional `share`, the number of pairs for each colleague |
| `GET /rounds` *, `GET /rounds/:id` | members | Lists rounds, newest first, or shows one, with its `sketches` and the ids of those that are `withdrawn` |
| `POST /rounds/:id/close` | designer | Stops taking choices |
| `POST /rounds/:id/sketches/:sketch/withdraw` | designer | Withdraws a sketch for good, and returns the round. A closed round gets 409, and so does leaving fewer than two sketches. A repeat succeeds and changes nothing |
| `GET /feed` * | colleagues | The open rounds that they haven't finished, with their own `share` and any `pair` that's waiting |
| `POST /rounds/:id/pair` | colleagues | Starts their share, replaces a dropped pair, or returns the `pair` that's waiting. It's safe to repeat, and ignores an `idempotency-key` |
| `POST /rounds/:id/choices` | colleagues | Takes `winner`, `loser` and an optional `comment`. Returns the next `pair`, which is null at the end. A repeat gets 409, unless it repeats an `idempotency-key` |
| `GET /rounds/:id/ranking` | designer, and those who have finished | Ranked `groups`, the `unranked` sketches that are in no choice, and the pairs that are `not_yet_comparable` |
| `GET /rounds/:id/report` | designer | `circles` and `disagreements` |
| `GET /rounds/:id/turnout` | designer | `departments`, each with its `department`, how many have `finished` or are `partway` there, and the `people` who are in it now |
| `GET /rounds/:id/comments` * | designer | Newest first, with departments and no names |

A sketch of strength s is expected to beat one of strength t with a chance of s / (s + t), which the ranking calls `chance_to_beat`. Beside it, `chance_stronger` estimates how likely it is to be truly the better of the two.

## Limits

### The results

- **Give a large round a larger `share`.** The default is 10 pairs, which is thin for 50 sketches: with 20 people who all agree, some sketches still rank below one that they beat.
- **With few votes, circles and disagreements often arise by chance,** even when everyone has the same taste. One vote can be a majority, and nothing is left out for being weak. Twenty people in four departments, who all chose among eight sketches by the same odds, got about 8 disagreements a round, and often a circle. The ranked page warns of this above each list that has anything in it, and shows the votes.
- **Circles are the group's.** One person's own circle isn't looked for. One through far-apart sketches can be missed, since they're seldom paired.
- **An abandoned pair keeps counting as waiting,** even if its colleague has left, so others are asked about it a little less for the rest of the round.

### What people can find out

- **The pairs can give away the order.** Close calls are neighbors in the ranking, so once the order is clear, a newcomer's first pairs can spell it out. How the pairs change after their own answers can also show which end is the top.
- **Someone who has finished can work out another's choice.** If Ann reloads the ranked page after Bob answers a pair, one sketch has gained a win and another a loss. She sees neither his name nor his comment, but she only has to know when he's answering.
- **The designer can sometimes work out who.** She sees departments and no names. But a department of one tells her who, and she can move someone into one. She can also tell when a choice or a comment came. And if someone she has moved goes on answering, turnout can show that they had begun in their old department. The choosing page warns someone who is alone in their department as it's shown, and of nothing else.
- **The log has who logged in, and when.** It names nobody for asking for a pair or sending a choice, and has no line for an ordinary request. It does give someone's id and the time when they join, log in, change their password, or are marked as left or back. So if only one person in a department has logged in, it tells whose the comments are. A request that the server fails at, or finds too large, can be logged with its route and time, but not its sender. Starting the server with `STET_AUDIT=all` logs who sent every request.
- **The data says who chose and wrote what.** Each choice is saved under its maker's id, so that nobody is asked twice, and its comment is saved along with it. Whoever can read the `DATA` folder or a backup can match them to names. If the designer mustn't be able to, someone else has to run the server.

### Invitations, passwords and sessions

- **A join link has the address at which the designer reached the site.** So she should invite from one that her colleagues can reach too, and not from 127.0.0.1.
- **Inviting a name again replaces its invitation,** if that person hasn't joined yet, and the page doesn't say so. Two people called Sam need different names.
- **Marking someone as left cancels their invitation.** Once they're marked as back, they're listed as invited again, but their old link gets 403. Invite them again for a new one.
- **A colleague's forgotten password can't be replaced.** Inviting the person under a new name makes them a new colleague, who may get pairs that they've seen.
- **Nor can the designer's.** Restarting with a new `DESIGNER_PASSWORD` changes nothing. A new `DESIGNER_NAME` that no colleague has adds a second designer, with the password that's set then. The first keeps her access, and neither is listed as a colleague.
- **A form that's sent after its session has ended isn't saved.** It gets 401, with "sign in to do this", and doesn't lead to the login page. Opening a round does, but logging in then leads to the list of rounds. The same pair is still waiting in the round.

### Names, titles and links

- **Titles and names that look alike can count as different.** /new-round takes `Red fox` twice if one has a doubled space, and `Café` twice if one's accent is a separate character. Once Ann Lee has joined, `ann lee` is taken, but her name with a doubled space invites a second colleague.
- **`Satış` and `SATIŞ` are two departments.** Case is ignored by Unicode's usual rules, which pair I with i and not with the Turkish ı. Accents count too, so `Πωλήσεις` and `ΠΩΛΗΣΕΙΣ` are also two.
- **A department keeps its first spelling,** in lower case, for as long as any colleague or stored choice has it. So once there's an `aussendienst`, typing `Außendienst` gives that too.
- **A link with a non-ASCII host is refused.** Use its xn-- form, such as `https://xn--bcher-kva.example` for `https://bücher.example`.

### Withdrawing and repeating

- **Withdrawing can shorten a share,** and its warning doesn't say so. Withdraw one of three sketches, and a newcomer sees the ranking after one choice. Someone who had already answered the remaining pair sees it at once, and turnout counts them as finished.
- **A made-up address can say that an answer wasn't saved.** That's so for any unanswered pair with a withdrawn sketch, even one that the reader was never offered.
- **A choice that repeats an `idempotency-key` gets its first reply,** whose `pair` may have been dropped since. An answer to that gets 409, and `POST /rounds/:id/pair` gives the current one.

## What's proved and what's only tested

`stet prove` checks the proofs, and `stet test --scripts` runs the tests.

"For every route" marks a rule about stored data, from src/table_rules.stet. It holds whatever request changes the data, and is also checked before each change is saved. Each of the other proofs is about the function that it names. That the routes call those functions with the right arguments, and what the JSON and the pages make of their answers, is only tested.

The proofs take the library's store and sign-in on trust, and say nothing of a call that panics. Nor do they cover the old reply that a repeated `idempotency-key` gets, which can show a pair that has since been answered or dropped.

### Nobody is asked about the same pair twice

Proved:
- For every route, a pair stays on offer until it's answered or has a withdrawn sketch, and then it's never offered to that person again.
- `feed.progress` shows someone just their own waiting pair, with its titles and links.

How the pair is shown is only tested.

### The ranking waits for a finished share

Finishing means answering the posted share or, once a sketch is withdrawn, every pair of those still in.

Proved:
- `State.tally_for` and `results.ranking_view` give a round's counts and its ranking to the designer and to those who have finished, and to nobody else.
- Until then, what a colleague can read through src/access.stet doesn't depend on what others chose or wrote (`hides_what_others_chose`). That leaves out which pair they're offered, which can give away the ranking (see Limits).

It's only tested that no route shows the results in another way.

### Sketches with no chain of comparisons are not yet comparable

Proved:
- The ranking from `results.ranking_view` has every sketch once, and a sketch is unranked just if it has never been compared.
- Two sketches are in one of its groups just if a chain joins them, and are otherwise listed as not yet comparable.
- Each of its groups is in order of rank.

The ranks themselves, the strengths, the chances and how they're all shown are only tested.

### The counts match the choices

Proved:
- For every route, the stored counts follow the stored choices.
- The wins and losses that `results.ranking_view` gives each sketch are the sums of those counts.
- `State.department_tallies` gives each department the counts of the stored choices that were made in it.

It's only tested that the page has each number in the right column.

### A colleague's choice is their own, and is kept

Proved:
- For every route, a choice answers its maker's own offer and has their department, and a comment comes with its writer's new choice. Neither is ever changed or removed.
- `State.record_choice` saves a choice the right way round, with its whole comment unless that's blank.
- `State.offer_pair` changes nothing but offers.

It's only tested that the button which names a sketch chooses it, and that a choice survives crashes, disk faults and races.

### A colleague can always finish an open round

Proved:
- `State.offer_pair` never refuses a colleague in an open round, and leaves a pair on offer until their share is done.
- `State.record_choice` accepts an answer to that pair, unless a withdrawal has dropped it.
- `State.awaits` and `feed.progress` say that an open round waits for someone just until its ranking is open to them.
- For every route, nobody is offered a pair once they've answered the posted share. A posted round can only have sketches withdrawn, and be closed.

It's only tested that asking and answering don't panic. That the fit converges and that a pair is left are checked on every call.

### A withdrawn sketch is out for good

Proved:
- For every route, only the designer withdraws, only from an open round, and it's never undone.
- For every route, no new offer or choice has a withdrawn sketch.
- `feed.progress` never shows a withdrawn sketch.

It's only tested what a dropped pair's form is told, that a dropped pair doesn't count as waiting, and that a withdrawal survives races, crashes and disk faults.

### Withdrawing changes no win, loss, strength or comment

Proved:
- `State.withdraw` adds just that sketch to the round's list, and changes no choice, count, comment or offer. A repeat changes nothing.
- It refuses just an unknown round or sketch, a closed round, or leaving fewer than two.

It's only tested that the ranking, its strengths, the report and the comments then come out the same. Turnout can change, if a share is shortened.

### A page says what really happened

Proved:
- `State.own_choice` gives someone just their own stored choice for that pair and round.
- `State.has_missed` says that a colleague missed a round just when it no longer waits for them and its ranking isn't open to them.

It's only tested which page each form and address leads to, with what words and status. So is that a repeated form stores nothing, even in a race, and who is warned that they're alone in a department.

### Only invited people see the sketches

Proved:
- Each route that `main.add_routes` adds needs a signed-in member, except for joining, logging in and the health check.
- For every route, only the designer changes a round, adds a colleague or sets a department.

Invitations, and shutting out someone who has left, are only tested. So is that only the designer marks someone as left or back, or reads the comments, the report and the turnout.

### Departments' disagreements are reported

Proved:
- Given the departments' counts, `disagreements.find` reports a pair just if one department has a majority for one sketch, and another for the other.
- Each side names just the departments that prefer it, with their votes.

It's only tested that each is reported once, and that the sharpest comes first.

### Turnout counts everyone once

Proved:
- In `State.turnout_of`, `finished` and `partway` add up to the number of people with a stored choice in the round.
- `State.participant` calls someone finished just if they've finished their share.
- `turnout.commonest_department` picks the commonest of a list of departments, or the first by name on a tie.
- `turnout.by_department` gives each department its own numbers, in order of name, with no row of zeros.
- Its `finished` and `partway` don't depend on the order in which people are counted, or on who is in each department now (`counts_ignore_order_and_who_is_present`).

It's only tested that these steps are put together so that each person is in the right row and column, and that the right people count as having joined and not left.

It isn't proved that turnout hides who answered, and sometimes it doesn't (see Limits). It's tested that turnout is the same when two people in a department swap their answers, even after one is moved or leaves.

### A department has one spelling

Proved:
- `State.spelling_by_name_key` finds a spelling just if a colleague or a stored choice has a name that the library matches with it, and what it finds is that name.
- For every route, nobody is put in a department under another spelling than the one that's found for it, and a choice has its maker's.

It's only tested which names match, and how a new one is spelled. So is that a department then has one row of turnout, doesn't disagree with itself, and can be sent back as it's shown.

### A form posts one round

Proved:
- `State.post_once` adds just a form's round the first time. After that, it changes nothing and gives the same round.
- For every route, a form's round is never forgotten or replaced.

It's only tested that a form is known again just when it's unchanged, through races, crashes and disk faults. So is that the page may be kept for the Back button, though no browser has tried it.

### The rest

These are only tested:
- Which pair is most worth asking about, and that the server picks it from the recorded choices.
- How /new-round reads and refuses its lines, what /colleagues shows and does, and that only confirming closes a round or withdraws a sketch.
- The circles, the warning about chance, and how the page words the circles and the comments.
- That a colleague can't tell what another wrote, and that the designer can't tell who in a department chose or wrote something. That leaves out a department of one, what she knows of when people answered or logged in, and the data's files (see Limits).
- That a used invitation sets no password and signs nobody in, even in a race.
- That the server prints nobody's name or id for asking or choosing, and still reports a full disk.

src/results.tests compares the server with a plain list of choices, on generated actions. src/turnout.tests does that for turnout, src/departments.tests for spellings, src/pages/visits.tests for the choosing pages, and src/pages/anonymity.tests checks the warning against a list of who works where. The tests in src/pages/ read the pages' HTML and press their buttons, but no test draws them in a browser. Nor does one check that the data's files are private to their owner.

## Reading the code

Start at src/state.stet, which has the data, src/table_rules.stet, which has its rules, and src/pairing.stet, which picks the pairs. A file's tests are beside it, under the same name. NOTES.md has the rules that this page doesn't give.
