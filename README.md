# Two Sketches at a Time

An HTTP service for a designer who gets a thumbs-up on everything. She posts a round of alternative sketches, and each colleague is shown two at a time, chooses one and may say why. The service fits Bradley-Terry strengths, and asks next about the closest calls. She gets a ranked page, with circular preferences, the pairs on which departments disagree, and the comments.

## Running it

    stet build
    DESIGNER_NAME=dee DESIGNER_PASSWORD='a long password' tmp/main

It listens on `HOST` and `PORT` (127.0.0.1 and 8080), and keeps its data in the folder `DATA` (data/). The designer's account is made on the first start. She logs in, invites a colleague and posts a round:

    curl -c tmp/dee 127.0.0.1:8080/api/login --json '{"name": "dee", "password": "a long password"}'
    curl -b tmp/dee 127.0.0.1:8080/api/colleagues --json '{"name": "ann", "department": "Sales"}'
    curl -b tmp/dee 127.0.0.1:8080/api/rounds --json '{"title": "Logo", "sketches": [
      {"title": "Fox", "link": "https://example.com/fox"},
      {"title": "Owl", "link": "https://example.com/owl"},
      {"title": "Wave", "link": "https://example.com/wave"}]}'

The invitation's reply has a `code`. Ann opens `http://127.0.0.1:8080/join?code=CODE`, chooses a password, logs in as ann and makes her choices. The designer logs in at `http://127.0.0.1:8080/`, and opens the round to see its ranked page.

## The API

Bodies are JSON, a session is a cookie, and a refusal is `{"error", "message"}`. A sketch's id is its position in its round, from 0. A list marked * takes `limit` and `from`, which is the last page's `next`.

| Route, under /api | For | What it does |
|-|-|-|
| `POST /join` | anyone | Takes `code` and `password` |
| `POST /login` | anyone | Takes `name` and `password` |
| `POST /logout`, `POST /password` | members | The second takes `password` and `new_password` |
| `GET /colleagues`, `POST /colleagues` | designer | Lists them, or invites one by `name` and `department` |
| `PATCH /colleagues/:id` | designer | Sets `department` or `has_left` |
| `POST /rounds` | designer | Takes `title`, `sketches` and an optional `share`, the number of pairs for each colleague |
| `GET /rounds` *, `GET /rounds/:id` | members | Lists rounds, newest first, or shows one |
| `POST /rounds/:id/close` | designer | Stops taking choices |
| `GET /feed` * | colleagues | The open rounds that they haven't finished, with any `pair` that's waiting |
| `POST /rounds/:id/pair` | colleagues | Starts their share, or returns the `pair` that's waiting |
| `POST /rounds/:id/choices` | colleagues | Takes `winner`, `loser` and an optional `comment`. Returns the next `pair`, which is null at the end |
| `GET /rounds/:id/ranking` | designer, and those who have finished | Ranked `groups`, the `unranked` sketches that are in no choice, and the pairs that are `not_yet_comparable` |
| `GET /rounds/:id/report` | designer | `circles` and `disagreements` |
| `GET /rounds/:id/comments` * | designer | Newest first, with departments and no names |

A sketch of strength s is expected to beat one of strength t with a chance of s / (s + t), which the ranking calls `chance_to_beat`. Beside it, `chance_stronger` estimates how likely it is to be truly the better of the two.

## What's proved and what's tested

The proofs take the library's store and sign-in on trust.

| Rule | Proved | Only tested |
|-|-|-|
| Nobody is asked about the same pair twice | For every route: a pair stays on offer until it's answered, and an answered one is never offered again | That replies show the stored offer |
| The ranking waits for a finished share | The function that gives out a round's counts does so to the designer and to those who have finished, and to nobody else | That no route shows them in another way |
| Sketches with no chain are not yet comparable | A ranking lists just those pairs as not yet comparable, and never has such a pair in one group | That each sketch appears once, and the JSON and the page |
| Counts match the choices | For every route, the stored counts follow the stored choices. A ranking's wins and losses are the sums of those counts | The JSON, the page and the departments' counts |
| My choice is mine, and is kept | For every route: a choice answers its maker's own offer, and is never changed or removed. It's recorded the right way round | That it survives crashes, disk faults and races, and that its comment is saved |
| I can always finish an open round | Asking for a pair is never refused to a colleague and leaves one on offer until their share is done, and an answer to it is accepted | That neither of those panics. That the fit converges and that a pair is left are checked on every call |
| Only invited people see the sketches | Only the designer changes the stored rounds and colleagues | Invitations, and what each route shows to whom |

The statistics are only tested: the strengths and their order, which pair is most worth asking about, the circles and the disagreements.

Start reading at src/state.stet, which has the data and its rules, and src/pairing.stet, which picks the pairs.
