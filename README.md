# Sequins Sent Home

An HTTP service that follows costume materials out to home sewers and back as finished pieces, and
moves unfinished work before the parade. It keeps its data in Postgres.

## Running it

Build it with `stet build`, which writes tmp/main. It needs Postgres 14 or later, and makes its own tables.

    export ADMIN_TOKEN=$(openssl rand -hex 16)   # the first coordinator's token
    DATABASE_URL=postgres://... tmp/main         # listens on HOST:PORT, or 127.0.0.1:8080

To try it on a development database, run `sh kit/bin/with-database tmp/main` instead. Then, with the
same ADMIN_TOKEN:

```sh
api() { curl -s -X "$1" "127.0.0.1:8080$2" -H "Authorization: Bearer $ADMIN_TOKEN" ${3:+--json "$3"}; echo; }

api PUT /parade '{"date": "2030-03-02", "days_off": ["2030-02-17"], "repair_days": 2}'
api POST /materials '{"name": "gold satin", "unit": "cm"}'
api POST /materials/1/deliveries '{"quantity": 5000}'
api POST /designs '{"name": "headdress", "pay": 12.50, "minutes": 90, "repair_minutes": 20,
  "materials": [{"material_id": 1, "quantity": 100, "waste": 10}]}'
api POST /sewers '{"name": "Ana", "minutes_per_day": 240}'    # {"id":2}
api POST /sewers '{"name": "Bia", "week": [360, 360, 360, 360, 360, 120, 0]}'
api PUT /sewers/3/calendar '{"from": "2030-02-04", "to": "2030-02-08", "minutes": 0}'

api POST /sewers/2/assignments '{"design_id": 1, "pieces": 10}'
api POST /sewers/2/issues '{"materials": [{"material_id": 1, "quantity": 800}]}'
api POST /sewers/2/hand-ins '{"piece_ids": [1, 2]}'
api POST /checks '{"piece_ids": [1], "verdict": "accept"}'
api POST /sewers/2/payments '{"amount": 12.50}'
api GET /sewers/2/materials                                   # used 200, waste 20, held 580

api PUT /sewers/2/time '{"minutes_per_day": 0}'               # Ana falls ill.
api GET /plan                                                 # 8 pieces to Bia, with 580 + 300 cm
api POST /plan/moves
```

## Routes

Every call needs `Authorization: Bearer TOKEN`, apart from `GET /healthz`. A coordinator may use every
route, and a sewer sees only her own records and the repairs that she has. Quantities are whole numbers of
a material's own unit, so choose a small one. Money is in reais.

| Route | Who else | What it does |
|-|-|-|
| `GET`, `POST /accounts` | | Adds staff: `name`, and a `role` of `storekeeper`, `checker` or `coordinator` |
| `POST`, `DELETE /accounts/:id/token` | | Replaces or revokes a token. A sewer's id is her account's. Account 1's token is ADMIN_TOKEN, so change that setting instead |
| `PUT /parade` | | Sets the `date`. Sewing days run from today, in Rio, to the day before it. It may also set up to 366 `days_off`, and 0 to 60 `repair_days`, which are kept free of new sewing until they begin. Either keeps its value if it's left out |
| `POST /materials` | storekeeper | `name`, `unit` |
| `POST /materials/:id/deliveries` | storekeeper | Stocks the store. A negative `quantity` corrects it |
| `POST /designs` | | A piece's pay, time and materials, as above |
| `GET /parade`, `/materials`, `/designs`, `/designs/:id`, `/sewers` | all | Only staff see a material's `in_store` |
| `POST /sewers` | | `name`, and her time as below |
| `PUT /sewers/:id/time` | that sewer | Either `minutes_per_day`, or a `week` of seven, Monday first. A day has 0 to 1,440. `GET /sewers` shows both, with `minutes_per_day` null if her days differ. A week of 0 also sets each of her own dates to 0 |
| `PUT /sewers/:id/calendar` | that sewer | Sets her own `minutes` for up to 366 dates, `from` one `to` another, even on days off. Null clears them |
| `GET /sewers/:id/calendar` | all | Each day's `date`, `minutes` and `is_repair_day`, from today to the parade's eve, for the first 366 days |
| `POST /sewers/:id/issues`, `/returns`, `/counts` | storekeeper | Each takes `materials`, as above. A count says what was found at her home, and lists any pieces that she has begun, and not marked finished, as `begun_piece_ids` |
| `GET /sewers/:id/materials`, `/entries` | all | Her balance of each material, and the journal behind it |
| `GET /sewers/:id/outlook` | all | What she can finish with her materials and time, what she's short of, and the date that she `finishes_on` |
| `POST /sewers/:id/assignments` | | Gives her new numbered pieces: `design_id`, `pieces` |
| `POST /sewers/:id/cancellations` | | Takes back unsewn `piece_ids` |
| `POST /sewers/:id/progress` | that sewer, storekeeper | Marks `piece_ids` as `finished` (true), so that they and their materials stay with her, or as still to sew (false) |
| `POST /sewers/:id/hand-ins` | storekeeper, checker | Takes in sewn or repaired `piece_ids`, under the name of whoever has them |
| `POST /checks` | checker | `piece_ids`, a `verdict` of `accept`, `repair` or `scrap`, and maybe a `note`. Scrapping gives its maker a replacement to sew |
| `POST /sewers/:id/repairs` | checker | Gives her `piece_ids` that are out for repair, to mend. They take her time, and their makers are still paid for them. Someone else's are refused as `no_time` if she'd be overloaded. The plan never proposes this |
| `GET /pieces`, `/pieces/:id` | all | Filters by `sewer_id`, `mender_id`, `design_id` and `state`. `sewer_id` is the maker, and `mender_id` is null unless someone else has the repair. One piece comes with its checks |
| `GET /sewers/:id/earnings`, `/payments` | that sewer | What she's owed, and has been paid |
| `POST /sewers/:id/payments` | | Records paying all that she's owed. Send the `amount` that was handed over, and it's refused as `wrong_amount` if that's not what is owed |
| `GET /plan` | storekeeper | Proposes `moves`, then `top_ups`, then `recalls` of spare material that the store lacks. Lists what's left `to_buy`, and who is `still_overloaded`. It leaves moves out if they'd let less be finished than top-ups alone |
| `POST /plan/moves` | | Plans afresh, and makes all of the moves. Top-ups and recalls are recorded as issues and returns |
| `POST /moves` | | Makes one: `from_sewer_id`, `to_sewer_id`, `design_id`, `pieces` |
| `GET /moves` | all | Which pieces and materials went where |

A long list comes in pages: pass its `next` as `?after=`. A refusal is `{"error": "...", "code": "..."}`
and changes nothing, though not all have a code. Send an `Idempotency-Key` header with a write, so that
a retry isn't recorded twice. A write with a query parameter is a bad request. So is a body other than `{}`
on `POST /plan/moves` or a token's routes, which take none. NOTES.md has the finer rules.

## What's proved, and what's tested

### Proved

These are proved of the calculations, for every input that doesn't overflow. A proof can't see what a
SQL statement does, so each stops at the figures that a route loads and the answer that it's given.

- Issued equals used, returned, waste, held and missing together. Waste never exceeds the allowance,
  nothing is missing until that's spent, and only a count can add to what's missing. A count that
  names her finished pieces finds the same missing as if she'd handed them in first (src/ledger.stet).
- Through any series of marks, hand-ins, repairs, verdicts and payments, a piece uses its materials at
  most once and is paid for at most once, and only if it was accepted. A finished piece's state changes
  only by a hand-in, or by taking the mark back (src/progress.stet).
- What a sewer has for her unsewn work is what she holds, less what's set aside for her finished pieces
  (src/workload.stet). Finding those pieces, and leaving them out of her work, are only tested.
- A sewer is never counted on for more minutes than her calendar gives from today to the parade's eve. She's
  counted on for all of them, except that until the repair days begin, those days count only for repairs
  that the earlier days can't hold. Her `finishes_on` is the first day by which her calendar adds up to what
  she needs, and is null only if she needs nothing or it never does (src/schedule.stet). Saving and finding
  her dates, and that the outlook, a move and the plan all use this time, are only tested.
- What a sewer is told she can finish fits her materials and her time. Her designs are taken in turn, and
  each is cut short only if one more piece wouldn't fit. With enough of both, she's told that she can finish
  everything. Adding work puts the longest pieces first (src/workload.stet). That they stay in that order,
  for her outlook and for what a giver keeps, is only tested.
- A move is allowed exactly when it's to another sewer, the giver has the pieces, the receiver has the
  time, and what the receiver lacks can come from the giver's spare material and the store. The receiver then
  holds enough of each of the design's materials for the moved pieces on top of her own work, and no more is
  carried than she lacks (src/reassign.stet).
- One move takes nothing that the giver needs for the remaining work that she has time for, or for the
  remaining pieces that she could finish with what she holds (src/reassign.stet). That a plan's moves, taken
  together, leave her the material for those pieces is only tested.
- One sewer's top-up is just what she lacks for the pieces that she could finish with all that's in the
  store, and never more than it has. What's to buy is just what all the unsewn pieces need, beyond what the
  store and the sewers have for them (src/planner/supplies.stet). Neither covers what her finished pieces take beyond
  all that she holds, so she can still be short by that much after a top-up. Sharing the store among sewers,
  and carrying the figures from one move or part of the plan to the next, are only tested.

This is proved of every route, including any that's added (src/access.stet):

- Only a storekeeper or a coordinator changes the store's stock, or records an issue, a return or a count.
- Only staff take a piece in, and only a checker or a coordinator judges it or passes its repair on.
- Only a coordinator cancels a piece or marks it paid.
- A checker never marks a piece finished, or takes that mark back.

The proof covers calls of the functions that do those things, and the compiler lets only the functions listed
in src/main.stet write. Three things are only tested: that each of those writes just its own rows, finding a
token's role, and keeping a sewer to her own pieces.

### Checked at every commit

The database refuses a change that would break one of these, whichever route or program makes it
(src/database/rules.stet). They're checked, and not proved, so a route that broke one would get a 500.

- Each balance adds up. What's issued, used, returned, allowed and held follows from the journal, which
  can only be added to, and that fixes what's waste and what's missing.
- What a sewer has used and is allowed as waste is just what's in the pieces that she has handed in.
- The store holds what was delivered less what's out, and never less than nothing.
- A saved piece changes state only by the steps that are proved above, and is never deleted. It's accepted
  or scrapped only with that verdict. A paid piece is in exactly one payment, whose amount is right.
- Only an unsewn piece changes its maker, and only with a move. A move leaves its receiver with enough of the
  design's materials, beyond what's set aside for her finished pieces, and with time in her calendar for all
  of her work and the repairs that she has, before the repair days unless they've begun. Of each material
  that it lists as the giver's, she still holds what her finished pieces take.
- A piece has a mender only while it's out for repair, and she's never its maker. One that's sent back has
  none. Whoever mends it, its materials stay in its maker's books, and only her payment can cover it.

### Only tested

- Loading, saving and replies. src/scenes/workshop.tests runs drawn days of work on the server and on a
  plain model, which says which calls have to be taken and what they leave.
- That a payment's stated amount is the one recorded, when a mark is refused, that a count takes
  finished pieces as named, and that an unmarked piece's hand-in leaves enough for them.
- That a repair takes the time of just the sewer who has it, that a mender has time for what she's given,
  and that passing it on changes nobody's materials or pay.
- The plan's choice of moves, and its recalls. Drawn workshops of four sewers check top-ups and recalls
  to the unit. The planner is greedy, so a better plan may exist.
- That following a plan leaves no less work that can be finished than its top-ups alone. The planner counts
  both on every call, and leaves moves out if it has to. Drawn workshops that are short of materials check
  that, and what givers keep after the last move, by sewing one piece at a time.
- Who may see what, and the roles of the other routes. Every route is tried in every role, and
  src/scenes/privacy.tests checks that nothing a sewer is sent depends on another's day. It leaves out the
  things that NOTES.md allows to show, and src/scenes/repairs.tests checks what a mender sees.
- That only a sewer or a coordinator changes her calendar, and that no other sewer sees it.
- That setting her time to 0 and back gives her no more on any day, on drawn calendars.
- That a write refuses a query, and a body that it has no use for. Every route that writes is tried.
- Calls that race or are retried, and that the database's steps for a piece, and its count of a calendar's
  minutes, are the proved ones.
- Size: test/season.py runs 100 sewers and 21,000 pieces through the built program, test/dropouts.py
  makes a plan of 800 moves while other staff go on working, test/finished.py plans around 10,000
  finished pieces, and test/calendars.py around 100 calendars of 366 dates. test/repairs.py passes on 8,000
  repairs, and test/scarcity.py plans for 100 sewers where 24,000 possible moves would lose work. A request
  loads all of its sewers' own dates before the parade. By hand, 366,000 took under half a second, and
  2.9 million, which takes a parade that's millennia off, ran out of memory.
