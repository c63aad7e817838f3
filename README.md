# Sequins Sent Home

A carnival workshop sends fabric, feathers and sequins to dozens of people who sew costumes at home. This
HTTP service follows those materials out to the sewers and back as costume pieces. It works out what each
sewer should still hold, what she can finish before the parade, and what she's owed. If she can't finish in
time, it proposes moving some of her work to someone who can. It keeps its data in Postgres.

## Who uses it

- A **coordinator** runs the workshop. She sets the parade's date, assigns and moves work, and records pay.
  She may also do anything that the others do.
- A **storekeeper** records the materials that are delivered to the store, issued to a sewer, returned by
  her, or counted at her home.
- A **checker** accepts each piece that's handed in, sends it back for repair, or scraps it.
- A **sewer** says when she has time and which pieces she has finished, and sees her own records.

The first three are the **staff**.

## The words that it uses

- A **design** says how much time and material one piece takes, how much more is normal waste, and what the
  piece pays. A **piece** is one numbered item of a design. Its **maker** is the sewer who sews it.
- A **finished piece** is one that has been marked as sewn, and is still at its maker's home. It takes no
  more of her time, and its materials are set aside until she hands it in.
- A **mender** is a sewer who has been given someone else's piece to repair. The repair takes the mender's
  time, and the maker is still paid for the piece.
- The **repair days** are the last days before the parade. No new sewing is planned in them until they begin.
- A sewer's **outlook** shows what she can finish with her time and materials.
- A **move** takes unsewn pieces from one sewer, the giver, to another, the receiver, along with the
  materials that the receiver needs for them.
- A **top-up** is material for the store to issue to a sewer, so that she can finish more of the pieces that
  she has time for.
- A **recall** is material for a sewer to return, because she can't use it before the parade, others need it,
  and the store has too little.
- The **plan** proposes moves, then top-ups, then recalls, and lists what's left to buy. Looking at it
  changes nothing.

## Running it

Build it with `stet build`, which writes tmp/main. It needs Postgres 14 or later, and makes its own tables.

    export ADMIN_TOKEN=$(openssl rand -hex 16)   # the first coordinator's token
    DATABASE_URL=postgres://... tmp/main         # listens on HOST:PORT, or 127.0.0.1:8080

### A first plan

This example needs bash, and curl 7.82 or later. From the project's top folder, start the service on a
development database. That's kept in data/, and the ids below assume that it's new.

```sh
stet build
export ADMIN_TOKEN=$(openssl rand -hex 16)
sh kit/bin/with-database tmp/main &
curl -s --retry 30 --retry-delay 1 --retry-connrefused 127.0.0.1:8080/healthz
```

In the same shell, set up a workshop with a parade next year, one material, one design and two sewers.

```sh
api() { curl -s -X "$1" "127.0.0.1:8080$2" -H "Authorization: Bearer $ADMIN_TOKEN" ${3:+--json} ${3:+"$3"}; echo; }

api PUT /parade "{\"date\": \"$(($(date +%Y) + 1))-03-02\", \"repair_days\": 2}"
api POST /materials '{"name": "gold satin", "unit": "cm"}'
api POST /materials/1/deliveries '{"quantity": 5000}'
api POST /designs '{"name": "headdress", "pay": 12.50, "minutes": 90, "repair_minutes": 20,
  "materials": [{"material_id": 1, "quantity": 100, "waste": 10}]}'
api POST /sewers '{"name": "Ana", "minutes_per_day": 240}'                     # {"id":2}
api POST /sewers '{"name": "Bia", "week": [360, 360, 360, 360, 360, 120, 0]}'  # {"id":3}
```

Give Ana ten headdresses and some satin. She hands in two, and is paid for the one that's accepted.

```sh
api POST /sewers/2/assignments '{"design_id": 1, "pieces": 10}'
api POST /sewers/2/issues '{"materials": [{"material_id": 1, "quantity": 800}]}'
api POST /sewers/2/hand-ins '{"piece_ids": [1, 2]}'
api POST /checks '{"piece_ids": [1], "verdict": "accept"}'
api POST /sewers/2/payments '{"amount": 12.50}'
api GET /sewers/2/materials                      # used 200, waste 20, held 580
```

Now Ana falls ill. The plan proposes moving her other eight to Bia, with the 580 cm that Ana holds and 300
from the store.

```sh
api PUT /sewers/2/time '{"minutes_per_day": 0}'
api GET /plan
api POST /plan/moves                             # makes the plan's moves
api GET /sewers/3/outlook                        # can_finish 8
```

The storekeeper carries out the rest of a plan, by recording each top-up as an issue and each recall as a
return.

**Make plans in the morning.** Days are Rio's, and today counts whole at any hour. So a plan that's made in
the evening counts on a day's sewing that has already gone.

### Tokens

Each person calls the service with a token of her own. The first coordinator's is ADMIN_TOKEN. A coordinator
adds staff with `POST /accounts` and sewers with `POST /sewers`, asks for a token for each new id, and passes
it on to its owner.

```sh
api POST /accounts '{"name": "Dora", "role": "storekeeper"}'   # {"id":4}
api POST /accounts/4/token                                     # Dora's token
api POST /accounts/3/token                                     # Bia's token
```

A token is shown only once. If it's lost, ask for another, and the old one stops working. That's the end of
the example, so stop the service with `kill $!`.

### Upgrading

Several copies of the service can share one database. **Stop all of the old copies before you start a new
version,** which brings the tables up to date as it starts. An old copy that's left running goes on answering
by the old rules.

## Routes

Every call needs `Authorization: Bearer TOKEN`, apart from `GET /healthz`. A coordinator may use every
route, and a sewer sees only her own records and the repairs that she has. Quantities are whole numbers of
a material's own unit, so choose a small one. Money is in reais.

| Route | Who else | What it does |
|-|-|-|
| `GET`, `POST /accounts` | | Adds staff: `name`, and a `role` of `storekeeper`, `checker` or `coordinator` |
| `POST`, `DELETE /accounts/:id/token` | | Replaces or revokes a token. A sewer's id is her account's. Account 1's token is ADMIN_TOKEN, so change that setting instead |
| `PUT /parade` | | Sets the `date`. Sewing days run from today, in Rio, to the day before it. It may also set up to 366 `days_off`, and 0 to 60 `repair_days`, which are kept free of new sewing until they begin. Either keeps its value if it's left out |
| `POST /materials` | storekeeper | `name`, `unit` |
| `POST /materials/:id/deliveries` | storekeeper | Stocks the store. A negative `quantity` corrects it |
| `POST /designs` | | A piece's pay, time and materials, as above |
| `GET /parade`, `/materials`, `/designs`, `/designs/:id`, `/sewers` | all | Only staff see a material's `in_store` |
| `POST /sewers` | | `name`, and her time as below |
| `PUT /sewers/:id/time` | that sewer | Either `minutes_per_day`, or a `week` of seven, Monday first. A day has 0 to 1,440. `GET /sewers` shows both, with `minutes_per_day` null if her days differ. A week of 0 also sets each of her own dates to 0 |
| `PUT /sewers/:id/calendar` | that sewer | Sets her own `minutes` for up to 366 dates, `from` one `to` another, even on days off. Null clears them |
| `GET /sewers/:id/calendar` | all | Each day's `date`, `minutes` and `is_repair_day`, from today to the parade's eve, for the first 366 days |
| `POST /sewers/:id/issues`, `/returns`, `/counts` | storekeeper | Each takes `materials`, as above. A count says what was found at her home, and lists any pieces that she has begun, and not marked finished, as `begun_piece_ids` |
| `GET /sewers/:id/materials`, `/entries` | all | Her balance of each material, and the journal behind it |
| `GET /sewers/:id/outlook` | all | What she can finish with her materials and time, what she's short of, and the date that she `finishes_on` |
| `POST /sewers/:id/assignments` | | Gives her new numbered pieces: `design_id`, `pieces` |
| `POST /sewers/:id/cancellations` | | Takes back unsewn `piece_ids` |
| `POST /sewers/:id/progress` | that sewer, storekeeper | Marks `piece_ids` as `finished` (true), so that they and their materials stay with her, or as still to sew (false) |
| `POST /sewers/:id/hand-ins` | storekeeper, checker | Takes in sewn or repaired `piece_ids`, under the name of whoever has them |
| `POST /checks` | checker | `piece_ids`, a `verdict` of `accept`, `repair` or `scrap`, and maybe a `note`. Scrapping gives its maker a replacement to sew |
| `POST /sewers/:id/repairs` | checker | Gives her `piece_ids` that are out for repair, to mend. They take her time, and their makers are still paid for them. Someone else's are refused as `no_time` if she'd be overloaded. The plan never proposes this |
| `GET /pieces`, `/pieces/:id` | all | Filters by `sewer_id`, `mender_id`, `design_id` and `state`. `sewer_id` is the maker, and `mender_id` is null unless someone else has the repair. One piece comes with its checks |
| `GET /sewers/:id/earnings`, `/payments` | that sewer | What she's owed, and has been paid |
| `POST /sewers/:id/payments` | | Records paying all that she's owed. Send the `amount` that was handed over, and it's refused as `wrong_amount` if that's not what is owed |
| `GET /plan` | storekeeper | Proposes `moves`, then `top_ups`, then `recalls` of spare material that the store lacks. Lists what's left `to_buy`, and who is `still_overloaded`. It leaves moves out if they'd let less be finished than top-ups alone |
| `POST /plan/moves` | | Plans afresh, and makes all of the moves. Top-ups and recalls are recorded as issues and returns |
| `POST /moves` | | Makes one: `from_sewer_id`, `to_sewer_id`, `design_id`, `pieces` |
| `GET /moves` | all | Which pieces and materials went where |

A long list comes in pages: pass its `next` as `?after=`. A refusal is `{"error": "...", "code": "..."}`
and changes nothing, though not all have a code. Send an `Idempotency-Key` header with a write, so that
a retry isn't recorded twice. A write with a query parameter is a bad request. So is a body other than `{}`
on `POST /plan/moves` or a token's routes, which take none. NOTES.md has the finer rules.

## What's proved, checked and tested

`stet prove --thorough` runs the proofs, and `stet test --thorough --scripts` runs the tests.

### What's proved

The calculations below are proved for every input that doesn't overflow. A proof can't see what a SQL
statement does, so each begins with the figures that a route has loaded, and ends with the answer that the
route is given.

**Materials** (src/ledger.stet)

- What's issued equals what's used, returned, wasted, held and missing together.
- Waste never exceeds the allowance, and nothing is missing until the allowance is spent.
- Only a count can add to what's missing.
- A count that names a sewer's finished pieces finds as much missing as if she'd handed them in first.

**Pieces** (src/progress.stet)

- Through any series of marks, hand-ins, repairs, verdicts and payments, a piece uses its materials at most
  once. It's paid for at most once, and only if it was accepted.
- A finished piece's state changes only by a hand-in, or by taking the mark back.

**Time** (src/schedule.stet)

- A sewer is never counted on for more minutes than her calendar gives from today to the parade's eve.
- She's counted on for all of those minutes, with one exception. Until the repair days begin, they count only
  for repairs that the earlier days can't hold.
- Her `finishes_on` is the first day by which her calendar adds up to what she needs. It's null only if she
  needs nothing, or her calendar doesn't reach that before the parade.

**What a sewer can finish** (src/workload.stet)

- What she has for her unsewn work is what she holds, less what's set aside for her finished pieces.
- What she's told she can finish fits her materials and her time. With enough of both, it's all of her work.
- Her designs are taken in turn, and each is cut short only if one more piece wouldn't fit.
- Adding work puts the longest pieces first.

**One move** (src/reassign.stet)

- A move is allowed exactly when it's to another sewer, the giver has the pieces, the receiver has the time,
  and what the receiver lacks can come from the giver's spare material and the store.
- The receiver then has enough of each of the design's materials for the moved pieces on top of her own work.
  No more is carried than she lacks.
- The move takes nothing that the giver needs for the remaining work that she has time for, or for the
  remaining pieces that she could finish with what she holds.

**Materials for unsewn pieces** (src/planner/supplies.stet)

- One sewer's top-up is just what she lacks for the unsewn pieces that she could finish with all that's in the
  store. It's never more than the store has.
- What's to buy is just what all the unsewn pieces need, beyond what the store and the sewers have for them.

**Roles** (src/access.stet)

These are proved of every call of the functions that do these things, from any route, including one that's
added later. The compiler lets only the functions listed in src/main.stet write to the database.

- Only a storekeeper or a coordinator changes the store's stock, or records an issue, a return or a count.
- Only staff take a piece in, and only a checker or a coordinator judges it or passes its repair on.
- Only a coordinator cancels a piece or marks it paid.
- A checker never marks a piece finished, or takes that mark back.

### What the database checks

At every commit, the database refuses a change that would break one of these, whichever route or program makes
it. They're checked and not proved, so a route that broke one would answer 500. The rules are in
src/database/rules.stet, and the tables' own constraints are in src/database/tables.stet.

- Each balance adds up. What's issued, used, returned, allowed and held follows from the journal, which
  can only be added to. That leaves one value each for waste and for what's missing.
- What a sewer has used and is allowed as waste is just what's in the pieces that she has handed in.
- The store holds what was delivered less what's out, and never less than nothing.
- A saved piece changes state only by the steps that are proved above, and is never deleted. It's accepted
  or scrapped only with that verdict.
- A paid piece is in exactly one payment, whose amount is right.
- Only an unsewn piece changes its maker, and only with a move.
- A move leaves its receiver enough of the design's materials, beyond what's set aside for her finished pieces.
- It leaves her time in her calendar for all of her work and the repairs that she has. That time is before the
  repair days, unless they've begun.
- Of each material that a move lists as the giver's, she still holds what her finished pieces take.
- A piece has a mender only while it's out for repair, and she's never its maker. One that's sent back has
  none. Whoever mends it, its materials stay in its maker's books, and only its maker's payment can cover it.

### What's only tested

**The code around the proofs.** Loading, saving and replies are only tested. src/scenes/workshop.tests runs
random days of work on the server and on a plain model, which says which calls have to be taken and what they
leave. It and the other scenes test these things:

- A sewer's finished pieces are found and left out of her work, and her other pieces stay longest first.
- Her dates are saved and found, and her outlook, a move and the plan all use the proved count of her time.
- Setting her time to 0 and back gives her no more on any day.
- Marks are refused when they should be, a count takes finished pieces as named, and an unmarked piece's
  hand-in leaves enough for them.
- A repair takes the time of just the sewer who has it, a mender has time for what she's given, and passing a
  repair on changes nobody's materials or pay.
- A payment's stated amount is the one that's recorded.
- Every write refuses a query, and a body that it has no use for.
- Calls that race behave as if they took turns, and a retry isn't recorded twice.
- The database's steps for a piece, and its count of a calendar's minutes, are the proved ones.

**The plan as a whole.** The planner is greedy, so a better plan may exist. Its choice of moves, sharing the
store among sewers, its recalls, and carrying the figures from one move or part to the next are only tested.
Small random workshops are checked to the unit against a model that sews one piece at a time.

- A plan's moves, taken together, leave each giver the material for the pieces that she could have finished.
- Following a plan leaves no less work that can be finished than its top-ups alone. The planner also counts
  both on every call, and leaves moves out if it has to.
- Neither a top-up nor what's to buy covers what a sewer's finished pieces take beyond all that she holds. So
  she can still be short by that much after a top-up, and the next plan makes it up.

**Access.** Every route is tried in every role.

- A token gives the right role, each function that writes changes just its own rows, and a sewer is kept to
  her own pieces. The roles that aren't proved above, and who may see what, are only tested too.
- Only a sewer or a coordinator changes her calendar, and no other sewer sees it.
- src/scenes/privacy.tests checks that nothing a sewer is sent depends on another's day. It leaves out the
  things that NOTES.md allows to show, and src/scenes/repairs.tests checks what a mender sees.

**Size.** The scripts in test/ each run 100 sewers through the built program.

- test/season.py takes 21,000 pieces from assignment to pay.
- test/dropouts.py makes a plan of 800 moves while other staff go on working.
- test/finished.py plans around 10,000 finished pieces.
- test/calendars.py plans around 100 calendars of 366 dates.
- test/repairs.py passes on 8,000 repairs.
- test/scarcity.py makes a plan where 24,000 possible moves would lose work.

A request loads all of its sewers' own dates before the parade. In a test by hand, 366,000 dates took under half
a second. With 2.9 million, which takes a parade that's millennia off, it ran out of memory.
