# Reviews

## 2027-01-07, at c07e89b

I read the code and its claims, and ran the built program on Postgres. I found one bug.

### Bug: a plan's moves take material that the giver needs for the pieces that stay

The parade is tomorrow, and no design has waste. Ana has 180 minutes a day. Bia has 280, and no work. The
store has one lace, and there's no velvet anywhere. Ana holds three plumes and three beads, and has:

| Pieces | Minutes each | Each takes |
|-|-|-|
| 1 cape | 180 | 1 velvet |
| 1 skirt | 100 | 1 lace and 3 beads |
| 3 hats | 60 | 1 plume |
| 3 belts | 50 | 1 bead |

Call `GET /plan`, and then `POST /plan/moves`.

- **The right answer:** if the hats go and the belts stay, Ana keeps her three beads. She has the time and
  the beads for all three belts, and rule 8 in NOTES.md says that a move never takes "material that I need
  for the pieces that stay with me and that I could finish with what I hold". Moving just the hats leaves
  six pieces that can be finished.
- **What it did:** the one call moved the skirt to Bia with all of Ana's beads, and then the hats with her
  plumes. Ana is left with the cape and the belts, holds nothing, and can finish nothing. Four pieces can be
  finished, and the next plan brings no beads back.

Each move meets the rule at the moment that it's made, but the call as a whole doesn't. By hand, in the other
order, the hats move and the skirt is refused as `not_enough_material`.

### For the owner to decide

These follow from rules or gaps that README.md or NOTES.md name, so I don't count them as bugs. I ran each.
Unless it says otherwise, a hat takes 60 minutes, or 20 to repair, and 100 of satin with 10 of waste.

1. **The plan can fill everyone up so that a repair can't be passed on.** This is the open question in
   NOTES.md. The parade is on day 14 with four repair days, and Bia and Cris have 120 minutes a day. Ana leaves
   with 40 hats and one repair, and the plan gives each of them 20 hats. Both are then refused the repair as
   `no_time`, though each has 480 free minutes in the repair days. The ticket was meant to save that piece.
2. **A move can send scarce material where it can't be used.** The parade is tomorrow, and the store has ten
   plumes and no velvet. A hat takes a plume, and an hour's collar takes a plume and a velvet. Bia has nine
   collars and 600 minutes, and Cris has nine hats and 540. The plan tops Cris up with nine plumes. Now give
   one hat to Ana, who has no time. The plan moves it to Bia with all ten plumes, since a move makes up what
   her own work lacks. One piece can be finished where ten could, and no later plan recalls the plumes.
3. **A move can carry more than a count has just found.** Ana was issued 330 for three hats. A count finds
   300, and names them as begun. She falls ill, and the plan moves them with 330 "from" her. A count of the
   same 300 at the receiver's home shows 30 missing, unless it too names the hats as begun.
4. **A hand-in can use up the material in a finished piece.** Ana was issued 110, and marks hat 1 finished.
   Handing in hat 2 is taken, and hat 1 is then refused as `more_than_issued`. That helps if she marked the
   wrong number, but NOTES.md says that its materials "never count toward another piece".
5. **A top-up can leave her short, with nothing listed to buy.** Ana holds 200, with two hats finished and one
   to sew, and the store has 110. The plan sends the 110. Her outlook then says that she can't finish the
   hat, and the next plan says to buy 20, which is the finished hats' normal waste.
6. **The plan can leave work that would fit.** Ana has no time, a hat, and two belts of 50 minutes. Bia has
   100 minutes left, and Cris 60. Bia gets the hat and Cris a belt, and one belt stays. All three would fit.
7. **A wrong verdict is final.** A hat that was scrapped by mistake can't be accepted, so it's never paid for.
8. **One sewer's dates can stop the plan,** but only with a parade in 9999 and 2.9 million dates. `GET /plan`
   then answers 507. With the parade on day 14, the same dates leave the plan as fast as before.

### Tried, with no fault found

- 11,000 random steps in 50 workshops, with finished pieces, calendars, repair days and passed repairs. There
  was no 500. Outlooks matched minutes that I counted separately, each plan's moves were the ones made, their
  receivers could finish them, and no recall cost a sewer a piece.
- 40 callers at once on two copies of the server: repeated issues, hand-ins and payments, and repairs racing
  moves for one sewer's time. Nothing was recorded twice, and nobody was overloaded.
- Killing the server during 800 moves. None was saved, and a retry after the restart made each once.
- Strangers, a mender asking for the maker's records, and idempotency keys that were repeated or shared.
- Odd names, notes, amounts, ids and filters, dates from year 0 to 9999, and a parade that's past.
- Batches of 1,000 pieces, and 60 sewers with 100 designs each, whose 1,200 moves took 4 s.

I didn't try a call that runs across midnight in Rio, or upgrading an older build's data.

## 2027-01-07, at 670997c

A second review of the same code, looking where the first didn't. I read the code and ran the built program
on Postgres. I found no new bug. The code hasn't changed, so the bug above is still open.

### For the owner to decide

These follow from rules that README.md or NOTES.md name, or an owner could fairly want them. I ran each. The
hat is as above, and unless it says otherwise, the parade is on day 14 and a sewer has 120 minutes a day.

1. **Falling ill wipes the days that she'll be away.** Bia sets days 7 to 13 to 0, and the plan offers her 14
   of a leaver's 28 hats. She falls ill, so her time is set to 0, as in README.md's example, and then back to
   120. A week of 0 clears her dates, so the plan now offers her all 28, and shows nobody overloaded.
2. **Today counts whole, even at five to midnight.** At 23:55 on the parade's eve, `POST /plan/moves` gave
   eight hats to a sewer with 480 minutes a day, and her outlook said that she'd finish that day. Any plan
   that's made in the evening counts on a day that has gone.
3. **A mender is blamed for what a repair uses.** Bia mends Ana's hat, and is issued 5 of satin for it. She uses
   it, and the next count shows 5 missing. A repair's extras have to fit in normal waste, but the hat's
   allowance is Ana's, and Bia has none unless she has sewn with satin herself.
4. **`POST /plan/moves` ignores a body.** The plan proposed two moves. I sent back just the first, as
   `{"moves": [...]}`, and it made both. Likewise `POST /sewers/2/payments?amount=5` recorded the 12.50 that
   was owed. Neither is a documented way to call, but an unknown field in other bodies is refused.
5. **A piece that was sewn but not marked can't be handed in by its maker once it's moved.** Ana's time is set
   to 0, and the plan moves her hat to Bia. Ana's hand-in is then `other_sewer`, and moving it back is
   `no_time`. Unless staff first give Ana time again, only Bia can be paid for it.
6. **Cancelling a begun piece makes its normal waste missing.** Ana was issued 110, and a count finds 100 and
   names the hat as begun, so nothing is missing. The hat is cancelled, and she returns all 100. The books say
   that she holds 10, and the next count shows it missing. Only a hand-in earns an allowance.
7. **The plan doesn't bring two materials together.** A collar takes a velvet and a plume, and the store has
   neither. Ana and Bia each have ten collars. Ana holds ten velvets, and Bia ten plumes. The plan only says to
   buy ten of each, and nobody can finish any, though one recall would let ten be made.
8. **An old copy that's left running after an upgrade gives old answers.** Bia's calendar was set to 0 on every
   day. A copy from before calendars still showed her 1,680 minutes, and proposed five hats for her. The database
   refused that move, with a 500. README.md doesn't say to stop the old copies.
9. **Very many designs per sewer stop the plan.** With 20 leavers who each have 200 designs, and 60 others,
   `GET /plan` and `POST /plan/moves` answer 500 at their 5 s limit. So does `GET /plan` if one overloaded sewer
   has 800. With 100 designs for each of the 20, it takes under a second.

### Tried, with no fault found

- Upgrading from four older builds, back to the first, each after 700 random calls. Balances, journals, pieces,
  moves, pay and outlooks were the same, a token and an idempotency key still worked, and 400 more calls gave
  no 500. Each older build then refused to start. A dump and restore also kept everything.
- Midnight in Rio, by shifting the database's clock: either side of it, into the repair days and the parade's
  day, and with a move that began before midnight and was saved after.
- Cutting the database's connections at random, 444 times, while six callers made 2,520 writes and retried
  with keys. Each was recorded once. Without keys, a call that might have been saved said so.
- Following the plan until it proposed nothing, in 520 random workshops with scarce materials. It always
  settled, and no round lowered the minutes of work that could be finished. Once `to_buy` was delivered,
  nobody lacked material for work that she had time for, and no extra piece stayed that another had time for.
- One payment, and one move, of 40,000 pieces, each in under 5 s. A design and an issue of 1,000 materials.
- A sewer's own view of her records against the coordinator's, with repairs passed on. A revoked token with a
  used key, a changed ADMIN_TOKEN, and a database with day-first dates in another time zone.
- Malformed amounts, misspelt fields, and README.md's example as it's written.

I didn't try a connection pooler, a failover, or any Postgres but 15.
