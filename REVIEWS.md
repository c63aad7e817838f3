# Reviews

## 2027-01-07, at c07e89b

I read the code and its claims, and ran the built program on Postgres. I found one bug.

### Bug: a plan's moves take material that the giver needs for the pieces that stay

The parade is tomorrow, and no design has waste. Ana has 180 minutes a day. Bia has 280, and no work. The
store has one lace, and there's no velvet anywhere. Ana holds three plumes and three beads, and has:

| Pieces | Minutes each | Each takes |
|-|-|-|
| 1 cape | 180 | 1 velvet |
| 1 skirt | 100 | 1 lace and 3 beads |
| 3 hats | 60 | 1 plume |
| 3 belts | 50 | 1 bead |

Call `GET /plan`, and then `POST /plan/moves`.

- **The right answer:** if the hats go and the belts stay, Ana keeps her three beads. She has the time and
  the beads for all three belts, and rule 8 in NOTES.md says that a move never takes "material that I need
  for the pieces that stay with me and that I could finish with what I hold". Moving just the hats leaves
  six pieces that can be finished.
- **What it did:** the one call moved the skirt to Bia with all of Ana's beads, and then the hats with her
  plumes. Ana is left with the cape and the belts, holds nothing, and can finish nothing. Four pieces can be
  finished, and the next plan brings no beads back.

Each move meets the rule at the moment that it's made, but the call as a whole doesn't. By hand, in the other
order, the hats move and the skirt is refused as `not_enough_material`.

### For the owner to decide

These follow from rules or gaps that README.md or NOTES.md name, so I don't count them as bugs. I ran each.
Unless it says otherwise, a hat takes 60 minutes, or 20 to repair, and 100 of satin with 10 of waste.

1. **The plan can fill everyone up so that a repair can't be passed on.** This is the open question in
   NOTES.md. The parade is on day 14 with four repair days, and Bia and Cris have 120 minutes a day. Ana leaves
   with 40 hats and one repair, and the plan gives each of them 20 hats. Both are then refused the repair as
   `no_time`, though each has 480 free minutes in the repair days. The ticket was meant to save that piece.
2. **A move can send scarce material where it can't be used.** The parade is tomorrow, and the store has ten
   plumes and no velvet. A hat takes a plume, and an hour's collar takes a plume and a velvet. Bia has nine
   collars and 600 minutes, and Cris has nine hats and 540. The plan tops Cris up with nine plumes. Now give
   one hat to Ana, who has no time. The plan moves it to Bia with all ten plumes, since a move makes up what
   her own work lacks. One piece can be finished where ten could, and no later plan recalls the plumes.
3. **A move can carry more than a count has just found.** Ana was issued 330 for three hats. A count finds
   300, and names them as begun. She falls ill, and the plan moves them with 330 "from" her. A count of the
   same 300 at the receiver's home shows 30 missing, unless it too names the hats as begun.
4. **A hand-in can use up the material in a finished piece.** Ana was issued 110, and marks hat 1 finished.
   Handing in hat 2 is taken, and hat 1 is then refused as `more_than_issued`. That helps if she marked the
   wrong number, but NOTES.md says that its materials "never count toward another piece".
5. **A top-up can leave her short, with nothing listed to buy.** Ana holds 200, with two hats finished and one
   to sew, and the store has 110. The plan sends the 110. Her outlook then says that she can't finish the
   hat, and the next plan says to buy 20, which is the finished hats' normal waste.
6. **The plan can leave work that would fit.** Ana has no time, a hat, and two belts of 50 minutes. Bia has
   100 minutes left, and Cris 60. Bia gets the hat and Cris a belt, and one belt stays. All three would fit.
7. **A wrong verdict is final.** A hat that was scrapped by mistake can't be accepted, so it's never paid for.
8. **One sewer's dates can stop the plan,** but only with a parade in 9999 and 2.9 million dates. `GET /plan`
   then answers 507. With the parade on day 14, the same dates leave the plan as fast as before.

### Tried, with no fault found

- 11,000 random steps in 50 workshops, with finished pieces, calendars, repair days and passed repairs. There
  was no 500. Outlooks matched minutes that I counted separately, each plan's moves were the ones made, their
  receivers could finish them, and no recall cost a sewer a piece.
- 40 callers at once on two copies of the server: repeated issues, hand-ins and payments, and repairs racing
  moves for one sewer's time. Nothing was recorded twice, and nobody was overloaded.
- Killing the server during 800 moves. None was saved, and a retry after the restart made each once.
- Strangers, a mender asking for the maker's records, and idempotency keys that were repeated or shared.
- Odd names, notes, amounts, ids and filters, dates from year 0 to 9999, and a parade that's past.
- Batches of 1,000 pieces, and 60 sewers with 100 designs each, whose 1,200 moves took 4 s.

I didn't try a call that runs across midnight in Rio, or upgrading an older build's data.
