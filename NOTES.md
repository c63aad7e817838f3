# Notes

## Rules that must always hold

They're in a sewer's words. README.md explains the terms.

### Materials

1. What I was issued equals what I used, returned, was allowed as waste, still hold or am missing,
   exactly, for each material.
2. I'm never said to be missing material that normal waste explains.
3. The store never hands out material that it doesn't have, and a move makes or loses none.

### Moving work

4. I'm only given someone else's work with enough of every material to finish it, and only if it fits my
   calendar on top of my own, leaving the repair days free of new sewing until they begin.
5. A piece that I've marked finished stays mine, and no move, recall or hand-in of an unmarked piece takes
   the material in it.
6. Neither a move nor a whole plan's moves take material that I need for the pieces that stay with me,
   and that I could have finished with what I held before the first.
7. Following the plan never leaves less work that can be finished than its top-ups alone would. That's
   counted as the minutes of the unsewn pieces that the outlooks say can be finished.
8. A piece that's out for repair takes the time of exactly one sewer, the one who has it. Passing it on
   changes nobody's materials or pay.

### Time

9. My outlook, a move and the plan all count the same minutes, and each is a minute that my calendar
   gives between today and the parade's eve.
10. Setting my time to 0 and back never gives me more time on any day than I had.

### Pay

11. Each piece of mine that's accepted is paid for once, even if it was first sent back for repair, and
    no other piece is paid for.
12. A payment that states its amount is recorded for exactly that amount, or not at all.

### Privacy

13. No other sewer sees my materials, work, pay or calendar, except that the one who has a repair of mine
    sees that piece and its checks, while she has it. Only the right staff change my materials, work or
    pay, and only I or a coordinator change my calendar.

## Other rules

### Materials and counts

- Normal waste adds up over all of a sewer's pieces. What she didn't waste on one can excuse a later loss.
- If she turns up more than the books expect, that clears what's missing first, and then waste. A
  return, count or hand-in of more than she could have, with no waste at all, is refused.
- A count has to include the material in pieces that she has begun or finished but not handed in, and
  to name them. Those marked finished count as named, once. Pieces that are out for repair are left out.
  If the named pieces' normal waste would show as missing, she's taken to hold it until they're handed
  in, and the journal's count includes it.

### Designs and pieces

- A design can't be changed. For new terms, add another.
- A first assignment needs neither materials nor time. The plan shows what it lacks.
- A piece counts as unsewn until it's marked finished or handed in, however far along it is.
- Of two designs that take equally long, the older has the first call on her time and materials.
- A hand-in and a verdict of `accept` or `scrap` can't be undone.
- A scrapped piece's materials count as used, and not as missing.

### Finished pieces

- Marking is optional, changes no balance and earns no pay, and repeating a mark changes nothing. It's
  refused whole if a piece isn't hers, or is neither unsewn nor finished. Marking pieces finished is also
  refused if handing in all of her finished pieces would be.
- A finished piece can't be cancelled. Its materials and normal waste are set aside first from what she
  holds, and never count toward another piece. Her balance's `held` includes what's set aside, and her
  outlook's leaves it out.
- Nothing is topped up or bought for finished pieces, but a move makes up what they lack of the moved
  design's materials. If she holds 200 and they take 220, a move of a piece that takes 110 brings her 130.
  A top-up leaves the 20 out, so it then shows as a lack of her other work, and the next plan sends it. A
  recall leaves her the material for what she can finish meanwhile.
- A hand-in is refused as `more_than_issued` if its unmarked pieces, even with no waste, would leave too little
  of one of their materials for her finished pieces. If the mark was a mistake, take it back first.
- A return is recorded even if it takes what's in her finished pieces. If it leaves too little, their
  hand-in is refused until she's issued more.

### Repairs

- A repair takes its design's `repair_minutes`, and no material. Anything extra that it uses has to fit in
  normal waste, or it shows as missing at the next count.
- No move takes a repair, but it can be passed on, again, or back to its maker. Naming one that the sewer
  already has changes nothing.
- A call that gives a sewer someone else's repair is refused whole if her outlook would then show her as
  overloaded, even if her repair days are free, or if no parade is set. To get round it, add to her calendar
  or move some of her sewing. Getting her own back, like a verdict of `repair`, needs no time.
- Handing a repair in or scrapping it ends the mender's part. If it's sent back again it goes to its maker,
  and so does its replacement, even if she has left.
- Marks, counts and cancellations go by a piece's maker, so under its mender's name it's `other_sewer`.

### Calendars

- A day's minutes are her own for that date, if set. Otherwise they're 0 on a day off, and otherwise her
  week's.
- Of two calls that set a date, the later wins. Past dates count for nothing, and dates from the parade
  on count only if it's postponed. Changing her week keeps her dates. One that a week of 0 has set to 0
  stays so until it's set again or cleared.
- Changing a calendar moves nothing, and isn't refused for overloading her.
- Repair days are calendar days, just before the parade. Until they begin, her `minutes_left` is her earlier
  days' minutes, plus as much as her repair days hold of the repairs that don't fit in those. Once today is
  a repair day, all the remaining days count for all work.
- `finishes_on` counts her repair days too, and ignores materials. So she can be overloaded and still have one.
- Days off are shown in order, each once, and past ones stay listed. The plan's `parade` shows them and
  the repair days too.

### Moves and the plan

- A move takes the giver's highest-numbered unsewn pieces. Of each material, she keeps enough for the
  remaining work that she has time for, longest pieces first, or for the remaining pieces that she could
  finish with what she holds, whichever is more. A recall leaves her the same. Time that a move frees counts
  toward both, so she may keep some of the moved pieces' material for her other work.
- Until the repair days begin, a giver keeps no material for pieces that she could only sew in them. If
  they're still hers on the first repair day, the plan tops her up again.
- A move also makes up whatever the receiver's own work lacks of the moved design's materials.
- In the books, material that moves is returned by one sewer and issued to the other.
- The plan leaves pieces with a giver if their going would free her for work whose material one of its
  earlier moves has taken. Once its moves are made, the next plan starts from what she then holds.
- A plan that meets rule 7 is proposed whole, even if one of its moves loses work that the others make up
  for. One that would break it is made again without each move that lowers the total, and tries fewer pieces
  or another sewer in its place. In a large workshop, it only tries so many. After that it proposes just the
  moves that need nothing from the top-ups. A move by hand isn't held to rule 7.
- When the store can't top everyone up, the sewer with the lower id comes first.
- Other writes may wait for up to 15 s while a large plan's moves are made.

### Pay

- Missing material isn't docked from pay.
- A payment with no amount covers all that's owed at that moment. A null or negative amount is a bad
  request, and so is any other field. If no piece is owed for, it's `nothing_owed` whatever the amount.

### Sewers' records

- Rule 13 allows three things to show: gaps in her own records' numbers, which count the others', what was
  carried in a move, which both of its sewers see, and who has a repair of hers.
- A sewer who leaves keeps her records. Set her time to 0, and revoke her token.

### Requests

- A write's query is refused as `unexpected_query` once the caller is known, and before her role is checked. A
  bare `?` is no query. A body that isn't wanted is `unexpected_body`, unless it's blank or `{}`.
- Beside a `week`, a null `minutes_per_day` counts as left out, and the other way round. A null `days_off`
  or `repair_days` is a bad request.
- One call assigns, marks, counts, hands in, cancels, checks or passes on at most 1,000 pieces. A quantity
  is at most 1,000,000,000, and a request's body at most 64 KiB.
