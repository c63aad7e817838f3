# Notes

## Open questions

- **May a move make up what a receiver's finished pieces lack?** It does. Say she holds 200, and has
  finished two hats that take 220 with their normal waste. Nothing is topped up or bought for those, but
  the 20 is set aside from the next satin that she gets. So a move of one more hat brings her 130, and not
  110, or the books would show her short of it, against rule 4. After a top-up, the 20 shows as a lack of
  her other work, and the next plan sends it.
- **Should a return be refused if it takes what's in her finished pieces?** It isn't, since it records
  what really came back. If it leaves too little, their hand-in is refused until she's issued more.

## Rules that must always hold

1. What I was issued equals what I used, returned, was allowed as waste, still hold or am missing,
   exactly, for each material.
2. I'm never said to be missing material that normal waste explains.
3. The store never hands out material that it doesn't have, and a move makes or loses none.
4. I'm only given someone else's work with enough of every material to finish it, and the time to.
5. Each piece of mine that's accepted is paid for once, even if it was first sent back for repair, and
   no other piece is paid for.
6. No other sewer sees my materials, work or pay, and only the right staff change them.
7. A piece that I've marked finished stays mine, and no move or recall takes the material in it.
8. A move never takes material that I need for the pieces that stay with me and that I could finish
   with what I hold.
9. A payment that states its amount is recorded for exactly that amount, or not at all.

## Other rules

- The service only proposes moves. The coordinator makes one, or all the proposed ones in one call.
- Missing material isn't docked from pay.
- A repair takes time alone. Anything extra that it uses has to fit in normal waste, or it shows as
  missing at the next count.
- A scrapped piece isn't paid for. Its materials count as used, and not as missing.
- Today counts as a whole sewing day, at any hour.
- A sewer doesn't see the store's stock. Rule 6 allows two things to show: gaps in her own records'
  numbers, which count the others', and what was carried in a move, which both of its sewers see.
- Normal waste adds up over all of a sewer's pieces. What she didn't waste on one can excuse a later loss.
- If she turns up more than the books expect, that clears what's missing first, and then waste. A
  return, count or hand-in of more than she could have, with no waste at all, is refused.
- A count has to include the material in pieces that she has begun or finished but not handed in, and
  to name them. Those marked finished count as named, once. Pieces that are out for repair are left out.
  If the named pieces' normal waste would show as missing, she's taken to hold it until they're handed
  in, and the journal's count includes it.
- A piece counts as unsewn until it's marked finished or handed in, however far along it is. A hand-in
  and a verdict of `accept` or `scrap` can't be undone.
- Marking is optional, changes no balance and earns no pay, and repeating a mark changes nothing. It's
  refused whole if a piece isn't hers, or is neither unsewn nor finished. Marking pieces finished is also
  refused if handing in all of her finished pieces would be.
- A finished piece can't be cancelled, and takes no more time. Its materials and normal waste are set
  aside first from what she holds, and never count toward another piece. Nothing is topped up or bought
  for it. Her balance's `held` includes what's set aside, and her outlook's leaves it out.
- A piece that's out for repair takes its design's `repair_minutes`, and never moves. If its sewer
  can't mend it, the checker can scrap it and the replacement can move.
- A move takes the giver's highest-numbered unsewn pieces. Of each material, she keeps enough for the
  remaining work that she has time for, longest pieces first, or for the remaining pieces that she could
  finish with what she holds, whichever is more. A recall leaves her the same. Time that a move frees counts
  toward both, so she may keep some of the moved pieces' material for her other work.
- A move also makes up whatever the receiver's own work lacks of the moved design's materials.
- In the books, material that moves is returned by one sewer and issued to the other.
- A first assignment needs neither materials nor time. The plan shows what it lacks.
- Of two designs that take equally long, the older has the first call on her time and materials.
- When the store can't top everyone up, the sewer with the lower id comes first.
- A payment with no amount covers all that's owed at that moment. A null or negative amount is a bad
  request, and so is any other field. If no piece is owed for, it's `nothing_owed` whatever the amount.
- A design can't be changed. For new terms, add another.
- Other writes may wait for up to 15 s while a large plan's moves are made.
- A sewer who leaves keeps her records. Set her time to 0, and revoke her token.
- One call assigns, marks, counts, hands in, cancels or checks at most 1,000 pieces. A quantity is at
  most 1,000,000,000, and a request's body at most 64 KiB.
