# Notes

## Open questions

- **Does the service move work by itself?** A move means that somebody carries a bag across town, so it
  only proposes. The coordinator then makes one move, or all the proposed ones in one call.
- **Is missing material taken out of a sewer's pay?** The spec doesn't say so, and it isn't.
- **Does a repair take more material?** It's taken to need time alone. Anything extra that it uses has
  to fit in normal waste, or it shows as missing at the next count.
- **Is a piece that's beyond repair paid for?** No. Its materials count as used, and not as missing.

## Rules that must always hold

1. What I was issued equals what I used, returned, was allowed as waste, still hold or am missing,
   exactly, for each material.
2. I'm never said to be missing material that normal waste explains.
3. The store never hands out material that it doesn't have, and a move makes or loses none.
4. I'm only given someone else's work with enough of every material to finish it, and the time to.
5. Each piece of mine that's accepted is paid for once, even if it was first sent back for repair, and
   no other piece is paid for.
6. No other sewer sees my materials, work or pay, and only the right staff change them.
