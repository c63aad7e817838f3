// Where one material that went to one sewer is now. Quantities are whole numbers of the material's
// own unit, so nothing is ever rounded.
import json { Json }
import sql { Row }

pub type Amount = Int where it >= 0

// Whatever is neither used, returned nor held has gone. That's waste as far as the allowance goes,
// and the rest is missing.
pub type Holding {
  pub readonly issued: Amount = 0,
  pub readonly used: Amount = 0,
  pub readonly returned: Amount = 0,
  pub readonly waste: Amount = 0,
  pub readonly held: Amount = 0,
  pub readonly missing: Amount = 0,
  // The normal waste of all the pieces that the sewer has handed in.
  pub readonly allowance: Amount = 0,
}
  claim @issued == @used + @returned + @waste + @held + @missing
  claim @waste <= @allowance
  // Nobody is blamed for what normal waste explains.
  claim @missing == 0 or @waste == @allowance

pub Holding is Row
pub Holding is Json

pub type Event =
  | issue(Amount)
  | give_back(Amount)
  // Pieces were handed in, with `used` in them and a normal waste of `allowed`.
  | sew(used: Amount, allowed: Amount)
  // This much was found at the sewer's home, where she has begun pieces whose normal waste is
  // `begun_waste`.
  | count(found: Amount, begun_waste: Amount)

// An event would account for more than the sewer was ever given.
pub data MoreThanIssued { most: Amount }

pub fn Holding.new() -> Holding { Holding {} }

// The most that the sewer could have, if nothing was wasted or lost.
pub fn Holding.outstanding(self) -> Amount { @issued - @used - @returned }

// A sewer may turn up more than the books say she holds, if she wasted less than is normal or found
// what was missing. That clears what's missing first, and then waste.
//
// A piece's waste comes off what she holds when it's handed in. So where a count would find that
// waste missing, she's taken to hold it until then.
pub fn Holding.after(self, event: Event) -> Holding {
  claim fails == match event {
    :issue(_) => false
    :give_back(n) | :sew(n, _) | :count(n, _) => n > @waste + @held + @missing
  }

  claim if succeeds {
    result.issued == @issued + (if event is :issue(n) { n } else { 0 })
      and result.returned == @returned + (if event is :give_back(n) { n } else { 0 })
      and result.used == @used + (if event is :sew(n, _) { n } else { 0 })
      and result.allowance == @allowance + (if event is :sew(_, n) { n } else { 0 })
  }

  claim if succeeds {
    result.held == match event {
      :issue(n) => @held + n
      :give_back(n) => max(@held - n, 0)
      :sew(used, allowed) => max(@held - used - allowed, 0)
      :count(n, begun_waste) => n + min(begun_waste, max(@outstanding() - n - @allowance, 0))
    }
  }

  // Only a count can find that something is missing.
  claim if succeeds and event is not :count(_, _) { result.missing <= @missing }

  if event is :give_back(n) | :sew(n, _) | :count(n, _) and n > @outstanding() {
    fail MoreThanIssued { most: @outstanding() }
  }

  var issued = @issued, used = @used, returned = @returned, held = @held, allowance = @allowance
  match event {
    :issue(n) => {
      issued += n
      held += n
    }
    :give_back(n) => {
      returned += n
      held -= min(held, n)
    }
    :sew(in_pieces, allowed) => {
      used += in_pieces
      allowance += allowed
      held -= min(held, in_pieces + allowed)
    }
    :count(found, begun_waste) => {
      unexplained = max(@outstanding() - found - allowance, 0)
      held = found + min(unexplained, begun_waste)
    }
  }

  gone = issued - used - returned - held
  waste = min(gone, allowance)
  Holding { issued, used, returned, waste, held, missing: gone - waste, allowance }
}

// A sewer has finished pieces at home, with `used` in them, and a count finds them with the `rest`.
// She's no worse off than if she'd handed them in first, either at the count or once she has.
pub proof fn early_count_blames_no_more(
  holding: Holding,
  used: Amount,
  allowed: Amount,
  rest: Amount,
) {
  require used + rest <= holding.outstanding()

  spec counted_early = holding.after(:count(used + rest, allowed))
  spec counted_late = holding.after(:sew(used, allowed)).after(:count(rest, 0))
  claim counted_early.missing == counted_late.missing
  claim counted_early.after(:sew(used, allowed)).missing == counted_late.missing

  // Nor is she then thought to hold what isn't there.
  claim counted_early.after(:sew(used, allowed)).held <= rest
}
