// A plan's top-ups, recalls and purchases.
import /src/reassign
import /src/workload { Job, Sewer, Stock, exact_minutes, exact_need }
import ./workshop { Workshop }

// ## Top-ups

// What she could finish if she had all of this as well.
fn could_finish(sewer: Sewer, more: Stock) -> List<Job> {
  claim workload.is_all_that_fits(
    result,
    sewer.jobs,
    max(sewer.minutes_left - sewer.repair_minutes, 0),
    more.plus(sewer.held),
  )

  workload.feasible(sewer.jobs, sewer.sewing_minutes(), more.plus(sewer.held))
}

// Sends only what completes whole pieces that there's time for, so that scarce material doesn't sit
// at one home waiting for the rest.
fn top_up_for(sewer: Sewer, store: Stock) -> Stock {
  claim every material: Int { result.of(material) <= store.of(material) }
  claim every material: Int {
    result.of(material)
      == max(exact_need(could_finish(sewer, store), material) - sewer.held.of(material), 0)
  }

  // Nobody who has the time is left short while the store has all that she lacks.
  claim if sewer.repair_minutes + exact_minutes(sewer.jobs) <= sewer.minutes_left
      and every material: Int {
        exact_need(sewer.jobs, material) <= sewer.held.of(material) + store.of(material)
      } {
    every material: Int {
      result.of(material) == max(exact_need(sewer.jobs, material) - sewer.held.of(material), 0)
    }
  }

  target = could_finish(sewer, store)
  proof workload.enough_is_no_limit(
    target,
    sewer.jobs,
    sewer.sewing_minutes(),
    store.plus(sewer.held),
  )
  workload.needs_of(target).beyond(sewer.held)
}

// Shares the store out among the sewers, in order of their ids.
pub fn find_top_ups(workshop: Workshop) -> Map<Int, Stock> {
  var top_ups = Map<Int, Stock>(), store = copy workshop.store
  for id, sewer in workshop.sewers {
    top_up = top_up_for(sewer, store)
    for material, amount in top_up.amounts { store.add(material, -amount) }

    if not top_up.amounts.is_empty() { top_ups[id] = top_up }
  }

  top_ups
}

// ## Recalls

// A sewer who has had her top-up. `set_aside` is the part of it that her finished pieces took,
// which is left for the next plan to make up.
data ToppedUp { sewer: Sewer, set_aside: Stock }

// What a recall has to leave with her, for now and for when that has been made up.
fn ToppedUp.keeps(self) -> Stock {
  once_made_up = workload.needs_of(could_finish(@sewer, @set_aside))
  workload.larger_of(reassign.usable_in_time(@sewer), once_made_up)
}

// What to call back once these top-ups have been issued. Material that none of a sewer's pieces
// needs goes first, and then what she can't use in time.
pub fn find_recalls(workshop: Workshop, top_ups: Map<Int, Stock>) -> Map<Int, Stock> {
  Workshop { sewers, store } = workshop.after_issuing(top_ups)
  homes = sewers.map((id, sewer) => {
    ToppedUp { sewer, set_aside: workshop.sewers[id].overdrawn.beyond(sewer.overdrawn) }
  })

  var recalls = Recalls { homes, store }
  recalls.call_back(home => workload.needs_of(home.sewer.jobs))
  recalls.call_back(home => home.keeps())
  recalls.by_sewer
}

// The recalls so far, and the homes and the store as they leave them.
data Recalls { homes: List<ToppedUp>, store: Stock, by_sewer: Map<Int, Stock> = Map() }

// Where sewers lack more of what they want than the store has, calls it back from those who hold
// more than they want.
fn Recalls.call_back(edit self, wants: fn(ToppedUp) -> Stock) {
  var lacking = Stock {}
  for home in @homes {
    lacking.add_all(wants(home).beyond(home.sewer.held).beyond(home.set_aside))
  }

  var short = lacking.beyond(@store)
  for edit home in @homes {
    for material, spare in home.sewer.held.beyond(wants(home)).amounts {
      amount = min(spare, short.of(material))
      if amount == 0 { continue }

      short.add(material, -amount)
      home.sewer.held.add(material, -amount)
      @store.add(material, amount)
      @by_sewer.get_or_insert(home.sewer.id, Stock {}).add(material, amount)
    }
  }
}

// ## Purchases

pub fn find_purchases(workshop: Workshop) -> Stock {
  claim every material: Int {
    needed = workshop.sewers.values().sum(sewer => exact_need(sewer.jobs, material))
    held = workshop.sewers.values().sum(sewer => sewer.held.of(material))
    result.of(material) == max(needed - held - workshop.store.of(material), 0)
  }

  var needed = Stock {}, owned = copy workshop.store
  sewers = workshop.sewers.values()
  for at, sewer in sewers {
    invariant every material: Int {
      needed.of(material) == sewers[..at].sum(done => exact_need(done.jobs, material))
        and owned.of(material)
          == workshop.store.of(material) + sewers[..at].sum(done => done.held.of(material))
    }

    needed.add_all(workload.needs_of(sewer.jobs))
    owned.add_all(sewer.held)
  }

  needed.beyond(owned)
}
