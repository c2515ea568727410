// Finds the causes of a failed rollout, from the suspects of each sample.
//
// The union of thousands of samples' bad sets could be a huge diagram, so it's never built. The
// simplest suspect of all is a cause, once no sample can be hiding a simpler one. A sample that
// might be is run again, and searched for what the causes so far don't cover.
import ./suspects { Rest, Search, Suspects }

pub const max_causes = 10

// Those with the fewest flags on come first.
pub data Causes { found: List<List<Bool>>, extent: Extent }

pub type Extent = whole | more | over_budget

// What's left of a sample's suspects. Any of its bad combinations with fewer flags on than `floor`
// is covered by one of them, or by a cause.
type Lead { sample: Size, suspects: List<List<Bool>>, rest: Rest, floor: Size }

// One search often settles it, but the cores need many samples at once. So the batches grow. They
// mustn't depend on the cores, since they can decide whether a search outgrows the budget.
const batch_growth = 4

// `first` has each sample's suspects, and `search` gives more for the samples that it's asked
// about.
//
// Of causes that tie, an earlier sample's come first, even if that takes another search. Otherwise
// the choice would depend on how far each search had got.
pub fn find(first: [Suspects], search: fn([Size], Search) -> List<Suspects>) -> Causes {
  var leads = List<Lead>(), found = List<List<Bool>>(), batch_size = batch_growth
  for sample, suspects in first { leads.push(Lead.of(sample, suspects, 0)) }
  loop {
    leads.retain(lead => not lead.suspects.is_empty() or lead.rest is not :cleared)
    if leads.is_empty() { return Causes { found, extent: :whole } }

    // Whatever is left beyond a full list shows that there are more, however many flags it has on.
    is_full = found.size == max_causes
    if is_full and leads.any(lead => not lead.suspects.is_empty()) {
      return Causes { found, extent: :more }
    }

    leads.sort_by(lead => (is_full and lead.rest is :over_budget, lead.fewest_on(), lead.sample))
    if not leads[0].suspects.is_empty() {
      accept(copy leads[0].suspects[0], edit found, edit leads)
      if count_on(found[0]) == 0 { return Causes { found, extent: :whole } }
    } else if leads[0].rest is :over_budget {
      accept_up_to(leads[0].floor, edit found, edit leads)
      return Causes { found, extent: :over_budget }
    } else {
      wanted = max_causes + 1 - found.size
      renew(edit leads, batch_size, samples => search(samples, Search { known: found, wanted }))
      batch_size = min(batch_growth * batch_size, leads.size)
    }
  }
}

fn accept(take cause: List<Bool>, edit found: List<List<Bool>>, edit leads: [Lead]) {
  for edit lead in leads { lead.suspects.retain(other => not covers(cause, other)) }
  found.push(cause)
}

// No lead may have anything with fewer flags on than `floor`, so the suspects with that many are
// causes.
fn accept_up_to(floor: Size, edit found: List<List<Bool>>, edit leads: [Lead]) {
  for place in 0..leads.size {
    while found.size < max_causes
        and leads[place].suspects.first() is some(suspect)
        and count_on(suspect) <= floor {
      accept(copy suspect, edit found, edit leads)
    }
  }
}

// Gets more suspects for the first `most` leads that have run out.
fn renew(edit leads: [Lead], most: Size, search: fn([Size]) -> List<Suspects>) {
  var places = List<Size>()
  for place, lead in leads {
    if places.size < most and lead.suspects.is_empty() and lead.rest is :unexamined {
      places.push(place)
    }
  }

  answers = search(places.map(place => leads[place].sample))
  for i, place in places {
    leads[place] = Lead.of(leads[place].sample, answers[i], leads[place].floor)
  }
}

fn Lead.of(sample: Size, suspects: Suspects, earlier_floor: Size) -> Lead {
  floor = suspects.found.last().map(flags => count_on(flags)) else earlier_floor
  Lead { sample, suspects: suspects.found, rest: suspects.rest, floor }
}

// None of its bad combinations has fewer flags on, unless a cause covers it.
fn Lead.fewest_on(self) -> Size { @suspects.first().map(flags => count_on(flags)) else @floor }

pub fn count_on(flags: [Bool]) -> Size { flags.count(is_on => is_on) }

// The other has all of the cause's flags on.
fn covers(cause: [Bool], other: [Bool]) -> Bool {
  for flag, is_on in cause {
    if is_on and not other[flag] { return false }
  }

  true
}
