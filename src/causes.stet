// Finds the causes of a failed rollout, from the suspects of each sample.
//
// The union of thousands of samples' bad sets could be a huge diagram, so it's never built. The
// simplest suspect of all is a cause, once no sample can be hiding a simpler one. A sample that
// might be is run again, and searched for what the causes so far don't cover.
import ./suspects { Rest, Search, Suspects }

pub const max_causes = 10

// Those with the fewest flags on come first.
pub data Causes { found: List<List<Bool>>, extent: Extent }

pub type Extent = whole | more | over_budget

// What's left of a sample's suspects. Any of its bad combinations with fewer flags on than `floor`
// is covered by one of them, or by a cause.
type Lead { sample: Size, suspects: List<List<Bool>>, rest: Rest, floor: Size }

// One search often settles it, but the cores need many samples at once. So the batches grow. They
// mustn't depend on the cores, since they can decide which of the causes that tie are listed.
const batch_growth = 4

// `first` has each sample's suspects, and `search` gives more for the samples that it's asked
// about.
pub fn find(first: [Suspects], search: fn([Size], Search) -> List<Suspects>) -> Causes {
  var leads = List<Lead>(), found = List<List<Bool>>(), batch_size = batch_growth
  for sample, suspects in first { leads.push(Lead.of(sample, suspects, 0)) }
  loop {
    leads.retain(lead => not lead.suspects.is_empty() or lead.rest is not :cleared)

    // Whatever is left beyond a full list shows that there are more, however many flags it has on.
    is_full = found.size == max_causes
    leads.sort_by(lead => (if is_full { 0 } else { lead.fewest_on() }, lead.delay()))
    next = leads.first() else return Causes { found, extent: :whole }
    if next.suspects.first() is some(suspect) {
      if is_full { return Causes { found, extent: :more } }
      cause = copy suspect
      found.push(cause)
      if count_on(cause) == 0 { return Causes { found, extent: :whole } }
      for edit lead in leads { lead.suspects.retain(other => not covers(cause, other)) }
    } else if next.rest is :over_budget {
      return Causes { found, extent: :over_budget }
    } else {
      wanted = max_causes + 1 - found.size
      renew(edit leads, batch_size, samples => search(samples, Search { known: found, wanted }))
      batch_size = min(batch_growth * batch_size, leads.size)
    }
  }
}

// Gets more suspects for the first `most` leads that have run out.
fn renew(edit leads: [Lead], most: Size, search: fn([Size]) -> List<Suspects>) {
  var places = List<Size>()
  for place, lead in leads {
    if places.size < most and lead.suspects.is_empty() and lead.rest is :unexamined {
      places.push(place)
    }
  }

  answers = search(places.map(place => leads[place].sample))
  for i, place in places {
    leads[place] = Lead.of(leads[place].sample, answers[i], leads[place].floor)
  }
}

fn Lead.of(sample: Size, suspects: Suspects, earlier_floor: Size) -> Lead {
  floor = suspects.found.last().map(flags => count_on(flags)) else earlier_floor
  Lead { sample, suspects: suspects.found, rest: suspects.rest, floor }
}

// None of its bad combinations has fewer flags on, unless a cause covers it.
fn Lead.fewest_on(self) -> Size { @suspects.first().map(flags => count_on(flags)) else @floor }

// Of leads that tie, one with a suspect goes first, and one that can't be searched goes last.
fn Lead.delay(self) -> Int {
  if not @suspects.is_empty() { 0 } else if @rest is :unexamined { 1 } else { 2 }
}

pub fn count_on(flags: [Bool]) -> Size { flags.count(is_on => is_on) }

// The other has all of the cause's flags on.
fn covers(cause: [Bool], other: [Bool]) -> Bool {
  for flag, is_on in cause {
    if is_on and not other[flag] { return false }
  }

  true
}
