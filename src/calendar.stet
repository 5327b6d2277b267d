// Each concert's nights, numbered, and the kind of leg that joins each to those of the next.
part proofs/calendar

import ./nights { Night }
import ./rivals { Rival }
import ./subsets { Subset }
import ./tour { Date, Hours, Tour }

// A position among one concert's nights. There are at most 13 dates, with 16 staminas for each.
pub type Pick = Int where 0 <= it < 256

// The time that a leg's dates allow, and the cities that they let it leave and reach.
pub data Terms { allowed: Hours, from: Subset, to: Subset }

fn Terms.between(plan: Tour, date: Date, later: Date) -> Terms {
  claim result.are_between(plan, date, later)

  allowed = plan.hours_between(date, later)
  Terms { allowed, from: plan.hosts_on(date), to: plan.hosts_on(later) }
}

// Legs that have the same terms are of one kind, which is a position in `terms`. The last
// concert's leg is of one more kind, and leads to pick 0, which stands for the end of the tour.
pub type Kind = u16

pub type Calendar {
  pub readonly nights: List<List<Night>>,  // By concert.
  pub readonly terms: List<Terms>,
  pub readonly kinds: List<List<List<Kind?>>>,  // By concert, its pick, and the next one's pick.
}
  claim @kinds.size == @nights.size
  claim is_well_made(@nights, @kinds, @terms.size)

// It's none if the one night can't follow the other.
pub spec fn Calendar.link(self, concert: Int, pick: Int, next: Int) -> Kind? {
  kind_in(@kinds, concert, pick, next)
}

spec fn kind_in(kinds: [List<List<Kind?>>], concert: Int, pick: Int, next: Int) -> Kind? {
  opaque

  if not (0 <= concert < kinds.size and 0 <= pick < kinds[concert].size) { return none }
  if 0 <= next < kinds[concert][pick].size { kinds[concert][pick][next] } else { none }
}

pub spec fn Calendar.has(self, concert: Int, pick: Int) -> Bool {
  0 <= concert < @nights.size and 0 <= pick < @nights[concert].size
}

pub spec fn Calendar.night(self, concert: Int, pick: Int) -> Night {
  if @has(concert, pick) { @nights[concert][pick] } else { Night { date: 0, stamina: 0 } }
}

// It's -1 if the calendar doesn't have that night.
pub spec fn Calendar.pick(self, rival: Rival, concert: Int) -> Int {
  opaque

  claim if 0 <= concert < @nights.size {
    result == -1 or (@has(concert, result) and @night(concert, result) == rival.night(concert))
  } else {
    result == 0
  }

  choices = @nights.get(concert) else return 0
  choices.find(rival.night(concert)) else -1
}

pub fn Calendar.of(plan: Tour) -> Calendar {
  claim result.is_of(plan) and result.nights.size == plan.cities.size

  (choices, terms) = (nights.by_concert(plan), all_terms(plan))
  kinds = List.filled_by(choices.size, concert => {
    choices[concert].map(night => links_from(plan, choices, terms, concert, night))
  })

  Calendar { nights: choices, terms: terms, kinds }
}

fn all_terms(plan: Tour) -> List<Terms> {
  var terms = List<Terms>()
  for date in 0..plan.dates.size {
    for later in date + 1..min(date + 2 + plan.spare_dates(), plan.dates.size) {
      if plan.may_skip(date + 1, later) { terms.push_unique(Terms.between(plan, date, later)) }
    }
  }

  terms
}

fn links_from(
  plan: Tour,
  choices: [List<Night>],
  terms: [Terms],
  concert: Int,
  night: Night,
) -> List<Kind?> {
  proved require nights.are_choices(choices, plan)
  claim are_links(result, plan, choices, terms, concert, night)
  claim is_well_linked(result, choices, concert, terms.size)

  later = choices.get(concert + 1) else return [Kind(terms.size)]
  later.map(next => kind_between(plan, terms, concert, night, next))
}

fn kind_between(plan: Tour, terms: [Terms], concert: Int, night: Night, next: Night) -> Kind? {
  if not night.leads_to(plan, concert, next) { return none }
  wanted = Terms.between(plan, night.date, next.date)
  Kind(terms.find(wanted) else panic("a leg only skips dates that are spare"))
}

pub inline fn Calendar.picks(self, concert: Int) -> Size { @nights[concert].size }

// Returns how many nights the first few concerts have between them.
pub fn Calendar.night_count(self, concerts: Int) -> Int {
  @nights[..concerts].sum(choices => choices.size)
}

// Returns how many pairs of nights a leg can join, over all the concerts.
pub fn Calendar.link_count(self) -> Int {
  @kinds.sum(rows => rows.sum(row => row.count(link => link is not none)))
}

pub inline fn Calendar.date(self, concert: Int, pick: Int) -> Date { @nights[concert][pick].date }

// Returns each kind that the leg after a concert could be.
pub fn Calendar.kinds_after(self, concert: Int) -> List<Kind> {
  claim every pick: Int {
    every next: Int {
      if @link(concert, pick, next) is some(kind) { result.has(kind) }
    }
  }

  var found = List<Kind>()
  for pick, row in @kinds[concert] {
    for link in row {
      invariant every done in 0..pick { has_kinds(found, @kinds[concert][done]) }

      if link is some(kind) { found.push_unique(kind) }
    }
  }

  found
}
