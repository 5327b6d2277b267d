// Each concert's nights, numbered, and the kind of leg that joins each to those of the next.
part proofs/calendar

import ./nights { Night }
import ./rivals { Rival }
import ./tour { Date, Hours, Tour }

// A position among one concert's nights. There are at most 13 dates, with 16 staminas for each.
pub type Pick = Int where 0 <= it < 256

// Legs that allow the same time are of one kind, which is a position in `allowances`. The last
// concert's leg is of one more kind, and leads to pick 0, which stands for the end of the tour.
pub type Kind = u16

pub type Calendar {
  pub readonly nights: List<List<Night>>,  // By concert.
  pub readonly allowances: List<Hours>,
  pub readonly kinds: List<List<List<Kind?>>>,  // By concert, its pick, and the next one's pick.
}
  claim @kinds.size == @nights.size
  claim is_well_made(@nights, @kinds, @allowances.size)

// It's none if the one night can't follow the other.
pub spec fn Calendar.link(self, concert: Int, pick: Int, next: Int) -> Kind? {
  kind_in(@kinds, concert, pick, next)
}

spec fn kind_in(kinds: [List<List<Kind?>>], concert: Int, pick: Int, next: Int) -> Kind? {
  opaque

  if not (0 <= concert < kinds.size and 0 <= pick < kinds[concert].size) { return none }
  if 0 <= next < kinds[concert][pick].size { kinds[concert][pick][next] } else { none }
}

pub spec fn Calendar.has(self, concert: Int, pick: Int) -> Bool {
  0 <= concert < @nights.size and 0 <= pick < @nights[concert].size
}

pub spec fn Calendar.night(self, concert: Int, pick: Int) -> Night {
  if @has(concert, pick) { @nights[concert][pick] } else { Night { date: 0, stamina: 0 } }
}

// It's -1 if the calendar doesn't have that night.
pub spec fn Calendar.pick(self, rival: Rival, concert: Int) -> Int {
  opaque

  claim if 0 <= concert < @nights.size {
    result == -1 or (@has(concert, result) and @night(concert, result) == rival.night(concert))
  } else {
    result == 0
  }

  choices = @nights.get(concert) else return 0
  choices.find(rival.night(concert)) else -1
}

pub fn Calendar.of(plan: Tour) -> Calendar {
  claim result.is_of(plan) and result.nights.size == plan.cities.size

  (choices, allowances) = (nights.by_concert(plan), all_allowances(plan))
  kinds = List.filled_by(choices.size, concert => {
    choices[concert].map(night => links_from(plan, choices, allowances, concert, night))
  })

  Calendar { nights: choices, allowances, kinds }
}

fn all_allowances(plan: Tour) -> List<Hours> {
  var allowances = List<Hours>()
  for date in 0..plan.dates.size {
    for later in date + 1..min(date + 2 + plan.spare_dates(), plan.dates.size) {
      allowances.push_unique(plan.hours_between(date, later))
    }
  }

  allowances
}

fn links_from(
  plan: Tour,
  choices: [List<Night>],
  allowances: [Hours],
  concert: Int,
  night: Night,
) -> List<Kind?> {
  proved require nights.are_choices(choices, plan)
  claim are_links(result, plan, choices, allowances, concert, night)
  claim is_well_linked(result, choices, concert, allowances.size)

  later = choices.get(concert + 1) else return [Kind(allowances.size)]
  later.map(next => kind_between(plan, allowances, concert, night, next))
}

fn kind_between(plan: Tour, allowances: [Hours], concert: Int, night: Night, next: Night) -> Kind? {
  if not night.leads_to(plan, concert, next) { return none }
  allowed = plan.hours_between(night.date, next.date)
  Kind(allowances.find(allowed) else panic("no leg skips more dates than are spare"))
}

pub inline fn Calendar.picks(self, concert: Int) -> Size { @nights[concert].size }

// Returns how many nights the first few concerts have between them.
pub fn Calendar.night_count(self, concerts: Int) -> Int {
  @nights[..concerts].sum(choices => choices.size)
}

// Returns how many pairs of nights a leg can join, over all the concerts.
pub fn Calendar.link_count(self) -> Int {
  @kinds.sum(rows => rows.sum(row => row.count(link => link is not none)))
}

pub inline fn Calendar.date(self, concert: Int, pick: Int) -> Date { @nights[concert][pick].date }

// Returns each kind that the leg after a concert could be.
pub fn Calendar.kinds_after(self, concert: Int) -> List<Kind> {
  claim every pick: Int {
    every next: Int {
      if @link(concert, pick, next) is some(kind) { result.has(kind) }
    }
  }

  var found = List<Kind>()
  for pick, row in @kinds[concert] {
    for link in row {
      invariant every done in 0..pick { has_kinds(found, @kinds[concert][done]) }

      if link is some(kind) { found.push_unique(kind) }
    }
  }

  found
}
