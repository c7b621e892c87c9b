// Works out a likely order.
//
// Nothing in the pixels says which chain comes before which, so chains stay as close as they can to
// the upload. Where that leaves a choice, the slices are left alone. The same goes if their names
// give another order that fits about as well, or the upload read backwards does, since the upload
// itself may be scrambled.
import ./evidence { Chain, Evidence, fit_best, is_well_linked, upload_order }
import ./plan { Move, Plan, is_same_or_clearly_beaten, is_sound }

// The artwork of `upper` goes on in `lower`.
pub data Link { upper: Size, lower: Size }

// The two slices weren't uploaded together, and each fits the other clearly better than any third.
pub spec fn is_better_fit(evidence: Evidence, link: Link) -> Bool {
  link.lower != link.upper + 1 and fit_best(evidence, link.upper, link.lower)
}

// An order that fits about as well as the one that would be suggested, or better.
pub data Rival { kind: RivalKind, order: List<Size> }

pub type RivalKind = by_name | backwards

// `unsettled` has the links that the plan leaves apart. There's a `rival` if that's why there's no
// plan.
pub data Advice { plan: Plan?, unsettled: List<Link>, rival: Rival? = none }

pub fn Advice.is_empty(self) -> Bool { @plan is none and @unsettled.is_empty() }

// `by_name` has all the slices, in the counting order of their names.
pub fn advise(evidence: Evidence, by_name: [Size]) -> Advice {
  claim if result.plan is some(plan) { is_sound(evidence, plan) }
  claim every link in result.unsettled { is_better_fit(evidence, link) }

  // A suggested order is the names' own or clearly beats it, unless they only repeat the upload.
  spec upload = range_list(0, evidence.strengths.size)
  claim if result.plan is some(plan) {
    by_name == upload or is_same_or_clearly_beaten(evidence, by_name, plan)
  }

  // It's also the upload read backwards, or clearly beats that.
  spec backwards = upload.reversed()
  claim if result.plan is some(plan) { is_same_or_clearly_beaten(evidence, backwards, plan) }

  // Neither order ever causes a move, or blocks an order that's the same or clearly beats it.
  claim result.plan is none or result.plan == advise_by_artwork(evidence).plan
  claim if advise_by_artwork(evidence).plan is some(plan) {
    // The order that blocks the plan is given. If both do, that's the names'.
    if by_name != upload and not is_same_or_clearly_beaten(evidence, by_name, plan) {
      result.rival is some(rival) and rival.kind == :by_name and rival.order == by_name
    } else if not is_same_or_clearly_beaten(evidence, backwards, plan) {
      result.rival is some(rival) and rival.kind == :backwards and rival.order == backwards
    } else {
      result.plan == plan and result.rival is none
    }
  } else {
    result.rival is none
  }

  advice = advise_by_artwork(evidence)
  if advice.plan is some(plan) and find_rival(evidence, plan, by_name) is some(rival) {
    unsettled = sections(evidence.chains()).flat_map(chains => links_apart(chains))
    return Advice { plan: none, unsettled, rival }
  }

  advice
}

fn find_rival(evidence: Evidence, plan: Plan, by_name: [Size]) -> Rival? {
  upload = upload_order(evidence.slice_count())
  if by_name != upload and plan.has_rival_in(evidence, by_name) {
    return Rival { kind: :by_name, order: by_name }
  }

  backwards = upload.reversed()
  if plan.has_rival_in(evidence, backwards) { return Rival { kind: :backwards, order: backwards } }

  none
}

fn advise_by_artwork(evidence: Evidence) -> Advice {
  claim if result.plan is some(plan) { is_sound(evidence, plan) }
  claim every link in result.unsettled { is_better_fit(evidence, link) }

  var accepted: Plan? = none, unsettled = List<Link>()
  var start: Size = 0
  for chains in sections(evidence.chains()) {
    so_far = (copy accepted) else Plan.as_uploaded(evidence.slice_count())
    proposal = settle(evidence, chains).map(slices => with_section(so_far, start, slices))
    if proposal is some(plan) and plan != so_far and plan.is_justified(evidence) {
      accepted = plan
    } else {
      unsettled.append(links_apart(chains))
    }

    start += chains.sum(chain => chain.size)
  }

  Advice { plan: accepted, unsettled }
}

// Cuts the upload wherever no chain crosses, so that doubt in one part doesn't hold up another.
fn sections(chains: [Chain]) -> List<List<Chain>> {
  claim every section in result {
    every chain in section { chains.has(chain) }
  }

  var groups = List<List<Chain>>(), group = List<Chain>(), seen = 0, end = 0
  for chain in chains.sorted_by(chain => chain.min() else panic("a chain has a slice")) {
    group.push(chain)
    seen += chain.size
    for slice in chain { end = max(end, slice + 1) }
    if seen == end { groups.push(replace(edit group, [])) }
  }

  groups
}

// A weak join may be a true one, or just where a stray landed. So an order is only settled if it
// comes out the same both ways.
fn settle(evidence: Evidence, section: [Chain]) -> List<Size>? {
  slices = try arrange(section)
  parts = section.flat_map(chain => evidence.firm_parts(chain))
  if parts.size == section.size or arrange(parts) == slices { slices } else { none }
}

// Strings the chains together, moving one at a time for as long as that leaves more slices in
// place. Returns none if some chain could just as well go somewhere else, or if the upload is too
// scrambled to go by.
fn arrange(section: [Chain]) -> List<Size>? {
  var chains = section.sorted_by(chain => chain.sorted()[chain.size / 2])
  var most = staying(joined(chains)).size
  loop {
    var has_improved = false, has_tie = false
    for from in 0..chains.size {
      for to in 0..chains.size {
        if to == from { continue }
        var other = copy chains
        other.insert(to, other.remove(from))
        count = staying(joined(other)).size
        if count == most { has_tie = true }
        if count > most { (chains, most, has_improved) = (other, count, true) }
      }
    }

    if has_improved { continue }

    slices = joined(chains)
    is_scrambled = chains.size > 1 and 2 * most <= slices.size
    return if has_tie or is_scrambled { none } else { slices }
  }
}

fn joined(chains: [Chain]) -> List<Size> { chains.flat_map(chain => chain) }

// The most slices that needn't move, which is a longest increasing subsequence, from last to first.
fn staying(slices: [Size]) -> List<Size> {
  // `ends[n]` is where the subsequence of n + 1 slices with the lowest last slice ends.
  var ends = List<Size>(), previous = List<Size?>()
  for at, slice in slices {
    length = ends.partition_point(end => slices[end] < slice)
    previous.push(ends.get(length - 1))
    if length == ends.size { ends.push(at) } else { ends[length] = at }
  }

  var kept = List<Size>(), next: Size? = ends.last()
  while next is some(at) {
    kept.push(slices[at])
    next = previous[at]
  }

  kept
}

// Puts a section's slices into the plan from `start` on. Neighbors that both move are one move.
fn with_section(take plan: Plan, start: Size, slices: [Size]) -> Plan {
  kept = Set.of(staying(slices))
  for offset, slice in slices {
    at = start + offset
    plan.order[at] = slice
    if kept.has(slice) { continue }

    if offset > 0 and slices[offset - 1] + 1 == slice and not kept.has(slices[offset - 1]) {
      plan.moves[plan.moves.size - 1].end += 1
    } else {
      plan.moves.push(Move { start: at, end: at + 1 })
    }
  }

  plan
}

fn links_apart(chains: [Chain]) -> List<Link> {
  claim every link in result {
    link.lower != link.upper + 1 and any chain in chains {
      any at in 1..chain.size { link.upper == chain[at - 1] and link.lower == chain[at] }
    }
  }

  links = chains.flat_map(chain => {
    List.filled_by(chain.size - 1, at => Link { upper: chain[at], lower: chain[at + 1] })
  })

  links.filter(link => link.lower != link.upper + 1)
}
