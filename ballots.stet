// # Each precinct's ballot

part of ballot

// How the drawn order is rotated: `RotationPlan { rule, precincts }`. README.md has the rules.
pub type RotationPlan = rotation.Plan

// `:fixed`, `:by_precinct` or `:by_voters`.
pub type RotationRule = rotation.Rule

// `Precinct { name, voters }`.
pub type Precinct = rotation.Precinct

// From 0 to 1,000,000,000.
pub type Voters = rotation.Voters

// A configuration that may have a rotation plan. Its line says which plan applies, and one that has
// no line has no plan. This isn't a member of Configuration, where it would stop the build of any
// record that has a method of the same name.
pub trait Rotated: Configuration {
  // This has to be one whole plan that the record holds, at any depth, and equal records have to
  // give equal plans. `draw_ballots` checks both rules.
  plan(self) -> RotationPlan? uses nothing
}

every other Configuration is Rotated {
  fn plan(self) -> RotationPlan? { none }
}

// A precinct's name, and the candidates in the order that its voters see.
pub data Ballot<Candidate: Owned> { precinct: Text, order: List<Candidate> }

// How many precincts and how many voters see a candidate first.
pub data Tally<Candidate: Owned> { candidate: Candidate, precincts: Int, voters: Int }

// `ballots` has the precincts as they're listed, and `tally` has the candidates as they're drawn.
pub data RotatedDraw<Candidate: Owned> {
  draw: Draw<Candidate>,
  ballots: List<Ballot<Candidate>>,
  tally: List<Tally<Candidate>>,
}

// Why a configuration that can be drawn gets no ballots.
pub type PlanRefusal =
  | no_plan
  | plan_not_whole
  | plan_not_repeatable
  | no_precincts
  | repeated_precinct(name: Text)
  | no_candidates

PlanRefusal is Shown {
  fn text(self) -> Text {
    match self {
      :no_plan => "the record has no rotation plan"
      :plan_not_whole => "the plan isn't one whole plan in the record"
      :plan_not_repeatable => "an observer who decodes the record wouldn't get this plan"
      :no_precincts => "the plan has no precincts"
      :repeated_precinct(name) => "the plan lists {in_sentence(name)} more than once"
      :no_candidates => "the contest has no candidates"
    }
  }
}

// Draws the order of a configuration's candidates, and rotates it for each precinct in its plan.
pub fn draw_ballots<T: Rotated>(configuration: T) -> RotatedDraw<T.Candidate>
    fails DrawRefusal | PlanRefusal {
  // The draw is the one that `draw` makes.
  claim if succeeds {
    result.draw.encoding == configuration.form()
      and result.draw.seed == seed_of(result.draw.encoding)
      and identical(
        result.draw.order,
        generator.shuffled(configuration.candidates(), result.draw.seed),
      )
  }

  // The plan is a whole one in the published bytes, and each of its precincts has one ballot.
  claim if succeeds {
    configuration.plan() is some(plan)
      and contents.holds(result.draw.encoding, Canonical.form(plan))
      and plan.is_usable(result.draw.order.size)
      and result.ballots.map(one => one.precinct) == plan.precincts.map(precinct => precinct.name)
  }

  // No ballot loses, repeats or adds a candidate.
  claim if succeeds {
    every one in result.ballots { is_permutation(one.order, configuration.candidates()) }
  }

  // The ballots and the tally are those of the plan's shifts.
  claim if succeeds and configuration.plan() is some(plan) {
    follows_shifts(result, plan.precincts, plan.shifts(result.draw.order.size))
  }

  prove T.is_lawful()
  drawn = try_draw(configuration)
  plan = checked_plan(configuration, drawn.encoding) else fail PlanRefusal.no_plan
  shifts = plan.shifts(drawn.order.size)

  var ballots = List<Ballot<T.Candidate>>()
  var tally = drawn.order.map(candidate => Tally { candidate, precincts: 0, voters: 0 })
  for at, precinct in plan.precincts {
    invariant ballots.size == at, tally.size == drawn.order.size
    invariant every i in 0..at { ballots[i].precinct == plan.precincts[i].name }
    invariant every i in 0..at {
      rotation.is_shifted(ballots[i].order, drawn.order, shifts[i])
    }

    invariant every one in ballots { is_permutation(one.order, drawn.order) }
    invariant every k, row in tally {
      identical(row.candidate, drawn.order[k])
        and row.precincts == shifts[..at].count_of(k)
        and row.voters
          == range_list(0, at).sum(i => rotation.voters_if(plan.precincts, shifts, i, k))
    }

    shift = shifts[at]
    ballots.push(Ballot { precinct: precinct.name, order: rotation.shifted(drawn.order, shift) })
    tally[shift].precincts += 1
    tally[shift].voters += precinct.voters
  }

  RotatedDraw { draw: drawn, ballots, tally }
}

// Returns a configuration's plan, if it has one, and fails unless ballots can be made from it.
fn checked_plan<T: Rotated>(configuration: T, encoding: [u8]) -> RotationPlan?
    fails DrawRefusal | PlanRefusal {
  claim if succeeds { result == configuration.plan() }
  claim if succeeds and result is some(plan) {
    contents.holds(encoding, Canonical.form(plan))
      and plan.is_usable(configuration.candidates().size)
  }

  plan = try configuration.plan()
  match seen_by_observer<T>(encode(plan), encoding, other => other.plan() == plan) {
    :same => {}
    :not_whole => fail PlanRefusal.plan_not_whole
    :not_repeatable => fail PlanRefusal.plan_not_repeatable
    :unreadable => fail DrawRefusal.unreadable
  }

  if plan.precincts.is_empty() { fail PlanRefusal.no_precincts }
  if plan.repeated_name() is some(name) { fail PlanRefusal.repeated_precinct(name) }
  if configuration.candidates().is_empty() { fail PlanRefusal.no_candidates }
  plan
}

spec fn follows_shifts<C: Owned>(
  rotated: RotatedDraw<C>,
  precincts: [Precinct],
  shifts: [Int],
) -> Bool {
  order = rotated.draw.order
  rotated.ballots.size == shifts.size
    and (every at, one in rotated.ballots { rotation.is_shifted(one.order, order, shifts[at]) })
    and rotated.tally.size == order.size
    and every shift, row in rotated.tally {
      identical(row.candidate, order[shift])
        and row.precincts == shifts.count_of(shift)
        and row.voters == rotation.voters_with(precincts, shifts, shift)
    }
}
