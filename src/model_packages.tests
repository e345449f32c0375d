// The best packages, as the model finds them: it checks the whole draft for every set of proposals.
// It calls none of the program's code.
import ./model { Clause, Motion }
import ./worlds { World }

data Package { motions: List<Motion>, unobeyable: Int, others: Int }

fn scored(world: World, draft: [Clause], motions: [Motion]) -> Package {
  amended = model.amended(draft, motions)
  pairs = model.clashes_in(world, amended).keys()
  others = pairs.count(((a, b)) => {
    duties = amended.filter(clause => [a, b].has(clause.number) and clause.mode != "may")
    model.can_follow(world, duties)
  })

  Package { motions, unobeyable: pairs.size - others, others }
}

fn is_better(a: Package, b: Package) -> Bool {
  a.unobeyable < b.unobeyable or (a.unobeyable == b.unobeyable and a.others < b.others)
}

fn is_smaller_and_within(a: Package, b: Package) -> Bool {
  a.motions.size < b.motions.size and a.motions.all(motion => b.motions.has(motion))
}

fn comes_first(open: [Motion], a: [Motion], b: [Motion]) -> Bool {
  if a.size != b.size { return a.size < b.size }
  open.first_where(motion => a.has(motion) != b.has(motion)) is some(earliest) and a.has(earliest)
}

// In their order. `draft` already has the changes that `adopted` make, and `open` has the other
// proposals, less any that are rejected.
pub fn best(
  world: World,
  draft: [Clause],
  open: [Motion],
  adopted: [Motion] = [],
) -> List<List<Motion>> {
  all = model.subsets(open)
    .filter(motions => {
      not model.has_rivals(adopted + motions)
        and not model.lacks_a_need(adopted + motions)
        and not model.is_circular(model.amended(draft, motions))
    })
    .map(motions => scored(world, draft, motions))

  var found = all
    .filter(package => {
      not all.any(other => is_better(other, package))
        and not all.any(
          other => is_smaller_and_within(other, package) and not is_better(package, other)
        )
    })
    .map(package => package.motions)

  found.sort_with((a, b) => comes_first(open, a, b))
  found
}
