# duties

Finds conflicting duties in a draft fisheries treaty. You write down who must, may or must not act,
and which articles override others. It lists each unresolved clash with a concrete situation, shows
which proposed wordings remove it, and finds the packages of proposals that best settle the draft.

    stet build      # writes the program to tmp/main

## Checking a draft

    tmp/main check examples/northern-banks.treaty

prints, among other things:

    Clash between 4 and 7: a party can't obey both
      Article 4 (Landing obligation): must land
      Article 7 (Spawning closure): must not keep
      Because: land implies keep
      Example: party Norland, species cod, zone north-bank, season spring, gear trawl
      Extent: 6 situations, within species cod and zone north-bank and season spring and gear not handline
      Removed by: norland-1

    Proposal sudmark-1 (Exempt trawlers in spring)
      Narrows the clash between 4 and 7
        Still in: 3 situations, within species cod and zone north-bank and season spring and gear longline
        Example: party Norland, species cod, zone north-bank, season spring, gear longline
      Would leave 2 unresolved clashes

Each proposal is tried alone, or else with the open ones that it needs, which are listed after
"Together with". Any clash that it causes is shown too. It *hardens* a clash if it turns "one rules
out what the other permits" into "a party can't obey both", and *softens* it if it does the reverse.
Under "Removed by", a proposal that causes, spreads or hardens any clash is marked "(but it causes
another)".

To see how proposals combine, take some as adopted, along with all that they need, in any order. The
others are then tried on top of those.

    tmp/main check examples/northern-banks.treaty --adopt norland-1 --adopt estria-1

To see which articles are in force, give way, or are displaced or overridden in one situation:

    tmp/main explain examples/northern-banks.treaty --party Norland --species cod \
      --zone north-bank --season spring --gear handline

The exit code is 0 for no clash, 1 for a clash, and 2 for an error. Circular precedence is an error.
For `check`, that's so even if only an open proposal would bring it about.

## One party's clashes

    tmp/main check examples/northern-banks.treaty --party Sudmark

lists just the clashes that Sudmark has, with its own earliest example and its own extent. "Still
in", "Would leave", the last line's count of clashes and the exit code are about Sudmark too. The
name has to be one declared party, and not a group. It works with `--adopt`.

Every open proposal is still tried. One that only removes, narrows or softens other parties' clashes
gets "Changes no clash". Two things stay about the whole treaty:
- A clash is only *removed* if it's gone for every party. If it's left to others, it *narrows* to
  "0 situations for this party".
- A clash that a proposal causes, spreads or hardens is shown even if only other parties would have
  it. "Would leave" doesn't count it then. Under "Hardens", such a clash is marked "Only for other
  parties", with its earliest situation under the proposal.

## Settling a draft

    tmp/main settle examples/northern-banks.treaty

prints:

    Package 1: norland-1
      Removes the clash between 4 and 7
      Leaves the clash between 8 and 9
      Would leave 1 unresolved clash

    1 best package.

A *package* is a set of open proposals, possibly empty, that could be adopted: no two change the
same article, nothing needed is missing, and the result has no circular precedence. `--adopt` takes
a proposal as adopted first, and `--reject` keeps one out of every package. Both can be repeated.

One package is *better* than another if it leaves fewer clashes headed "a party can't obey both", or
as many of those and fewer others. New clashes count, and extents don't. A package is *best* if none
is better, and no smaller one within it is as good.

Every best package is counted, and the first five are shown. Those with the fewest proposals come
first, and in a tie, the one with the earliest proposal that only one of them has. If there are
several, "In every best package" names any proposals that they all have, shown or not. The exit code
is 0 if they leave no clash, 1 if they leave any, and 2 for an error.

The answer is always exact. Proposals *interlock* if one needs the other, if they change the same
article, or if both could have a say in the same clash or circle. They're split into *topics* that
don't interlock, and every combination within a topic may have to be tried. So each proposal in a
topic can double the time, and thirty may never finish. `--adopt` and `--reject` make it smaller.

A proposal has a say in a clash if it changes one of the two articles, or could change where one is
in force or gives way over the other's action. Two articles that don't clash in the draft only count
if some proposal changes one of them, or could weaken what stands above one. A link that an
amendment repeats, with the same rule and scope, gives it no say in the lower article's clashes.

| Treaty | Time | Memory |
|-|-|-|
| 60 articles, with two rival wordings for each of ten unrelated clashes | 0.01 s | 15 MB |
| 600 articles, with two rival wordings for each of 100 unrelated clashes | 0.1 s | 15 MB |
| A duty with a settled exemption, and 300 bans that each have a proposal to override it | 1 s | 20 MB |
| The first, with one more proposal that interlocks with all twenty | 6 s | 15 MB |
| 60 random articles, with 16 proposals that overlap widely | 6 s | 15 MB |
| 300 random articles, with 10 such proposals | 4 s | 20 MB |
| The same, with 14 | 150 s | 20 MB |
| 2,000 random articles with 97,000 clashes, and 10 narrow proposals | 13 s | 190 MB |

## Writing a treaty
A file begins with its declarations. A name is one word. `#` starts a comment at the start of a line,
or after a space or a tab. If a line's first `#` comes directly after anything else, as in the name
`area#1` or in a title, that's an error.

    party: Norland, Estria
    species: cod, haddock, herring
    species group demersal: cod, haddock
    zone: coastal, north-bank
    season: spring, autumn
    gear: trawl, handline

    action: keep, land, release
    action land implies keep
    action release excludes keep       # nobody can do both

    article 4: Landing obligation
      must land
      when species demersal and gear not handline
      or when party Estria
      unless zone coastal and season autumn

    article 7: Spawning closure
      must not keep
      when species cod and season spring

    proposal norland-1: The closure comes first
      amend 7
        must not keep
        when species cod and season spring
        overrides 4
      add 8: Herring
        exception to 4
        when species herring

A *situation* is one party, species, zone, season and gear, so the values of each mustn't overlap.
For a zone that lies inside another, declare the pieces, and make the larger one a group. Any of the
five can have groups.

| In an article | Meaning |
|-|-|
| `must A`, `may A`, `must not A` | Its one rule. Number an article's paragraphs 4.1, 4.2 if it has more. |
| `when …`, `or when …` | Its scope. Commas mean "any of". What isn't named is unrestricted. |
| `unless …` | Takes situations out of its whole scope. For more, write another `unless`. Every `when` and `or when` has to come before the first one. |
| `overrides 4, 5` | Where it's in force and conflicts with one of those, it wins. That doesn't set aside an article that has no rule, so write `exception to` for that. |
| `exception to 4, 5` | Where it's in force, it *displaces* those, so that they don't apply, conflict or not. But see giving way, below. It needs no rule of its own. An exception that displaces this one brings them back. |

| In a proposal | Meaning |
|-|-|
| `needs a, b` | It's only offered along with those other proposals, earlier or later, and all that they need. Such lines go between its heading and its first change. Two may need each other, but no two among a proposal and those it needs may change the same article. Its `overrides` and `exception to` may name the articles that they add. |
| `amend 7` | Replaces all of the article's lines, so repeat those that should stay. If the article has a rule, an amendment without one is refused. To put a bare exception in its place, `delete` it and `add` another. |
| `add 8` | Adds an article. |
| `delete 7` | Removes one. |

An `article` heading ends a proposal, and is part of the draft itself. It's refused if it's indented
further than that proposal's heading, since `add` was probably meant. Each leading space or tab
counts as one. So indent a proposal's changes: without that, this slip isn't caught. Indentation
means nothing anywhere else.

Two rules conflict if one requires or permits an action that involves what the other bans, or if
their actions exclude each other and at least one is required. They *clash* where both articles are
in force, neither wins against the other, and neither gives way over the other's action.

An article that loses a conflict only *gives way* to the winner if:
- it's a ban, and the winner's action is neither the banned action nor a synonym of it; or
- it's a `must`, the winner is a `may`, and no `excludes` sets the permitted action itself, or a
  synonym of it, against an action that the duty involves.

It then has no clash there with that winner, or with any article that requires or permits the
winner's own action or a synonym of it. But it stays in force, so it still overrides and displaces
articles, and clashes about any other action. Any other loss *sets it aside*, whatever else it gives
way to. So `must not keep` is set aside by `may keep`. It gives way to `may land`, which settles its
clash with `must land`, but not with `may sell`, though selling involves landing.

An article also gives way to an exception, and isn't displaced, if their rules conflict and it would
only give way to that rule in an override. That exception then counts as a winner. So `may sample`
with `exception to 8` leaves 8's `must not keep` in force. NOTES.md has the finer points.

## What's proved, and what's tested
The rules below are proved for every treaty and situation. They're about the steps that work out an
answer. Reading the file, joining those steps into a report, and printing it are only tested. The
proofs are about runs that finish, so they don't rule out a crash or a very long wait.

**Actions and rules**
- One action involves another just when the declared implications leave no way to do the first
  without the second. Every rule is about an action that can be done.
- Two rules conflict just when no way to act follows both, except that two permissions never do.
- A clash is headed "a party can't obey both" just when no way to act obeys both.

**Precedence**
- Sorting the articles by precedence loses, repeats and changes none. No two have the same number.
- An exception displaces an article just where the exception is in force, which is within its scope,
  unless the article only gives way to it. Then it displaces it nowhere.
- An article that no other overrides or makes an exception to is in force throughout its scope.
- A ban or a duty that loses a conflict, to an override or an exception, gives way in just the two
  cases under "Writing a treaty". Every other loss takes the loser out of force.

**Clashes**
- `check` finds a clash just where two articles are in force, their rules conflict, neither wins,
  and neither gives way over the other's action.
- Each clash is found once, with its articles' own numbers, titles and rules, all of its situations,
  and an example that's one of those.
- An article that gives way to a winner never clashes there with a duty or a permission to do the
  winner's action or a synonym of it. Its clashes about any other action stay.
- A clash is within both articles' scopes, and neither overrides the other or is an exception to it.
- The order of the articles doesn't change which of them clash, or where.
- `explain` works out each article's status by the same rules, with just the articles that displace
  it, win against it or clash with it. Its clashes are those that `check` finds in that situation.

**Proposals** (for what `--party` changes, see the next list)
- A proposal replaces, adds and deletes the articles that it names, and leaves the others alone.
- No amendment leaves an article without a rule if it had one, whatever is adopted. That the other
  amendments are accepted is only tested.
- A clash is called removed just when its two articles no longer clash anywhere. One that's called
  new didn't exist before, and each situation in which two articles newly clash is under "Causes a
  new clash" or "Spreads".
- "Narrows" has just the situations that are left, which are fewer, and "Spreads" just the new ones.
- A clash is called hardened or softened just when its heading changes, and is only left unmentioned
  if it keeps its heading and its situations.
- A proposal is only found to need no warning if it causes, spreads and hardens no clash.
- Two proposals that change the same article are never both adopted, and none is adopted without all
  that it needs. Only those two things, or an unknown name, stop an adoption. A circle that it makes
  is still an error afterward.
- Adopting the same proposals in another order gives the same articles and the same clashes.
- `check` tries a proposal with all the open ones that it needs. It's proved that just those are
  found, directly or through others, and that combining them makes just their changes. That `check`
  then tries the combination, and not the proposal alone, is only tested.

**With `--party`**
- Two articles are listed just if they clash in one of the party's situations, and only once. The
  clash is shown with just those situations, and its example is one of them.
- A clash is called removed just when the party had it, and it's gone for every party.
- A clash that isn't gone "Narrows" just when the party loses some of its situations and gains none,
  and "Still in" has just those that the party keeps. It's said to soften just when it does, and the
  party would have it.
- No clash that spreads or hardens goes unmentioned, whoever has it. "Spreads" and a new clash have
  the party's new situations, or if it has none, those of the others.
- A hardened clash is marked "Only for other parties" just when the party wouldn't have it, and the
  example there is a situation that would.

**Packages**
- `settle` shows only best packages, and counts every one. That's proved within one topic, where the
  search finds each best package once, and no others. For the whole draft, it's only tested.
- What's said of a shown package's clashes is true, as for a proposal, of the draft that `--adopt`
  makes of it. That it can be adopted, with all that it needs, is checked on every run.

That the order of precedence has no circle is checked on every run, before any clash is looked for.
It's proved that a draft with a circle can't pass that check.

The rest is only tested:
- reading the file into actions, scopes, links and needs, and refusing each line that can't be
  understood, or an `article` that's indented inside a proposal
- that a draft with no circle is accepted, and that the circle that's named is a real one
- that three or more articles never trap a party unless two of them clash. That's only tested on
  drafts with no overrides or exceptions
- the rest of `settle`: leaving out rejected proposals and the rivals of adopted ones, splitting the
  others into topics, joining their answers, the order of the packages, and "In every best package"
- reading the command line, finding the party that it names, and choosing the exit code
- that a report prints every finding, under the right clash or proposal, and for the party that was
  asked for
- the details of the text: the order of its lines, the counts, "within", "Because", "Removed by",
  and that an example is the earliest

All three commands are compared with a plain model that visits every situation, and tries every way
to act and every set of proposals. The treaties for that are random, and so are their actions,
groups, proposals and needs, and which proposals are adopted or rejected. `check` is also compared
for each party in turn.

There are no limits on size. These times are for `check`, on random treaties with 86 million
situations. Each proposal costs about as much as the draft itself. A condition names a quarter of a
dimension's values, except in the row that says otherwise. `--party` takes about as long.

| Treaty | Time | Memory |
|-|-|-|
| 300 articles with a few overrides, and 30 proposals | 1 s | 20 MB |
| 150 overlapping exceptions to one article, and 2 proposals | 2.5 s | 45 MB |
| 300 articles, each of which overrides all before it | 5 s | 140 MB |
| 300 articles in three parts, each of which overrides the one before | 6 s | 90 MB |
| The same, with conditions that name up to three values | 0.5 s | 20 MB |
| 300 articles in six parts, each of which overrides the one before | 28 s | 220 MB |
| 1,200 articles that each override three others | 7 s | 1.5 GB |
| 5,000 articles, with 1.5 million clashes | 14 s | 1.9 GB |

It doesn't matter which of the five dimensions a treaty has most of. A treaty with 1,500 closed areas
that each protect three of 40 species, and 20 proposals, takes under a second to check, and 1.5 s to
settle. So does one with the zones and species exchanged.
