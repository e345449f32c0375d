# duties

`duties` finds conflicting duties in a draft fisheries treaty. It's for negotiators who amend one
article at a time, and can lose sight of how the articles interact. You write down who must, may or
must not act, and which articles override others. It lists each unresolved clash with a concrete
situation, shows which proposed wordings remove it, and finds the packages of proposals that best
settle the draft.

## A first example
Run `stet build`, which writes the program to tmp/main. This treaty is in examples/sharks.treaty. It
has two articles, and two proposals to change them.

    party: Norland, Estria
    species: cod, shark
    zone: bank
    season: spring
    gear: trawl, line

    action: keep, land
    action land implies keep

    article 4: Landing obligation
      must land

    article 8: Protected sharks
      must not keep
      when species shark

    proposal ban-first
      amend 8
        must not keep
        when species shark
        overrides 4

    proposal small-boats
      add 5
        exception to 4
        when gear line

Nobody can land a shark without keeping it, so the two articles clash. `check` finds that, and then
tries each proposal:

    $ tmp/main check examples/sharks.treaty
    Clash between 4 and 8: a party can't obey both
      Article 4 (Landing obligation): must land
      Article 8 (Protected sharks): must not keep
      Because: land implies keep
      Example: party Norland, species shark, zone bank, season spring, gear trawl
      Extent: 4 situations, within species shark
      Removed by: ban-first

    Proposal ban-first
      Removes the clash between 4 and 8
      Would leave 0 unresolved clashes

    Proposal small-boats
      Narrows the clash between 4 and 8
        Still in: 2 situations, within species shark and gear trawl
        Example: party Norland, species shark, zone bank, season spring, gear trawl
      Would leave 1 unresolved clash

    1 unresolved clash among 2 articles.

A *situation* is one party, species, zone, season and gear, and a clash's *extent* is all the
situations that have it. There's a longer treaty to try in examples/northern-banks.treaty.

Every command exits with 0 for no clash, 1 for a clash, and 2 for an error. Circular precedence is
an error. For `check`, that's so even if only an open proposal would bring it about.

## Writing a treaty
A file begins with its declarations. A name is one word. `#` starts a comment at the start of a line,
or after a space or a tab. If a line's first `#` comes directly after anything else, as in the name
`area#1` or in a title, that's an error.

    party: Norland, Estria
    species: cod, haddock, herring
    species group demersal: cod, haddock
    zone: coastal, north-bank
    season: spring, autumn
    gear: trawl, handline

    action: keep, land, release
    action land implies keep
    action release excludes keep       # nobody can do both

    article 4: Landing obligation
      must land
      when species demersal and gear not handline
      or when party Estria
      unless zone coastal and season autumn

    article 7: Spawning closure
      must not keep
      when species cod and season spring

    proposal norland-1: The closure comes first
      amend 7
        must not keep
        when species cod and season spring
        overrides 4
      add 8: Herring
        exception to 4
        when species herring

A situation has just one value for each of its five *dimensions*, so the values mustn't overlap. For
a zone that lies inside another, declare the pieces, and make the larger one a group. Any of the
five can have groups.

| In an article | Meaning |
|-|-|
| `must A`, `may A`, `must not A` | Its one rule. Number an article's paragraphs 4.1, 4.2 if it has more. |
| `when …`, `or when …` | Its scope. Commas mean "any of". What isn't named is unrestricted. |
| `unless …` | Takes situations out of its whole scope. For more, write another `unless`. Every `when` and `or when` has to come before the first one. |
| `overrides 4, 5` | Where it's in force and conflicts with one of those, it wins. That doesn't set aside an article that has no rule, so write `exception to` for that. |
| `exception to 4, 5` | Where it's in force, it *displaces* those, so that they don't apply, conflict or not. But see giving way, below. It needs no rule of its own. An exception that displaces this one brings them back. |

| In a proposal | Meaning |
|-|-|
| `needs a, b` | It's only offered along with those other proposals, earlier or later, and all that they need. Such lines go between its heading and its first change. Two may need each other, but no two among a proposal and those it needs may change the same article. Its `overrides` and `exception to` may name the articles that they add. |
| `amend 7` | Replaces all of the article's lines, so repeat those that should stay. If the article has a rule, an amendment without one is refused. To put a bare exception in its place, `delete` it and `add` another. |
| `add 8` | Adds an article. |
| `delete 7` | Removes one. |

Two proposals that change the same article are *rivals*, and can't both be adopted.

An `article` heading ends a proposal, and is part of the draft itself. It's refused if it's indented
further than that proposal's heading, since `add` was probably meant. Each leading space or tab
counts as one. So indent a proposal's changes: without that, this slip isn't caught. Indentation
means nothing anywhere else.

## When two articles clash
Two rules *conflict* if one requires or permits an action that involves what the other bans, or if
their actions exclude each other and at least one is required. An article is *in force* within its
scope, except where it's displaced or set aside. Two articles *clash* where their rules conflict,
both are in force, neither wins against the other, and neither gives way over the other's action.

A clash with a permission is headed "one rules out what the other permits". It counts, though a
party could comply by not using the permission. Any other is headed "a party can't obey both".

Two actions that imply each other are *synonyms*. An article that loses a conflict only *gives way*
to the winner if:
- it's a ban, and the winner's action is neither the banned action nor a synonym of it; or
- it's a `must`, the winner is a `may`, and no `excludes` sets the permitted action itself, or a
  synonym of it, against an action that the duty involves.

It then has no clash there with that winner, or with any article that requires or permits the
winner's own action or a synonym of it. But it stays in force, so it still overrides and displaces
articles, and clashes about any other action. Any other loss *sets it aside*, whatever else it gives
way to. So `must not keep` is set aside by `may keep`. It gives way to `may land`, which settles its
clash with `must land`, but not with `may sell`, though selling involves landing.

An article also gives way to an exception, and isn't displaced, if their rules conflict and it would
only give way to that rule in an override. That exception then counts as a winner. So `may sample`
with `exception to 8` leaves 8's `must not keep` in force. NOTES.md has the finer points.

## The commands

### `check` lists the clashes, and tries the proposals
A proposal is *open* until it's taken as adopted. Each open one is tried alone, or else with the
open ones that it needs, which are listed after "Together with". Any clash that it causes is shown.
It *narrows* a clash if it leaves only some of its situations, and *spreads* it if it adds any. It
*hardens* a clash if it turns "one rules out what the other permits" into "a party can't obey both",
and *softens* it if it does the reverse. Under "Removed by", a proposal that causes, spreads or
hardens any clash is marked "(but it causes another)".

To see how proposals combine, take some as adopted, along with all that they need, in any order. The
others are then tried on top of those.

    tmp/main check examples/northern-banks.treaty --adopt norland-1 --adopt estria-1

To see just the clashes that one party has, name it:

    tmp/main check examples/northern-banks.treaty --party Sudmark

Each clash then has Sudmark's own earliest example and its own extent. "Still in", "Would leave",
the last line's count of clashes and the exit code are about Sudmark too. The name has to be one
declared party, and not a group. It works with `--adopt`.

Every open proposal is still tried. One that only removes, narrows or softens other parties' clashes
gets "Changes no clash". Two things stay about the whole treaty:
- A clash is only *removed* if it's gone for every party. If it's left to others, it *narrows* to
  "0 situations for this party".
- A clash that a proposal causes, spreads or hardens is shown even if only other parties would have
  it. "Would leave" doesn't count it then. Under "Hardens", such a clash is marked "Only for other
  parties", with its earliest situation under the proposal.

### `explain` looks at one situation
It shows which articles are in force there, and which give way, or are displaced or overridden.

    $ tmp/main explain examples/sharks.treaty --adopt ban-first --party Norland \
        --species shark --zone bank --season spring --gear trawl
    As if adopted: ban-first

    Situation: party Norland, species shark, zone bank, season spring, gear trawl

    Article 4 (Landing obligation): must land
      Overridden by 8
    Article 8 (Protected sharks): must not keep
      In force

### `settle` finds the best packages of proposals

    $ tmp/main settle examples/sharks.treaty
    Package 1: ban-first
      Removes the clash between 4 and 8
      Would leave 0 unresolved clashes

    1 best package.

A *package* is a set of open proposals, possibly empty, that could be adopted: no two change the
same article, nothing needed is missing, and the result has no circular precedence. `--adopt` takes
a proposal as adopted first, and `--reject` keeps one out of every package. Both can be repeated.

One package is *better* than another if it leaves fewer clashes headed "a party can't obey both", or
as many of those and fewer others. New clashes count, and extents don't. A package is *best* if none
is better, and no smaller one within it is as good.

Every best package is counted, and the first five are shown. Those with the fewest proposals come
first, and in a tie, the one with the earliest proposal that only one of them has. If there are
several, "In every best package" names any proposals that they all have, shown or not. The exit code
is 0 if they leave no clash, 1 if they leave any, and 2 for an error.

## Size and speed
There are no limits on size, and the answers are always exact. But a large treaty can take a lot of
time and memory, and `settle` may never finish if many proposals bear on each other.

**`check`.** These times are for random treaties with 86 million situations. A condition names a
quarter of a dimension's values, except in the row that says otherwise. Each proposal costs about as
much as the draft itself, and `--party` takes about as long.

| Treaty | Time | Memory |
|-|-|-|
| 300 articles with a few overrides, and 30 proposals | 1 s | 20 MB |
| 150 overlapping exceptions to one article, and 2 proposals | 2.5 s | 45 MB |
| 300 articles, each of which overrides all before it | 5 s | 140 MB |
| 300 articles in three parts, each of which overrides the one before | 6 s | 90 MB |
| The same, with conditions that name up to three values | 0.5 s | 20 MB |
| 300 articles in six parts, each of which overrides the one before | 28 s | 220 MB |
| 1,200 articles that each override three others | 7 s | 1.5 GB |
| 5,000 articles, with 1.5 million clashes | 14 s | 1.9 GB |

It doesn't matter which of the five dimensions a treaty has most of. A treaty with 1,500 closed areas
that each protect three of 40 species, and 20 proposals, takes under a second to check, and 1.5 s to
settle. So does one with the zones and species exchanged.

**`settle`.** Proposals *interlock* if one needs the other, if they're rivals, or if both could have
a say in the same clash or circle. They're split into *topics* that don't interlock, and every
combination within a topic may have to be tried. So each proposal in a topic can double the time,
and thirty may never finish. `--adopt` and `--reject` make a topic smaller.

A proposal has *a say* in a clash if it changes one of the two articles, or could change where one is
in force or gives way over the other's action. Two articles that don't clash in the draft only count
if some proposal changes one of them, or could weaken what stands above one. A link that an
amendment repeats, with the same rule and scope, gives it no say in the lower article's clashes.

| Treaty | Time | Memory |
|-|-|-|
| 60 articles, with two rival wordings for each of ten unrelated clashes | 0.01 s | 15 MB |
| 600 articles, with two rival wordings for each of 100 unrelated clashes | 0.1 s | 15 MB |
| A duty with a settled exemption, and 300 bans that each have a proposal to override it | 1 s | 20 MB |
| The first, with one more proposal that interlocks with all twenty | 6 s | 15 MB |
| 60 random articles, with 16 proposals that overlap widely | 6 s | 15 MB |
| 300 random articles, with 10 such proposals | 4 s | 20 MB |
| The same, with 14 | 150 s | 20 MB |
| 2,000 random articles with 97,000 clashes, and 10 narrow proposals | 13 s | 190 MB |

## What's proved, and what's only tested
The steps that work out an answer are proved, for every treaty and situation. Reading the file,
joining those steps into a report, and printing it are only tested. The proofs are about runs that
finish, so they don't rule out a crash or a very long wait.

These things are proved:
- **Conflicts.** Two rules conflict just when the declarations leave no way to follow both, except
  that two permissions never conflict. A clash is headed "a party can't obey both" just when no way
  to act would obey both.
- **Precedence.** An exception displaces an article only within its own scope. A loser gives way in
  just the two cases above, and any other loss sets it aside.
- **Clashes.** Every clash is found once, with just its own situations and an example among them,
  and nothing else is called a clash. The order of the articles, or of adoption, changes no clash.
  `explain` finds the same clashes in its situation, and `--party` keeps just the party's.
- **Adoption.** A proposal changes only the articles that it names, and no amendment takes away an
  article's rule. Rivals are never both adopted, and no proposal is adopted without all it needs.
- **What a proposal or a package does.** A clash is only called removed if it's gone for everyone,
  and only called new, narrowed, spread, hardened or softened if it is. None that's caused, spread
  or hardened is overlooked. A hardened one is put down to other parties just when the party that
  was named wouldn't have it.
- **Packages.** Within one topic, the search finds each best package once, and no others.

Two things are checked on every run: that precedence has no circle, and that each package that's
shown can be adopted. It's proved that a draft with a circle can't pass the first check.

These things are only tested:
- The file and the command line are read correctly, and each faulty line is refused.
- A draft with no circle is accepted, and a circle that's named is a real one.
- Three or more articles never trap a party unless two of them clash. This is only tested on drafts
  with no overrides or exceptions.
- `check` tries each proposal along with those that it needs, and not alone.
- `settle`'s packages are best for the whole draft. That rests on leaving out the proposals that
  can't be adopted, splitting the others into topics, and joining the topics' answers.
- A report prints every finding in its place, with the right order, counts, "within", "Because",
  "Removed by" and exit code, and each example is the earliest.

The tests compare all three commands with a plain model that visits every situation, and tries every
way to act and every set of proposals. They use random treaties, adoptions and rejections, and run
`check` for each party too. `stet prove` runs the proofs, and `stet test --scripts` runs the tests.
`stet prove --list-claims` prints exactly what's proved.
