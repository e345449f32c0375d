# Reviews
Both bugs below have since been fixed, and the owner has answered the questions. README.md and
NOTES.md say what holds today.

## 2027-01-07, of da1c698
One bug: `settle` can take minutes on unrelated clashes. I found no wrong answer and no crash.

### Bug: one settled exemption makes `settle` take minutes on unrelated clashes
**Input.** A general duty to land, an exemption for handlines that already overrides it, and a ban
for each of 22 species. Each ban has one proposal, which has it override the duty. That's 24 articles.

    n=22
    { printf 'party: Norland\nzone: bank\nseason: spring\ngear: trawl, handline\n'
      printf 'species: s%s\n' $(seq $n)
      printf 'action: keep, land, release\naction land implies keep\naction release excludes keep\n'
      printf 'article 1\n must land\n'
      printf 'article 2\n may release\n when gear handline\n overrides 1\n'
      for i in $(seq $n); do
        ban=" must not keep\n when species s$i\n"
        printf "article 3.$i\n${ban}proposal p$i\n amend 3.$i\n$ban overrides 1\n"
      done; } > bans.treaty
    tmp/main settle bans.treaty

**Right answer.** One best package, of all the proposals, in about a second or less. README.md only
lets the time double for proposals that interlock, and these don't. None needs another, each changes
its own article, and no circle is possible. Each has a say in one clash, about its own species.
Article 2 can't clash with anything, whatever is adopted.

**What it did.** It gave that package after 270 s, having printed nothing until then. The time
doubles with each species: 3 s for 16, 15 s for 18, and 64 s for 20. I stopped 24 after 570 s.
Without article 2, it gives the same bytes for 22, and takes 0.01 s even for 30.

It's as slow with `exception to 1` in article 2 (64 s for 20). It also happens where each proposal
mends its own pair of articles, and also says `overrides 90`, if 90 is `must report` and clashes only
with a ban on reporting. None of them conflicts with 90, and yet 18 take 34 s.

### For the owner to decide
README.md or NOTES.md allows each of these, but they could hurt a user.
1. **`article` for `add` in a proposal changes the draft.** With 4 `must land` and 8 `must not keep`,
   end a proposal with an indented `article 9` and `exception to 8`. `check` says "0 unresolved
   clashes" and exits with 0, though nothing was adopted. Should an indented `article` there be refused?
2. **"Removed by: no proposal" can mislead a delegation** (the open question in NOTES.md). A proposal
   that exempts Estria ends its only clash, but Estria's report says that under the clash. It only
   finds out from "Still in: 0 situations for this party", further down.
3. **"Hardens" doesn't say whose clash it is.** If a proposal hardens a clash that only Norland has,
   Estria reads "Hardens the clash between 4 and 8: a party can't obey both". That clash isn't in its
   report, and no party or example is given.
4. **One amendment to a general article can stall `settle`, with no warning.** A treaty like the one
   above, without article 2, takes 0.2 s with 150 bans. With 24, and one more proposal that amends
   the duty, I stopped it after 40 s. These do interlock. Should it warn of a large topic first?

Earlier tickets chose these two. I list them because each can still hide a clash, with exit code 0.
- `zone: area #1, area #2` declares one zone, so an exception for `area #2` also lifts a ban in `area #1`.
- An exception whose rule doesn't conflict lifts the whole article. `may sample` with `exception to 8`
  removes 8's clash with `must land`, if nobody declared that sampling implies keeping.

### What I tried
- A separate model, written for this review, on 10,000 random treaties of up to 12 articles and 7
  proposals, with needs, adoptions and rejections. It compared the exit code and the text of `check`,
  `check --party` for each party, `explain` and `settle`, apart from "Because" and the wording of
  errors and "Not tried". Nothing differed.
- Odd files: CRLF, CR, a byte-order mark, UTF-16, Latin-1, odd spaces, invisible characters, an empty
  file, one treaty twice, a link, a pipe, the report fed back in, and a full disk for the output.
- Repeated, empty, unknown and non-ASCII values for `--party`, and circles of one article.
- Three or four articles with overrides, looking for a trap that no clash shows. I found none.
- Size: 13,000 species, 5,000 zones, 2,000 exceptions to one article, 150 rivals, and chains of 1,000
  actions and 200 needs each took 3 s or less. A chain of 2,000 overrides took 11 s.

## 2027-01-07, second review, of d10aa82
One more bug, also about speed. I found no wrong answer and no crash. The code hasn't changed since
the review above, so its bug is still open too.

### Bug: many closed areas, each with its own species, take minutes in every command
**Input.** A general duty to land, and 2,000 closed areas that each protect three of 40 species. All
but 20 of the closures override the duty, and each of those 20 has a proposal that has it do so. It's
a large treaty, but it has only 80,000 situations and 20 clashes, and no two closures overlap.

    python3 - > closures.treaty <<'END'
    import random
    random.seed(1)
    fish = [f"s{i}" for i in range(40)]
    print("party: Norland\nseason: spring\ngear: trawl\nspecies:", ", ".join(fish))
    print("zone:", ", ".join(f"z{i}" for i in range(2000)))
    print("action: keep, land\naction land implies keep\narticle 1\n must land")
    for i in range(2000):
        ban = f" must not keep\n when zone z{i} and species {', '.join(random.sample(fish, 3))}\n"
        proposal = f"proposal p{i}\n amend 2.{i}\n{ban}" if i < 20 else ""
        print(f"article 2.{i}\n{ban}{proposal} overrides 1")
    END
    sed 's/zone/@/; s/species/zone/; s/@/species/' closures.treaty > swapped.treaty
    tmp/main check closures.treaty
    tmp/main settle closures.treaty

**Right answer.** The 20 clashes, and one best package, in seconds. `swapped.treaty` is the same
treaty with the words `zone` and `species` exchanged, and there `check` takes 4 s and `settle` 8 s.
README.md says that there are no limits on size, and gives 14 s for 5,000 articles with 86 million
situations. It doesn't warn that zones cost more than species. The proposals don't interlock.

**What it did.** `check` took 186 s and `settle` 433 s, and printed nothing until then. The answers
were right. With 500 areas `check` takes 4 s, and with 1,000 it takes 18 s.

It doesn't need proposals, or many articles. With no proposals and 2,000 areas, `check` takes 8 to
10 s, whether they're overrides, exceptions, or one article's `or when` or `unless` lines. With 5,000
exceptions it took 127 s. With 5,000 `or when` lines, in a treaty of two articles, even `explain`
took 129 s for its one situation.

### For the owner to decide
**An amendment that only says `exception to` silently drops two rules.** Take 4 `must land`, and 8
`must not keep` for sharks. A drafter who wants to add one line to 8 writes:

    proposal p
      amend 8
        exception to 4

As README.md says, `amend` replaces all the lines. So 8 loses its ban and its scope, and now lifts the
duty to land for every species. `check` only says "Removes the clash between 4 and 8", and `settle`
recommends it, with exit code 0. The same slip with `overrides 4` is refused, as 8 then has no rule.
Should an `amend` that takes away an article's rule be refused, or pointed out?

### What I tried
- "Because", which the first review left out: 24,000 printed clashes, from 10,000 random treaties with
  synonyms and exclusions. Every step was declared, and every chain was a shortest one.
- Circles in the same drafts. Each of 1,531 was refused and named by real links, and no other draft was.
- 10,000 damaged copies, with lines cut short, joined, repeated or dropped, and words put in, through
  all three commands. None crashed. A stray comma was always blamed on its own line, with CRLF too.
- `settle` against `check --adopt` of every package, on 545 sparser and larger drafts than before, of
  14 to 24 articles and 8 to 10 proposals. The packages, their order, their count, "In every best
  package" and the exit code all agreed.
- By hand: slips in proposals and conditions, a link to an article that a needed proposal deletes, a
  draft with no articles, titles in other scripts, and misplaced, partial or missing options.
