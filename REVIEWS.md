# Reviews

## 2027-01-07, of da1c698
One bug: `settle` can take minutes on unrelated clashes. I found no wrong answer and no crash.

### Bug: one settled exemption makes `settle` take minutes on unrelated clashes
**Input.** A general duty to land, an exemption for handlines that already overrides it, and a ban
for each of 22 species. Each ban has one proposal, which has it override the duty. That's 24 articles.

    n=22
    { printf 'party: Norland\nzone: bank\nseason: spring\ngear: trawl, handline\n'
      printf 'species: s%s\n' $(seq $n)
      printf 'action: keep, land, release\naction land implies keep\naction release excludes keep\n'
      printf 'article 1\n must land\n'
      printf 'article 2\n may release\n when gear handline\n overrides 1\n'
      for i in $(seq $n); do
        ban=" must not keep\n when species s$i\n"
        printf "article 3.$i\n${ban}proposal p$i\n amend 3.$i\n$ban overrides 1\n"
      done; } > bans.treaty
    tmp/main settle bans.treaty

**Right answer.** One best package, of all the proposals, in about a second or less. README.md only
lets the time double for proposals that interlock, and these don't. None needs another, each changes
its own article, and no circle is possible. Each has a say in one clash, about its own species.
Article 2 can't clash with anything, whatever is adopted.

**What it did.** It gave that package after 270 s, having printed nothing until then. The time
doubles with each species: 3 s for 16, 15 s for 18, and 64 s for 20. I stopped 24 after 570 s.
Without article 2, it gives the same bytes for 22, and takes 0.01 s even for 30.

It's as slow with `exception to 1` in article 2 (64 s for 20). It also happens where each proposal
mends its own pair of articles, and also says `overrides 90`, if 90 is `must report` and clashes only
with a ban on reporting. None of them conflicts with 90, and yet 18 take 34 s.

### For the owner to decide
README.md or NOTES.md allows each of these, but they could hurt a user.
1. **`article` for `add` in a proposal changes the draft.** With 4 `must land` and 8 `must not keep`,
   end a proposal with an indented `article 9` and `exception to 8`. `check` says "0 unresolved
   clashes" and exits with 0, though nothing was adopted. Should an indented `article` there be refused?
2. **"Removed by: no proposal" can mislead a delegation** (the open question in NOTES.md). A proposal
   that exempts Estria ends its only clash, but Estria's report says that under the clash. It only
   finds out from "Still in: 0 situations for this party", further down.
3. **"Hardens" doesn't say whose clash it is.** If a proposal hardens a clash that only Norland has,
   Estria reads "Hardens the clash between 4 and 8: a party can't obey both". That clash isn't in its
   report, and no party or example is given.
4. **One amendment to a general article can stall `settle`, with no warning.** A treaty like the one
   above, without article 2, takes 0.2 s with 150 bans. With 24, and one more proposal that amends
   the duty, I stopped it after 40 s. These do interlock. Should it warn of a large topic first?

Earlier tickets chose these two. I list them because each can still hide a clash, with exit code 0.
- `zone: area #1, area #2` declares one zone, so an exception for `area #2` also lifts a ban in `area #1`.
- An exception whose rule doesn't conflict lifts the whole article. `may sample` with `exception to 8`
  removes 8's clash with `must land`, if nobody declared that sampling implies keeping.

### What I tried
- A separate model, written for this review, on 10,000 random treaties of up to 12 articles and 7
  proposals, with needs, adoptions and rejections. It compared the exit code and the text of `check`,
  `check --party` for each party, `explain` and `settle`, apart from "Because" and the wording of
  errors and "Not tried". Nothing differed.
- Odd files: CRLF, CR, a byte-order mark, UTF-16, Latin-1, odd spaces, invisible characters, an empty
  file, one treaty twice, a link, a pipe, the report fed back in, and a full disk for the output.
- Repeated, empty, unknown and non-ASCII values for `--party`, and circles of one article.
- Three or four articles with overrides, looking for a trap that no clash shows. I found none.
- Size: 13,000 species, 5,000 zones, 2,000 exceptions to one article, 150 rivals, and chains of 1,000
  actions and 200 needs each took 3 s or less. A chain of 2,000 overrides took 11 s.
