# Notes

## Rules that must always hold
1. A clash is reported only where both articles apply and nothing settles it: no override, chain of overrides or exception puts one above the other, and neither gives way over the action that the other requires or permits.
2. No clash is missed, even one that comes through a chain of implied actions. Leave for one particular action, by override or by exception, never hides the loser's clash about another action.
3. The situation that's shown for a clash really has that clash. With `--party`, the one for a listed clash is that party's own.
4. An exception affects an article only within the exception's own scope.
5. Circular precedence is an error. Neither the order of the articles in the file nor the order of adoption picks a winner, or changes an article or a clash.
6. A proposal is said to remove a clash only if that clash is gone in every situation, for every party. Any clash that it causes, spreads or hardens is shown, whichever party has it.
7. No proposal is ever adopted, tried or recommended without all that it needs.
8. No `amend` leaves an article without a rule if it had one.
9. `settle` shows only best packages, and counts every one.
10. The commands agree. `explain` shows just the clashes that `check` finds in that situation, and adopting a shown package gives, in `check`, just the clashes that `settle` said it would leave.
11. With `--party`, every clash that the party has is listed, and no other. A hardened clash is marked "Only for other parties" just when the party wouldn't have it.
12. A line that can't be understood is an error, and is never skipped.

## Other rules

### Reading a file
- Names are case-sensitive, can't be `not`, and are declared before they're used. Only article numbers and the names after `needs` may refer forward. A second `species:` line, say, adds to the first.
- After a space, `#` always starts a comment, even in a list of names. So `zone: area #1, area #2` declares one zone, `area`.
- A line with a control character or a text-direction mark is an error.
- Indentation ends at the first character that isn't an ordinary space or a tab, so a no-break space doesn't count.
- Actions may imply each other in a circle, which makes them synonyms. An action that involves two which exclude each other is an error.
- A condition that nothing meets is an error, and so is an article that covers no situation, or has neither a rule nor an `exception to`.
- Only one mistake is reported. Hidden characters are looked for first, and then the first line that can't be understood, which may be an `article` that's indented inside a proposal. Article numbers and proposals are only matched up after that, so a mistyped heading is blamed, and not a line that relies on it.

### Precedence
- If 1 overrides 2 and 2 overrides 3, then 1 prevails over 3, but only in situations where 2 applies too: within its scope, and not displaced, though it may be set aside. Elsewhere nobody has ranked 1 and 3, so their clash is reported. An exception is no link in such a chain, whether it displaces an article or wins against it.
- An article that's set aside clashes with nothing there, and overrides nothing. If it's an exception, it displaces nothing, so the general article applies again.
- An article that has a clash, or gives way over an action, is still in force and can set others aside, even a duty to do that same action.
- Any declared circle is an error, even if its articles never meet in one situation, or don't cover the party or situation that's asked about. Exceptions count as links in a circle. If there are several, only one is named, and which can depend on the order of the articles or of adoption.
- A circle in the draft, after any adoptions, stops the report. A circle that an open proposal would make is shown under that proposal, and the rest of the report is printed. `explain` doesn't try open proposals, and `settle` passes over a set of them that makes a circle, with no error.

### Proposals
- A proposal has to change something itself, even if it has `needs`. It can only amend or delete the draft's articles.
- A proposal's `overrides` and `exception to` may name the draft's articles, its own, and those added by a proposal that it needs, directly or through others. They can't name one that it deletes.
- An amended article keeps its title unless it's given one, and other articles' overrides of it and exceptions to it stay. A link to a deleted article lapses without mention.
- A proposal isn't tried if it, or one that it needs, has an adopted rival. It still gets any "Together with" line, and the earliest adopted of the rivals is named. It's in no package, and nor is one that needs a rejected proposal.
- If a proposal and those that it needs include two rivals, the error is put at its heading.
- If adopted proposals lack several that they name in `needs`, the error gives the earliest in the file.
- Naming a proposal twice, in `needs`, `--adopt` or `--reject`, is the same as naming it once.

### Reports
- Clashes are listed by article number, with fewer digits first, so 3 comes before 02 and 10. The example is the earliest by declared party, then species, zone, season and gear. "As if adopted" keeps the order of the command line.
- An extent's "within" is a bound: every situation of the clash meets it, but not every one that meets it need clash.
- A clash's "Hardens" or "Softens" line comes before its "Narrows" or "Spreads" lines. A rewording that keeps a clash's heading and its situations doesn't change that clash.
- The clashes that an open proposal would cause don't affect `check`'s exit code.
- `explain` lists just the winners after "gives way to", and their own lines don't mention it. An article that's set aside is "Overridden by" all that win against it, even those that it would only give way to. One that's displaced lists only the exceptions that displace it.

### With `--party`
- A proposal that ends the party's part of a clash, but not everyone's, isn't under "Removed by". Its "Narrows" has no example, and "Would leave" doesn't count that clash.
- A proposal earns "(but it causes another)" whoever would have that clash. The new situations that are shown are the party's if it has any of them, and otherwise the other parties'. So one clash can get "Narrows" for the party, and then "Spreads" for others.
- A clash that only other parties had, and that a proposal brings to this one, "Spreads" and isn't called new. "Softens" is only shown if the party would have the clash.
