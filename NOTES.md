# Notes

## Open questions about the spec
None.

## Rules that must always hold
1. A clash is reported only where both articles apply, and no declared override or exception settles it.
2. No clash is missed, even one that comes through a chain of implied actions.
3. The situation that's shown for a clash really has that clash.
4. An exception affects an article only within the exception's own scope.
5. Circular precedence is an error, and the order of the articles in the file never picks a winner.
6. A proposal is said to remove a clash only if that clash is gone in every situation, and any clash that it brings in is shown.
7. A line that can't be understood is an error, and is never skipped.
8. Leave for one particular action, by override or by exception, never hides the loser's clash with an article about another action. The loser only gives way, as README.md sets out.
9. Two articles are never reported to clash where one prevails over the other.
10. A proposal that turns a clash with a permission into one that nobody can obey is always shown to do so.
11. The order in which proposals are adopted changes no article and no clash.
12. `explain` shows just the clashes that `check` finds in that situation.
13. An article that gives way over an action is never reported to clash there with a duty or a permission to do that same action.
14. `settle` shows only best packages, and counts every one.
15. Adopting a shown package gives, in `check`, just the clashes that `settle` said it would leave.
16. No proposal is ever adopted, tried or recommended without all that it needs.
17. With `--party`, every clash that the party has is listed, and no other.
18. With `--party`, the example for a listed clash is one of that party's situations, and really has that clash.
19. No `amend` leaves an article without a rule if it had one.
20. With `--party`, a hardened clash is marked "Only for other parties" just when the party wouldn't have it.

## Other rules
- If 1 overrides 2 and 2 overrides 3, then 1 prevails over 3, but only in situations where 2 applies too: within its scope, and not displaced, though it may be set aside. Elsewhere nobody has ranked 1 and 3, so their clash is reported.
- Any declared circle is an error, even if its articles never meet in one situation. Exceptions count as links in a circle. If there are several, only one is named, and which can depend on the order of the articles or of adoption.
- A permission against a ban is a clash, though a party could comply by not using the permission.
- A chain of precedence is made of overrides only. An exception is no link in one, whether it displaces an article or wins against it.
- A `must` that loses to a `must` is set aside whole.
- An article that's set aside clashes with nothing there, and overrides nothing. If it's an exception, it displaces nothing, so the general article applies again.
- `explain` lists the winners that an article gives way to on its own line, and their lines don't mention it. One that's set aside is "Overridden by" all that win against it, even those that it would only give way to. One that's displaced lists only the exceptions that displace it.
- Giving way over an action changes nobody's standing. If the loser overrides a duty to do that same action, the duty is still set aside. "Gives way to" lists only the winners.
- Two articles that clash with each other are both still in force, and can set others aside.
- Actions may imply each other in a circle, which makes them synonyms. An action that involves two which exclude each other is an error.
- A condition that nothing meets is an error, and so is an article that covers no situation, or has neither a rule nor an `exception to`.
- Names are case-sensitive, can't be `not`, and are declared before they're used. Only article numbers may refer forward. A second `species:` line, say, adds to the first.
- After a space, `#` always starts a comment, even in a list of names. So `zone: area #1, area #2` declares one zone, `area`.
- A line with a control character or a text-direction mark is an error.
- Only one mistake is reported. Hidden characters are looked for first, and then the first line that can't be understood. Article numbers and proposals are only matched up after that, so a mistyped heading is blamed, and not a line that relies on it.
- Clashes are listed by article number, with fewer digits first, so 3 comes before 02 and 10. The example is the earliest by declared party, then species, zone, season and gear.
- An extent's "within" is a bound: every situation of the clash meets it, but not every one that meets it need clash.
- An `article` that's indented inside a proposal counts as a line that can't be understood. Only ordinary spaces and tabs count as indentation, up to the first other character, so a no-break space doesn't.
- A proposal's `overrides` and `exception to` may name the draft's articles, its own, and those added by a proposal that it needs, directly or through others. They can't name one that it deletes. It can only amend or delete the draft's articles.
- An amended article keeps its title unless it's given one, and other articles' overrides of it and exceptions to it stay. A link to a deleted article lapses without mention.
- Two proposals that change the same article can't both be adopted. Once one is, the other isn't tried, and the earliest adopted of its rivals is named.
- A proposal that needs one with an adopted rival isn't tried either, though it still gets its "Together with" line. Neither of them is in any package, and nor is one that needs a rejected proposal.
- Naming a proposal twice, in `needs`, `--adopt` or `--reject`, is the same as naming it once. A proposal with `needs` still has to change something itself.
- If a proposal and those that it needs include two rivals, the error is put at its heading.
- `explain` refuses an adoption that lacks something it needs, as the other commands do. Of the missing proposals that adopted ones name, the error gives the earliest in the file. "As if adopted" keeps the order of the command line.
- A circle in the draft, after any adoptions, stops the report. A circle that an open proposal would make is shown under that proposal, and the rest of the report is printed. `explain` doesn't try open proposals, and `settle` passes over a set of them that makes a circle, with no error.
- A clash's "Hardens" or "Softens" line comes before its "Narrows" or "Spreads" lines. A rewording that keeps a clash's heading and its situations doesn't change that clash.
- The clashes that an open proposal would cause don't affect the exit code.
- With `--party`, rules 6 and 10 are still about the whole treaty. So a proposal that ends the party's part of a clash, but not everyone's, isn't under "Removed by". It "Narrows" the clash, with `Still in: 0 situations for this party, but some for others` and no example, and "Would leave" doesn't count that clash.
- With `--party`, every clash that a proposal causes, spreads or hardens is shown, whoever has it, and earns "(but it causes another)". The new situations are the party's if it has any of them, and otherwise the other parties'. So one clash can get "Narrows" for the party, and then "Spreads" for others.
- With `--party`, a clash that only other parties had, and that a proposal brings to this one, "Spreads" and isn't called new. "Softens" is only shown if the party would have the clash.
- With `--party`, a circle is an error just as it is without, whichever parties its articles cover.
