# Notes

## Open questions about the spec
- **Does precedence carry along a chain?** If 1 overrides 2 and 2 overrides 3, then 1 prevails over 3 here, but only in situations where 2 applies too. Elsewhere nobody has ranked 1 and 3, so their clash is reported.
- **Does an article that has lost still clash with a third one?** Here it doesn't. Where it's overridden it binds nobody, so it clashes with nothing, and sets nothing else aside.
- **Is a circle an error if its articles never meet in one situation?** Here it is, since widening one scope would make it matter. Exceptions count as links in a circle.
- **Is a permission against a prohibition a clash?** A party could comply by not using the permission, but the text contradicts itself. It's reported, under a heading that says so.

## Rules that must always hold
1. A clash is reported only where both articles apply, and no declared override or exception settles it.
2. No clash is missed, even one that comes through a chain of implied actions.
3. The situation that's shown for a clash really has that clash.
4. An exception displaces an article only within the exception's own scope.
5. Circular precedence is an error, and the order of the articles in the file never picks a winner.
6. A proposal is said to remove a clash only if that clash is gone in every situation, and any clash that it brings in is shown.
7. A line that can't be understood is an error, and is never skipped.
