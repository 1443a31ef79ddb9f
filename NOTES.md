# Notes

## Open questions about the spec
None.

## Rules that must always hold
1. The declaration that I wrote last wins, even if it follows a nested block.
2. A declaration applies to every combination of the selectors and conditions around it, and to nothing else.
3. A combination is dropped if it's contradictory, and only then.
4. Merging never changes what wins: no declaration passes another that sets the same property. And it loses no declaration, even one that sets nothing.
5. Every declaration that comes out names the block that I wrote it in. In a group, it names one for each selector.
6. I never get more than my limit. An expansion over it is refused before it's built, and one that fits isn't refused for its size.
7. Grouping never changes what wins. Whichever conditions hold and selectors match, each property goes to the same declaration, from the same source, as without it.
8. In groups, every selector keeps just the declarations that it had, under the same conditions, with their sources. None is lost or gained, until I ask for repeats to be left out.
9. In groups that are made from blocks, a declaration that I wrote once comes out at most once for each combination of the conditions around it, unless a lone selector or the cap splits its group.
10. A lone selector is never in a list with another, and no list is longer than my cap.
11. Once I ask for repeats to be left out, no group lists a selector twice, and no rule or group has a declaration twice, unless it sets nothing.
12. Only repeats go. Every selector still has each different declaration that it had, under the same conditions, and gains none.
13. Leaving out repeats never changes what wins, or the source that it wins from. So of a repeated declaration or selector, the last copy stays, in its own place and with its own sources.
