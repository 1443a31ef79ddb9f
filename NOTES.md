# Notes

## Rules that must always hold
1. The declaration that I wrote last wins, even if it follows a nested block.
2. A declaration applies to every combination of the selectors and conditions around it, and to nothing else.
3. A combination is dropped if it's contradictory, and only then.
4. Merging, grouping and leaving out repeats never change what wins. Whichever conditions hold and selectors match, each property goes to the same declaration, from the same source, as without them. So in a merge no declaration passes another that sets the same property, and of a repeated declaration or selector, the last copy stays, in its own place and with its own sources.
5. Those steps lose nothing and add nothing. Every selector keeps just the declarations that it had, even those that set nothing, under the same conditions and with their sources. Only repeats go, and only when I ask: a selector then still has each different declaration that it had.
6. Every declaration that comes out names the block that I wrote it in. In a group, it names one for each selector.
7. I never get more than my limit. An expansion over it is refused before it's built, and one that fits isn't refused for its size.
8. In groups that are made from blocks, a declaration that I wrote once comes out at most once for each combination of the conditions around it, unless a lone selector or the cap splits its group.
9. A lone selector is never in a list with another, and no list is longer than my cap.
10. Once I ask for repeats to be left out, no group lists a selector twice, and no rule or group has a declaration twice, unless it sets nothing.
