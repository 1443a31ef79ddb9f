# Notes

## Open questions about the spec
- **Should the limit count bytes?** Today each of the user's values counts 1, however long it is. So the limit doesn't bound memory: 50 KB of input can take 3 GB under a limit of 100,000. The README tells callers to bound or share their values. The alternative is for a Dialect to give each value a weight, which would change the sizes of those that do.
- **"Nothing between them sets the same property": the same as which rule's?** Taken as the later rule's, since only its declarations move. So `a {color} b {color} a {margin}` becomes `a {color; margin} b {color}`. If the earlier rule's properties counted too, the rules of a block with two selectors would always stand in each other's way.
- **What is "the expanded size"?** Taken as rules, selector parts, conditions and declarations together, since one rule's selector can double in length at each level. It's counted before anything is dropped or merged, since finding what to drop is the work that the limit is there to bound. So an expansion can be refused although its final output would have fitted. A block with no declarations counts too, since it's multiplied out for those inside it: 320 nested selectors make one rule of size 641, and are counted as 102,721. Leaving those out would need an expansion that doesn't build each level.

## Rules that must always hold
1. The declaration that I wrote last wins, even if it follows a nested block.
2. A declaration applies to every combination of the selectors and conditions around it, and to nothing else.
3. A combination is dropped if it's contradictory, and only then.
4. Merging never changes what wins: no declaration passes another that sets the same property. And it loses no declaration, even one that sets nothing.
5. Every declaration that comes out names the block that I wrote it in.
6. I never get more than my limit. An expansion over it is refused before it's built, and one that fits isn't refused for its size.
