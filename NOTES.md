# Notes

## Open questions about the spec
- Does "carries on unattended" include the time when the program is closed? It's taken to, so the expedition is saved, and catches up at the next start.
- The spec doesn't say what happens when the player's routes can't cross a gap. So that an unattended expedition isn't stuck there, a guide makes up the difference, slowly.
- "The water spent to cross" a gap is taken to be every jar drawn from the well before it, including any that stay behind in the sand.

## Rules that must always hold
1. Wells stand at exactly the prime-numbered miles.
2. No camel is stranded. It sets out only with enough water, carried or reserved along the way, to reach a well again, whatever I change while it's out.
3. Two camels never count on the same jar.
4. Water comes only from wells, and every jar drawn is drunk, carried or lying in the sand.
5. The expedition never waits for me. However I leave the routes, it keeps working toward the next well.
6. The log has every record gap and no other, with the water that it really took.
7. Closing the program loses nothing.
