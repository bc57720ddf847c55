# Notes

## Rules that must always hold
1. Wells stand at exactly the prime-numbered miles.
2. No camel is stranded. It sets out only with enough water, carried or reserved along the way, to reach a well again, whatever I change while it's out.
3. Two camels never count on the same jar.
4. Water comes only from wells, and every jar drawn is drunk, carried or lying in the sand.
5. The expedition never waits for me. However I leave the routes, it keeps working toward the next well.
6. The log has every record gap and no other, with the water that it really took.
7. Closing the program loses nothing. An order that the game has carried out is there at the next start, whether or not the screen has shown it, unless the game was killed outright, the power failed or the file couldn't be written. A key that the game hasn't read isn't an order. However the game ends, the file is whole.
8. No hour is played while the game is paused or the help is open. Each hour that's due, from an absence or not, is played exactly once however the game ends, unless I give it up with Esc, and then it's never played.
9. The reports of my absences add up to what happened in them, with nothing left out or told twice.
10. The quartermaster never makes the forecast worse by changing the plan, and never changes it while drafting is off.
11. He spends only while buying is on, and only coins that I have.
12. What he does depends on the hours played and my orders, and never on the pace or on whether the program was open.
13. Each sale takes exactly one camel and pays exactly once, and buying and selling back to the herd that I began with never makes a profit. What the camels earn at wells in between is no part of that.

## Other rules
These are the ones that neither SPEC.md nor README.md gives.

### Crossing a gap
- An expedition starts at mile 2 with 3 camels that carry 8 jars each.
- A shuttle tops up at the depots that it passes, and always delivers a full load, so some jars are left in the sand. They count as water spent on the gap.
- A gap uses the planned depots only as far as the first from which one load reaches the far well. Camels whose routes go farther work on that last depot.
- A depot that's half a load or more past the one before is out of reach, so the guide adds one between, a third of a load on. That distance is fixed on arrival at the gap, even if saddles are bought there.
- The guide stocks any depot that has no camel on its route, and borrows an idle camel if none is spare.
- The guide buys nothing. With no plan and nothing bought, the gap at mile 15,683 takes 12 days, the one at 19,609 half a year, and the one at 31,397 centuries.
- The herd crosses together, once the depots are stocked and every shuttle is home.
- Jars at a depot that's taken away stay there (∘), and are used if it's put back before the herd leaves.

### Buying and selling
- Coins are paid on reaching a well. A camel costs 80 with a herd of up to 3, and half as much again for each camel beyond that. Saddles add 2 jars and cost from 400, doubling.
- A new camel is spare. If the herd is on the march, it joins at the next well, unless it takes the place of one that's sold after it was bought. So on the march, c and then x leaves the next well's pay as it was, and x and then c lowers it.
- Of several camels that a sale could take, the newest goes.
- A sold camel is in the picture until its trip ends. The herd waits for it as for any shuttle, and so does the guide if he's leading it, but no more jars are sent out for it. Even if it's sold on the march, it earns nothing at the next well and isn't among the log's camels, though its water is logged.

### The quartermaster
- His duties start off. He does one as it's turned on even in a pause. At a well he works after the coins are paid and before any camel sets out, so the gap starts as if the herd had arrived with what he bought.
- He buys at my prices, and chooses saddles on a tie.
- He drafts once after all of his buying, and after each purchase or sale of mine.
- The gap that he plans for may be the one that the herd is in. If it isn't in sight, the game waits while he finds it, once for each record. That takes about a second for each 100 million miles.
- He tries each regular spacing of depots that's under half a load. With each, he gives out every camel in turn, to the depot that Tab would go to. His draft is the one with the fewest forecast hours, then the fewest jars, then the widest spacing. Countless forecasts are compared by their capped figures, so his choice among them means little.
- Space, ↑ or ↓ makes the plan mine as it then stands, unless it's refused. A sale doesn't change whose the plan is.
- When u brings my plan back, any camels that I have beyond it are spare, and if it has too many, it loses them in the order of a sale. If no draft has replaced my plan, u is refused.

### The screen
- The plan is tried on the next record gap that needs depots. Late in a game that takes a few seconds to find, and until then it's tried on the last record.
- The forecast's jars are exact for a gap that's crossed with the plan, herd and saddles as they are. Its hours are a minimum.
- Of the depots in red, Tab goes to the one with the most hours, and then the nearest.
- The plan's figures, and any others that don't fit their line, are rounded down, as in 1539k or 26G. The log that `l` opens isn't rounded.

### Time and absences
- A faster pace drops back to ordinary at a record gap that needs depots.
- No time passes in a pause or the help, even while the game is suspended there. The log doesn't stop the clock, and setting the computer's clock back passes no time.
- An absence is any time that the program is closed, even if it was paused, or more than 5 seconds in which it doesn't run for any other reason. It passes at the ordinary pace.
- The main screen says how many hours are left to catch up, and Esc gives them up, even in a pause or while a notice is shown.
- Catching up takes from 0.35 seconds for each day away, early in a game, to about 5 with many camels and small loads in a wide gap, and longer on a slower computer.
- The report gives the miles gained, the record gaps crossed and what the quartermaster bought, up to the end of catching up. It leaves out what my own keys bought and the hours that I gave up, and there's none if no well was reached.
- The report waits until the game has caught up and I'm at the main screen. It then stays for 5 seconds, above any notice. It counts as told once it's been drawn, however briefly, on a terminal that isn't frozen.

### Saving
- The expedition is saved at Ctrl-Z, as well as every 2 seconds and at the end. A save that fails is reported, and the game goes on.
- After a kill or a power cut, the game goes on from its last save. So an Esc from the last 2 seconds may be undone, and a report from them may be shown again.
- After a signal, the game saves and then waits up to 4 seconds for a frozen terminal. If that stays frozen, the game ends by the signal, and the terminal may need a `reset`. Ending takes about 10 seconds if it's stuck in Ctrl-Z, or has a failed save to report.
- A file that can't be read, or that's refused, is left alone, and the program doesn't start.
- Only one copy of the program can open a folder. It keeps to that folder even if it's moved or another takes its name. The folder may be a link, but the file in it may not.
