# Notes

## Rules that must always hold
1. Wells stand at exactly the prime-numbered miles.
2. No camel is stranded. It sets out only with enough water, carried or reserved along the way, to reach a well again, whatever I change while it's out.
3. Two camels never count on the same jar.
4. Water comes only from wells, and every jar drawn is drunk, carried or lying in the sand.
5. The expedition never waits for me. However I leave the routes, it keeps working toward the next well.
6. The log has every record gap and no other, with the water that it really took.
7. Closing the program loses nothing. An order that the game has carried out is there at the next start, whether or not the screen has shown it, unless the game was killed outright, the power failed or the file couldn't be written. A key that the game hasn't read isn't an order. However the game ends, the file is whole, and no time is lost or played twice.
8. The quartermaster never makes the forecast worse by changing the plan, and never changes it while drafting is off.
9. He spends only while buying is on, and only coins that I have.
10. What he does depends on the hours played and my orders, and never on the pace or on whether the program was open.
11. Each sale takes exactly one camel, and pays exactly once.
12. Buying and selling camels, back to the herd that I began with, never makes a profit. What they earn at wells in between is no part of that.
13. No hour is played while the game is paused or the help is open.
14. Each hour away is played exactly once, unless I give it up with Esc, and then it's never played.
15. The reports of my absences add up to what happened in them, with nothing left out or told twice.

## Other rules
- An expedition starts at mile 2 with 3 camels that carry 8 jars each. A camel walks a mile an hour, and four hours pass each second at the ordinary pace.
- Every route runs from the well to one depot and back. A shuttle tops up at the depots that it passes, and always delivers a full load, so some jars are left in the sand.
- A gap uses the planned depots only as far as the first from which one load reaches the far well. Camels whose routes go farther work on that last depot.
- A depot that's half a load or more past the one before is out of reach, so the guide adds one between, a third of a load on. That distance is fixed on arrival at the gap, even if saddles are bought there.
- The guide stocks any depot that has no camel on its route, and borrows an idle camel if none is spare.
- The guide buys nothing, so without the quartermaster a neglected expedition may become very slow. With no plan and nothing bought, the gap at mile 15,683 takes 12 days, the one at 19,609 half a year, and the one at 31,397 centuries.
- The water spent on a gap is every jar drawn from the well before it, including those left in the sand.
- The herd crosses together, once the depots are stocked and every shuttle is home.
- A camel that's out finishes its trip whatever is ordered. Jars at a depot that's taken away stay there, and are used if it's put back before the herd leaves.
- A new camel is spare. If the herd is on the march, it joins at the next well.
- Coins are paid on reaching a well. A camel costs 80 with a herd of up to 3, and half as much again for each camel beyond that. Saddles add 2 jars and cost from 400, doubling.
- x sells a camel, for half of what it would then cost to buy one. It's refused for the last camel, since the expedition has to go on (rule 5).
- The camel that's sold is a spare one, or else comes off the farthest route that has any, whose depot stays. Of several, the newest goes.
- A sale is paid at once. A sold camel that's out finishes its trip, and is in the picture until then. The herd waits for it as for any shuttle, and so does the guide if he's leading it.
- No more jars are sent out for a sold camel. Even if it's sold on the march, it earns nothing at the next well and isn't among the log's camels, but the water that it drew is logged (rule 6).
- On the march, a camel that's waiting to join takes the place of one that's sold, so c and then x leaves the next well's pay as it was. After x and then c, the new camel joins at the next well as usual.
- The plan is tried on the next record gap that needs depots. Late in a game that takes a few seconds to find, and until then it's tried on the last record.
- The forecast's jars are exact for a gap that's crossed with the plan, herd and saddles as they are. Its hours are a minimum.
- The quartermaster is hired for good, for 5,000 coins. His two duties start off. He does one as soon as it's turned on, even in a pause, and again at each well, after the coins are paid and before any camel sets out. The gap starts as if the herd had arrived with what he bought.
- Buying: he buys the cheaper of a camel and saddles (saddles on a tie), at my prices, until he can't pay for either. If drafting is on, he drafts once after all of that, and after each purchase or sale of mine.
- A sale turns his buying off, unless it's refused. It leaves drafting as it is, and doesn't make his plan mine. If the plan in use is mine, it's still mine without that camel.
- Drafting: he plans for the next record gap that needs depots, counting the one that the herd is in, even if it isn't in sight. He tries each regular spacing of depots that's under half a load. With each, he gives out every camel in turn, to the depot that Tab would go to: of those in red, the one with the most hours, and then the nearest.
- His draft is the one with the fewest forecast hours, then the fewest jars, then the widest spacing. It replaces the whole plan only if it has fewer hours, or the same hours and fewer jars.
- Forecasts that are countless are compared by their capped figures, so his choice among them means little.
- If the gap that he plans for isn't in sight, the game waits while he finds it, once for each record. That takes about a second for each 100 million miles, so a tenth of a second at mile 4,652,507.
- Space, ↑ or ↓ turns drafting off, unless it's refused, and makes the plan mine as it then stands. u brings my last plan back and turns drafting off, and any camels that I have beyond that plan's are spare. If it has more than I do by then, it loses them in the order of a sale. If no draft has replaced my plan, u is refused, and drafting stays as it is.
- An absence is any time that the program is closed, or more than 5 seconds in which it's suspended or otherwise doesn't run.
- Its report gives the miles gained, the record gaps crossed and what the quartermaster bought, up to the end of catching up. It leaves out what my own keys bought and the hours that I gave up, and there's none if no well was reached.
- The report waits until the game has caught up and I'm at the main screen. It then stays for 5 seconds, above any notice. It counts as told once it's been drawn, however briefly, on a terminal that isn't frozen. Whatever is untold when the game ends is added to the next report.
- After a kill or a power cut, the game goes on from its last save (rule 7). So an Esc from the last 2 seconds may be undone, and a report from them may be shown again.
- The plan's figures, and any others that don't fit their line, are rounded down, as in 1539k or 26G. The log that `l` opens isn't rounded.
- A faster pace drops back to ordinary at a record gap that needs depots.
- A pause or the help adds no hours, even if the game is suspended in it, and holds any that are left to catch up. They're played when I carry on, or at the next start. The log doesn't stop the clock.
- The main screen says how many hours are left to catch up, in a pause and below a notice too.
- While the program is closed, time passes at the ordinary pace, even if it was paused. Setting the computer's clock back passes no time.
- Catching up takes from 0.35 seconds to about 5 for each day away, and longer on a slower computer. It's slowest with many camels and small loads in a wide gap: 1.4 to 2.3 seconds at mile 155,921 with 27 camels, loads of 14 and drafting on, and 4.6 at mile 4,652,353 with 35 such camels. With both duties on, it's 0.35 early in a game, and 1 to 2.1 at mile 191,912,783.
- Esc gives up the hours that are left to catch up, even in a pause, and whatever notice is shown. In the log or the help, it only closes that.
- The expedition is saved every 2 seconds, at Ctrl-Z and at the end. A save that fails is reported, and the game goes on.
- After a signal, the game saves and then waits up to 4 seconds for a frozen terminal. If that stays frozen, the game ends by the signal, and the terminal may need a `reset`. Ending takes about 10 seconds if it's stuck in Ctrl-Z, or has a failed save to report.
- A file that can't be read, or that breaks a rule, is left alone and the program doesn't start. Only one copy of the program can open a folder.
- In an edited file, the coins, the count of wells, the untold report and the log's old figures are taken on trust, within the limits that README.md gives.
- A game keeps to the folder that it opened, even if that's moved or another takes its name. If the folder is removed, the game says that it isn't saved. The folder may be a link, but the file in it may not.
