# Reviews

## 2027-01-08, after selling camels was added
I found two small bugs, both about coming back from an absence. I found nothing wrong with wells, water, coins, the log or the save.

### Bugs
1. **Esc is ignored while a notice is on the screen, so the time away is played anyway.**
   - Input: start a new game, quit, and open it 60 days later. While it says "Catching up", press x (or b, which is refused), and half a second later Esc.
   - Right answer: catching up stops. NOTES.md says that "Esc gives up the rest". Without the x it does, at about hour 1,050,000.
   - What it did: the notice took the place of the "Catching up" line for 5 seconds, and Esc did nothing, then or later. The game was at hour 13,550,000 when I quit 12 seconds on. Hours that have been played can't be taken back.
2. **What the quartermaster bought in an absence can go untold, or be understated.**
   - Input: at mile 113 with 3 camels, loads of 8 and 5,012 coins, press h, b and d, and quit. Open it 10 days later, press q after a second of catching up, and open it again.
   - Right answer: I'm told of all 31 camels and 16 saddles. NOTES.md says "After an absence, I'm told what he bought in it".
   - What it did: the first start told me nothing, and the second said "The quartermaster bought 3 camels and 2 saddles."
   - Nothing at all is told after Ctrl-Z, if that counts as an absence. At mile 127 with buying on, 3 camels and 30 coins, Ctrl-Z and then `fg` 20 seconds later gave 5 camels and no notice.

### For the owner to decide
- **A draft can make the crossing that's under way much longer.** The forecast starts from empty sand, so he moves depots that are already stocked. At mile 31,397 with 19 camels and loads of 26, press h and d, and then x at hour 1,350, with one trip to go. The depots move from every 2 miles to every 3, and the gap takes 2,408 hours and 24,936 jars. The same sale with drafting off takes 1,500 hours and 14,874 jars. That's as the tickets ask, but nothing on the screen warns of it. Should he count the jars in the sand?
- **Catching up can be over four times as slow as the half second a day in NOTES.md.** It took 2.3 seconds a day in the gap at mile 155,921, with 27 camels, loads of 14 and drafting on. I got there by ordinary play, buying camels and few saddles. It took 2.1 at mile 191,912,783 with both duties on, in a save that I wrote.
- **SIGUSR1 and SIGALRM end the game without saving,** and lost a sale that was on the screen. SIGHUP, SIGINT, SIGQUIT and SIGTERM kept it. Do the first two count as being "killed outright" (rule 7)?
- **A game whose folder is removed can't be saved again,** even if the folder is made again. It says so and exits with 1, as NOTES.md allows, but the whole expedition is then lost.
- **An edited file can hang the game and lose orders.** With loads of 400, d hangs it, as README.md says. SIGTERM then ended it in 5 seconds, without the hire and the sale that came just before the d.

### What I tried
All of it was in the built program, on a terminal. Late games began from saves that I wrote, and absences were made by setting back the save's date.
- The ticket's sales, and selling 35 camels down to the last.
- About 7,400 random keys over 1,344 restarts, between miles 2 and 4.7 million. I compared the coins, herd, loads, duties and the player's plan with a separate model, and the log's gaps with the known records. They all agreed.
- Sales and purchases late in seven record gaps, and absences of up to 90 days.
- Saves that were empty, cut short, doubled, dated 1900 or 2099, linked, or replaced while in use. A folder inside another, a second copy through a link, and the program piped into itself.
- Pasted text, Alt and keypad keys, keys behind a dialog, 200 x's at once, and screens from 1 by 1 to 500 by 150.
- The other gaps that README.md and NOTES.md name: a signal on a frozen terminal, countless forecasts, the wait for a far record, and 2^56 coins. Each did as they say.

## 2027-01-08, a second look at the same code
I looked where the review above didn't, and found two more small bugs about coming back from an absence. I found nothing wrong with wells, water, coins, the forecast, the log or the save. I didn't try the bugs above again.

### Bugs
1. **Esc and the key after it are both lost in a slow catch-up, so the time away is played anyway.** No notice is on the screen, unlike in bug 1 above.
   - Input: in the gap at mile 155,921 with 27 camels, loads of 14 and a quartermaster, press d and quit. Open it 30 days later. While it says "Catching up", press Esc, and 0.3 seconds later q.
   - Right answer: catching up stops, and the game quits. NOTES.md says that "Esc gives up the rest". Esc alone worked in 10 tries of 10, and so did the same two keys with no time to catch up.
   - What it did: neither key did anything, and it went on catching up, in 10 tries of 10. With half a second between them that happened in 3 of 10, and with a second in 1 of 10. Esc was also lost before p and before c.
   - Just past mile 47,326,913, with 42 camels, loads of 50 and both duties on, it happened in 6 tries of 10 with 0.1 seconds between the keys, and in none with 0.2.
2. **The report of an absence is never shown if I read the log or the help while I wait.**
   - Input: at mile 113 with 3 camels, loads of 8, 24 coins and both duties on, quit. Open it 3 days later, press l while it says "Catching up", and press Enter 10 seconds on. It's the same with ? for l.
   - Right answer: "The quartermaster bought 28 camels and 14 saddles", as it says if I press nothing. NOTES.md says "After an absence, I'm told what he bought in it".
   - What it did: he bought them, but neither that line nor "While you were away" was ever drawn. The report does show if I close the log after 3 seconds.

### For the owner to decide
- **Larger saddles can make my own plan far slower.** At mile 31,397 with 6 camels and loads of 20, put a camel on each route to 10, 20, 30, 40, 50 and 60. s takes the forecast from 102k+ hours to 8784k+, where no plan at all would take 108k+. Those depots have just come within reach, so the guide adds none between, and each trip leaves 2 jars. That's as NOTES.md says, but nothing warns of it, and saddles can't be sold. By his rules, a quartermaster who buys but doesn't draft would do the same while I'm away. Should the guide still add a depot where a leg is only just in reach?
- **Neither p nor the help stops catching up.** After 60 days away, 4 million hours were played in 4 seconds while the screen said "paused", and as many with the help open. NOTES.md says that "the clock stops while the help is open". So I can't stop to mend a plan without giving up the rest of the time. Should they hold the time away too?

### What I tried
All of it was in the built program, on a terminal. Games began from saves that I wrote, and absences were made by setting back the save's date.
- 400 random plans in the nine record gaps from mile 113 to 31,397, with the forecast on the screen compared with the log afterward. The jars always agreed, as far as the screen's rounding shows. The hours were never under the forecast, and at most 1.72 times it.
- The release before selling, against this one. In 150 games, its save was opened by both, given the same 30 random keys without x, and left for 80,000 hours. The states after the keys were the same, and so were the logs at the end.
- A year away with both duties on, from mile 113 to 96,865,501. It caught up in 163 seconds, and opened again in under one. The count of wells agreed with a sieve, and the log with the known records.
- 40 command lines and settings: odd folder names, links, a file for a folder, an empty, unset or linked HOME or XDG_STATE_HOME, NO_COLOR, and a dumb or unnamed terminal.
- A save that fails for lack of room and later works, a terminal that's closed just after a purchase, x and c held down, and the fastest pace behind the log.
- The screens at 80 by 24 up to mile 96 million, and the log when it's empty and when it has to scroll.
