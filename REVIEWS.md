# Reviews

## 2027-01-08, after selling camels was added
I found two small bugs, both about coming back from an absence. I found nothing wrong with wells, water, coins, the log or the save.

### Bugs
1. **Esc is ignored while a notice is on the screen, so the time away is played anyway.**
   - Input: start a new game, quit, and open it 60 days later. While it says "Catching up", press x (or b, which is refused), and half a second later Esc.
   - Right answer: catching up stops. NOTES.md says that "Esc gives up the rest". Without the x it does, at about hour 1,050,000.
   - What it did: the notice took the place of the "Catching up" line for 5 seconds, and Esc did nothing, then or later. The game was at hour 13,550,000 when I quit 12 seconds on. Hours that have been played can't be taken back.
2. **What the quartermaster bought in an absence can go untold, or be understated.**
   - Input: at mile 113 with 3 camels, loads of 8 and 5,012 coins, press h, b and d, and quit. Open it 10 days later, press q after a second of catching up, and open it again.
   - Right answer: I'm told of all 31 camels and 16 saddles. NOTES.md says "After an absence, I'm told what he bought in it".
   - What it did: the first start told me nothing, and the second said "The quartermaster bought 3 camels and 2 saddles."
   - Nothing at all is told after Ctrl-Z, if that counts as an absence. At mile 127 with buying on, 3 camels and 30 coins, Ctrl-Z and then `fg` 20 seconds later gave 5 camels and no notice.

### For the owner to decide
- **A draft can make the crossing that's under way much longer.** The forecast starts from empty sand, so he moves depots that are already stocked. At mile 31,397 with 19 camels and loads of 26, press h and d, and then x at hour 1,350, with one trip to go. The depots move from every 2 miles to every 3, and the gap takes 2,408 hours and 24,936 jars. The same sale with drafting off takes 1,500 hours and 14,874 jars. That's as the tickets ask, but nothing on the screen warns of it. Should he count the jars in the sand?
- **Catching up can be over four times as slow as the half second a day in NOTES.md.** It took 2.3 seconds a day in the gap at mile 155,921, with 27 camels, loads of 14 and drafting on. I got there by ordinary play, buying camels and few saddles. It took 2.1 at mile 191,912,783 with both duties on, in a save that I wrote.
- **SIGUSR1 and SIGALRM end the game without saving,** and lost a sale that was on the screen. SIGHUP, SIGINT, SIGQUIT and SIGTERM kept it. Do the first two count as being "killed outright" (rule 7)?
- **A game whose folder is removed can't be saved again,** even if the folder is made again. It says so and exits with 1, as NOTES.md allows, but the whole expedition is then lost.
- **An edited file can hang the game and lose orders.** With loads of 400, d hangs it, as README.md says. SIGTERM then ended it in 5 seconds, without the hire and the sale that came just before the d.

### What I tried
All of it was in the built program, on a terminal. Late games began from saves that I wrote, and absences were made by setting back the save's date.
- The ticket's sales, and selling 35 camels down to the last.
- About 7,400 random keys over 1,344 restarts, between miles 2 and 4.7 million. I compared the coins, herd, loads, duties and the player's plan with a separate model, and the log's gaps with the known records. They all agreed.
- Sales and purchases late in seven record gaps, and absences of up to 90 days.
- Saves that were empty, cut short, doubled, dated 1900 or 2099, linked, or replaced while in use. A folder inside another, a second copy through a link, and the program piped into itself.
- Pasted text, Alt and keypad keys, keys behind a dialog, 200 x's at once, and screens from 1 by 1 to 500 by 150.
- The other gaps that README.md and NOTES.md name: a signal on a frozen terminal, countless forecasts, the wait for a far record, and 2^56 coins. Each did as they say.
