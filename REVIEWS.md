# Reviews

## 2027-01-08, of c2d7d54

Two bugs, both from pressing a button twice. Each spoils the load in hand, and neither touches saved stars. Nothing was found wrong in the account, the physics or the departure rule. A burst is angle/force/seconds, and each case waits for her to lie still between bursts.

### Bugs, worst first

1. **A double-click on Strap spends the hours and leaves the hold unstrapped.**
   - Input: Curlew, 45/16/3.1, 45/61/4.5, 45/16/3.1, 45/58/4.5. Double-click **Strap 5 h** on hold 1, then press **Trim and sail**.
   - Right: hold 1 is strapped, and she arrives with 52 shifted and three stars, as in the ticket's case 2. The player only aimed at Strap, and hours never come back.
   - Seen, in Chromium with the clicks 0.12 s apart: the logbook has "Strapped hold 1" and then "Cut straps on hold 1". One hour is left, so it can't be strapped again. She arrives with 69 shifted and two stars.
2. **On a phone, a second tap on Trim and sail can pour a burst.**
   - Input: 390×800 with touch. Marigold, 30/15/4.0, 30/58/4.0, 30/36/4.0. Scroll until **Trim and sail** is 460 pixels from the top, and tap that spot twice, 0.45 s apart.
   - Right: she sails with 1,200 aboard and none spilled. The player only aimed at Trim and sail, a second press of which does nothing, and a burst can't be taken back.
   - Seen: the page jumps, and the second tap lands on **Pour 400**. The sailing is off, with 1,504 aboard, 96 spilled and 3 hours gone. A gap of 0.7 s does the same. Gaps of 0.15 s and 0.25 s do no harm.

### For the owner to decide

- **Trim and sail can capsize a ship that's called "fit to sail".** The advice is about her as she lies, and the button changes that. Heron: 56/59/0.3, 26/73/1.3, 21/29/0.9, 28/21/1.4, 45/65/0.8, 47/43/0.7, 54/71/0.4, 22/17/1.6, 44/63/0.1, 48/65/0.3, 41/61/0.8, 38/63/0.6, 35/13/0.2, 57/31/0.3 leaves 432, 89 and 421, and "She's fit to sail." With R she arrives, for one star. With T she capsizes, unwarned. It's rare: 10 of 7,105 presses in random games.
- **Trim and sail can spend its hours and then be refused,** which is README.md's open question. That isn't rare, or only the Heron's: it was 2,928 of those 7,105 presses, though a third of the games were hers and the loading was careless. Marigold: 46/65/2.6, 56/31/3.2, 51/19/2.8, 27/7/0.8, 54/71/3.7 is "fit to sail" at 2.8° left. T spends 2 hours, and she's refused at 3.1°.
- **She sails behind "Give up on this load?"** Press T on the Marigold's load in bug 2, then **Start over**, and wait. **Carry on** then shows the result, and the player has missed the crossing.
- **A load isn't saved.** A reload asks first, but a crash, or a phone that discards the tab, loses the load. This is from README.md, and no crash was tried.

### What was tried

- 3,000 random games on a native build of the rules, with 57,284 moves, sailing her whenever she would pass. The tally always added up, nothing panicked, and she always came to rest, within 17 s.
- Four hill-climbing searches, of 10,000 steps or more each, for three stars on the Curlew without one kind of work. None got under 65 shifted without straps, or near her goal of 60 without Trim, so her design stands.
- On the page: T, R and P behind each dialog; Enter held on Strap and on Pour; a drag released outside the picture; hiding the tab while she casts off; two tabs winning at once; full storage; sailing six ships empty; emptying the silo, and reading its 56-line logbook at 390×800; and 300 random steps. All were right.
- README.md's proved rules were read against their claims. One said too much: in a scratch copy, **Trim and sail** was made to trim its holds in reverse order, and berth.stet's claims were still proved. The committed order is right, and tests cover it. README.md now says so.
