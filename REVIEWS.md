# Reviews

## 2027-01-08, of c2d7d54

Two bugs, both from pressing a button twice. Each spoils the load in hand, and neither touches saved stars. Nothing was found wrong in the account, the physics or the departure rule. A burst is angle/force/seconds, and each case waits for her to lie still between bursts.

### Bugs, worst first

1. **A double-click on Strap spends the hours and leaves the hold unstrapped.**
   - Input: Curlew, 45/16/3.1, 45/61/4.5, 45/16/3.1, 45/58/4.5. Double-click **Strap 5 h** on hold 1, then press **Trim and sail**.
   - Right: hold 1 is strapped, and she arrives with 52 shifted and three stars, as in the ticket's case 2. The player only aimed at Strap, and hours never come back.
   - Seen, in Chromium with the clicks 0.12 s apart: the logbook has "Strapped hold 1" and then "Cut straps on hold 1". One hour is left, so it can't be strapped again. She arrives with 69 shifted and two stars.
2. **On a phone, a second tap on Trim and sail can pour a burst.**
   - Input: 390×800 with touch. Marigold, 30/15/4.0, 30/58/4.0, 30/36/4.0. Scroll until **Trim and sail** is 460 pixels from the top, and tap that spot twice, 0.45 s apart.
   - Right: she sails with 1,200 aboard and none spilled. The player only aimed at Trim and sail, a second press of which does nothing, and a burst can't be taken back.
   - Seen: the page jumps, and the second tap lands on **Pour 400**. The sailing is off, with 1,504 aboard, 96 spilled and 3 hours gone. A gap of 0.7 s does the same. Gaps of 0.15 s and 0.25 s do no harm.

### For the owner to decide

- **Trim and sail can capsize a ship that's called "fit to sail".** The advice is about her as she lies, and the button changes that. Heron: 56/59/0.3, 26/73/1.3, 21/29/0.9, 28/21/1.4, 45/65/0.8, 47/43/0.7, 54/71/0.4, 22/17/1.6, 44/63/0.1, 48/65/0.3, 41/61/0.8, 38/63/0.6, 35/13/0.2, 57/31/0.3 leaves 432, 89 and 421, and "She's fit to sail." With R she arrives, for one star. With T she capsizes, unwarned. It's rare: 10 of 7,105 presses in random games.
- **Trim and sail can spend its hours and then be refused,** which is README.md's open question. That isn't rare, or only the Heron's: it was 2,928 of those 7,105 presses, though a third of the games were hers and the loading was careless. Marigold: 46/65/2.6, 56/31/3.2, 51/19/2.8, 27/7/0.8, 54/71/3.7 is "fit to sail" at 2.8° left. T spends 2 hours, and she's refused at 3.1°.
- **She sails behind "Give up on this load?"** Press T on the Marigold's load in bug 2, then **Start over**, and wait. **Carry on** then shows the result, and the player has missed the crossing.
- **A load isn't saved.** A reload asks first, but a crash, or a phone that discards the tab, loses the load. This is from README.md, and no crash was tried.

### What was tried

- 3,000 random games on a native build of the rules, with 57,284 moves, sailing her whenever she would pass. The tally always added up, nothing panicked, and she always came to rest, within 17 s.
- Four hill-climbing searches, of 10,000 steps or more each, for three stars on the Curlew without one kind of work. None got under 65 shifted without straps, or near her goal of 60 without Trim, so her design stands.
- On the page: T, R and P behind each dialog; Enter held on Strap and on Pour; a drag released outside the picture; hiding the tab while she casts off; two tabs winning at once; full storage; sailing six ships empty; emptying the silo, and reading its 56-line logbook at 390×800; and 300 random steps. All were right.
- README.md's proved rules were read against their claims. One said too much: in a scratch copy, **Trim and sail** was made to trim its holds in reverse order, and berth.stet's claims were still proved. The committed order is right, and tests cover it. README.md now says so.

## 2027-01-08, second review, of 376594f

Four bugs, all in the page. The first two come with a low window, such as a phone held sideways, and the other two with a second press. None touches saved stars, and nothing was found wrong in the rules. The code hasn't changed since the review above, so its two bugs are still open. Each bug here was seen in the release build, in Chromium, whose touch emulation stood in for a phone.

### Bugs, worst first

1. **On a phone held sideways, the picture fills the screen and won't scroll, so Pour is all but out of reach.**
   - Input: 844×390 with touch. Open the game, and swipe up to find **Pour**. Or pour 30/15/4.0 into the Marigold, press **Declare her ready**, and swipe to get back to the controls.
   - Right: an ordinary swipe reaches the controls, or they show with the picture. A phone has no P key, so it can't play without them.
   - Seen: **Pour** starts 162 pixels below the screen. A swipe on the picture changes the aim, and scrolls nothing. One from the header scrolled 38 pixels, and a flick 75, which isn't enough. After the refusal no button shows at all, and six swipes, up and down, left the page where it was. A swipe along the 8-pixel margin at the screen's edge does scroll. 915×360 and 667×375 are the same.
2. **In a low window, a refusal is off the screen.**
   - Input: 844×390 with touch, or 910×430 with a mouse, which is about a small laptop at 150% zoom. Marigold, 30/15/4.0. Scroll down to **Declare her ready**, and press it.
   - Right: "Departure refused: she leans past the limit." shows, as it does at 390×800. It's the answer to the press.
   - Seen: the page jumps to the lower part of the picture, with the refusal wholly above the screen's top: 66 pixels up on the phone, and 55 with the mouse. The advice shows, but nothing in view says that she was refused. At 960×480 it's right.
3. **On a phone, a second tap on a ship in the Fleet can give up the load.**
   - Input: 390×800 with touch. Marigold, 30/15/4.0, 30/58/4.0, 30/36/4.0. Open **Fleet**, and tap the Empress twice, 0.45 s apart, 304 pixels from the left and 424 from the top.
   - Right: "Give up on this load?" waits for an answer. README.md says that the page asks before a load is thrown away, and the player only aimed at the Empress.
   - Seen: the second tap lands on **Give up**, and a load that would have won three stars is gone. A gap of 0.6 s does the same. Gaps of 0.35 s or less do no harm, and nor does a mouse's double-click.
4. **A second press of Next ship pours a burst into the new ship.**
   - Input: win the Marigold with the load in bug 3. Press Enter twice, 0.15 s apart, at 1280×800. Or tap **Next ship** twice, 0.45 s apart, at 390×800.
   - Right: the Puffin waits empty. The player hasn't aimed, or asked to pour.
   - Seen: she has 200 aboard, and one of her seven bursts is spent. Tapping the foot of the Curlew's tile in **Fleet** twice, 0.45 s apart, spills 200, where her goal allows 60. **Start over** mends either.

### For the owner to decide

- **The letter keys go by the letter, and not the key.** With a Russian layout's letter, the L key did nothing. Caps Lock does no harm.

### What was tried

- `stet release` in a scratch copy, which passed. On its site, the whole fleet was played in order by **Next ship**, for 21 stars, and they outlasted a reload.
- 2,800 games on a native build of the rules, with a player who follows the advice for a lean in the smallest steps. There was always a way to follow it, and it never sank her or kept swinging her from side to side. 2,706 of them sailed, and each crossing ended within 16 s. All 163 capsizes were Herons with a slack wide hold, so the result's lesson was true of each.
- On the page: storage blocked by the browser, where the game plays and says that it can't save; the longest list of bursts, 280 on the Empress, in the logbook at 1,280 and 320 pixels wide; leaving and coming Back with a load; a processor six times slower; two fingers on the picture; forced colors; a key with Ctrl, Alt or Meta; the keys after a slider, a drag or **Forces**; and Enter held on **Next ship** and **Start over**. All were right.
- The issue left out the check of README.md's proved rules, so that wasn't done again.
