# Reviews

## 2027-01-09, after Sew back
Two bugs, neither of which loses cloth or money.

**What I tried.** I read the rules, the page and the claims. With a throwaway caller of the same rules, I ran about 5,000 random sessions of buttons and drags, and some 4,000 set ones: cutting, flinging and sewing at many lengths, in both cottons, and on piles of up to three bolts. In 300 of the rough ones, a separate check on every frame found no crossed layers, no strip lost or out of order, and no error in the books. In Chromium I tried 120 rounds of single and double presses, a phone that's upright at 320 pixels and one on its side, and both bugs below.

### 1. A bolt jams on its own end, and Wind back and Lower then do nothing
- **Input.** At a fresh stall, in new cotton, Lower to 50 inches, stop, and let it settle. Take the free end, drag it up to (510, 170) for 0.6 seconds and then back over the bolt to (250, 280) for 0.9, and let go. Those are in the picture's 1280 by 680 pixels. Once it's still, press Wind back.
- **Right.** She winds it back to a short end and stops, or else stops and says why she can't. Lower still pays the cloth out. README.md says that these buttons have the seller do it for you, and the only jam that it gives is from a cut length. There's none here.
- **Seen.** The bolt stops on its edge at "169 wound + 47 out". After 35 seconds Wind back is still pressed and nothing has changed. Nor does 20 seconds of Lower, or a Fling, move a strip. The note reads "Take hold of the cloth. Pull it, flick it or let it down." all the while.
- **How often,** by the rules alone: 32 of 600 such drags, with 45 to 74 inches out, jammed Wind back (28 in new cotton, and 4 in washed). Lower then stayed stuck in 31. Cut freed all 32, and Snap about three in four. Lower also stuck, without any Wind back to begin it, in two of 1,300 rough sessions. One was pressed in the middle of a Fling of a 13-inch end.

### 2. On a phone that's on its side, a refusal can't be seen
- **Input.** In a window of 844 by 390, Cut, Lower for a second and stop. Scroll down to Sew back, and press it.
- **Right.** She doesn't sew, and the player is told why. The ticket asks for that, and for the button to fit a phone.
- **Seen.** The reason appears 180 pixels above the top of the window, and nothing in view changes, so the button seems dead. The note and the button are 441 pixels apart, so they're never in view together. Sell's reasons go in the same note.
- It's also hard to scroll between them. The picture is 438 pixels high, so it can fill the window, and a swipe on it doesn't scroll. That leaves a margin of 10 pixels on each side.

### For the owner to decide
- **Should she sew across cloth that's sold?** Cut 63, cut 77, sell the 77, and Sew back: "The print wouldn't match. The cloth between is sold." The ticket has no such exception, and README.md gives it on purpose, to keep the pattern in order. But the 63 then stays in the way, which is what the ticket set out to mend. She also refuses when just 72 were sold. That's four whole repeats of the print, so the seam wouldn't show.
- **Should the bolt's own end count as cover for Sew back?** Cut 63, Lower to a yard, stop, and Sew back: "It's under other cloth. Pull it free." The only cloth over it is the end that would be wound on with it. Wind back is off, since just 41 inches are out. After a longer Lower it's on, but in 7 of 44 tries it stopped with the end still over the length, which blocks Sell too. Taking another bolt and coming back clears it.
- **Should the day end while sewing could still make a yard?** Cut all four bolts into pieces of under a yard, and press Not today once. The day is over, with 864 inches unsold, and only Start over brings another buyer.
