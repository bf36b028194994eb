# Reviews
All four bugs below have since been mended, and the note now waits before it changes its words. The owner has settled the other questions, and nothing changed for them.

## 2027-01-09, after Sew back
Two bugs, neither of which loses cloth or money.

**What I tried.** I read the rules, the page and the claims. With a throwaway caller of the same rules, I ran about 5,000 random sessions of buttons and drags, and some 4,000 set ones: cutting, flinging and sewing at many lengths, in both cottons, and on piles of up to three bolts. In 300 of the rough ones, a separate check on every frame found no crossed layers, no strip lost or out of order, and no error in the books. In Chromium I tried 120 rounds of single and double presses, a phone that's upright at 320 pixels and one on its side, and both bugs below.

### 1. A bolt jams on its own end, and Wind back and Lower then do nothing
- **Input.** At a fresh stall, in new cotton, Lower to 50 inches, stop, and let it settle. Take the free end, drag it up to (510, 170) for 0.6 seconds and then back over the bolt to (250, 280) for 0.9, and let go. Those are in the picture's 1280 by 680 pixels. Once it's still, press Wind back.
- **Right.** She winds it back to a short end and stops, or else stops and says why she can't. Lower still pays the cloth out. README.md says that these buttons have the seller do it for you, and the only jam that it gives is from a cut length. There's none here.
- **Seen.** The bolt stops on its edge at "169 wound + 47 out". After 35 seconds Wind back is still pressed and nothing has changed. Nor does 20 seconds of Lower, or a Fling, move a strip. The note reads "Take hold of the cloth. Pull it, flick it or let it down." all the while.
- **How often,** by the rules alone: 32 of 600 such drags, with 45 to 74 inches out, jammed Wind back (28 in new cotton, and 4 in washed). Lower then stayed stuck in 31. Cut freed all 32, and Snap about three in four. Lower also stuck, without any Wind back to begin it, in two of 1,300 rough sessions. One was pressed in the middle of a Fling of a 13-inch end.

### 2. On a phone that's on its side, a refusal can't be seen
- **Input.** In a window of 844 by 390, Cut, Lower for a second and stop. Scroll down to Sew back, and press it.
- **Right.** She doesn't sew, and the player is told why. The ticket asks for that, and for the button to fit a phone.
- **Seen.** The reason appears 180 pixels above the top of the window, and nothing in view changes, so the button seems dead. The note and the button are 441 pixels apart, so they're never in view together. Sell's reasons go in the same note.
- It's also hard to scroll between them. The picture is 438 pixels high, so it can fill the window, and a swipe on it doesn't scroll. That leaves a margin of 10 pixels on each side.

### For the owner to decide
- **Should she sew across cloth that's sold?** Cut 63, cut 77, sell the 77, and Sew back: "The print wouldn't match. The cloth between is sold." The ticket has no such exception, and README.md gives it on purpose, to keep the pattern in order. But the 63 then stays in the way, which is what the ticket set out to mend. She also refuses when just 72 were sold. That's four whole repeats of the print, so the seam wouldn't show.
- **Should the bolt's own end count as cover for Sew back?** Cut 63, Lower to a yard, stop, and Sew back: "It's under other cloth. Pull it free." The only cloth over it is the end that would be wound on with it. Wind back is off, since just 41 inches are out. After a longer Lower it's on, but in 7 of 44 tries it stopped with the end still over the length, which blocks Sell too. Taking another bolt and coming back clears it.
- **Should the day end while sewing could still make a yard?** Cut all four bolts into pieces of under a yard, and press Not today once. The day is over, with 864 inches unsold, and only Start over brings another buyer.

## 2027-01-09, a second look
Two more bugs, neither of which loses cloth or money. The two above haven't been mended, and I didn't try them again.

**What I tried.** I looked at the pointer, the browser, the counter and small pieces. A throwaway caller of the same rules and the same picking ran 5,700 random sessions: 2,500 with drags, many of them round the counter's lip, 1,200 that threw cloth behind the bolt, and 2,000 of quick buttons and many cuts. None panicked, put cloth through the counter, or kept a bolt from reaching the lip. In the last 2,000, a separate check of *over* agreed about every cut length, and no pile had frozen before it settled. Three of the others hadn't come to rest after 40 seconds, two of them with the bare board on its edge that README.md gives. In Chromium I tried 1,000 Prints numbers and odd entries for one, the keyboard, a day of Not today at ten window sizes, three whole bolts on one pile, and everything below. Places are in the picture's 1280 by 680 pixels.

### 1. Pressing on top of the bolt yanks its cloth if the pointer moves a pixel, and a remnant falls off
- **Input.** At a fresh stall, in new cotton, Lower, and Cut as the measure passes 192 inches. That cuts 196, and leaves a remnant of 20. Let it settle. Press on the remnant where it lies on its board, at (336, 297), move one pixel down, and let go after half a second. Press Sell.
- **Right.** The remnant stays, and the buyer pays 3,000 F, as she does if the pointer doesn't move. A pixel is a tenth of an inch. README.md says that it takes more than half an inch to take the bolt from the seller, and that a touch leaves a remnant on its board.
- **Seen.** The hand jumps more than five inches forward from the pointer, and flips the board. The remnant drops on the cut length, the note reads "That board is bare", and Sell says "It's under other cloth. Pull it free." Sew back puts it back. A finger on a phone of 390 by 844 takes a remnant off too.
- **A full bolt unrolls.** At a fresh stall, the same press at (310, 268) takes it from 36 out to 51. So does dragging two inches *backward* from there.
- **How often,** by the rules alone: of 131 places spread over that remnant and its board, it came off at 50 in new cotton and 46 in washed. It came off at none with a still pointer, or with a press of a fifth of a second. A press that short still unrolled a fresh washed bolt, at 42 places of 181.

### 2. After the browser resets its graphics, the prints and the market are gone, and Start over doesn't bring them back
- **Input.** Open the page in a Chromium that draws canvases on the GPU, and have it restart its GPU process, as it does after a driver fails. I used `--enable-gpu --use-angle=swiftshader --enable-unsafe-swiftshader --ignore-gpu-blocklist --enable-gpu-rasterization`, and sent the DevTools command `Browser.crashGpuProcess`. Each canvas on the page gets `contextlost`, and then `contextrestored`.
- **Right.** The picture comes back. The day is still going on, and nothing is saved, so a reload would lose its takings.
- **Seen.** The cloth has no face, only its pale edge, and the bolts show as their ends on bare boards. The market, the mat, the buyer and all five swatches are blank. It stays so through a Fling and through Start over, and nothing says why. New prints brings back the cloth and the swatches, and resizing the window brings back the market. The buyer was still missing after both.
- I forced the reset, so I can't say how often a player would meet one.

### For the owner to decide
- **Should Sew back sweep other cloth off the counter?** Cut the first bolt, take the second and Cut, and take the first again, letting each settle. Drag the green length from (419, 619) to (650, 50) in half a second, then to (300, 100) in 0.4, and let go. It comes to rest behind the bolt. Sew back sews the pink length, and then throws the green one off the counter to the middle of the mat. By the rules alone, such a length went to the mat in all of 113 tries. The ticket says that sewing "moves none of the cloth that it leaves", but also that she lays the bolt out as after a change of bolts, which clears the counter. README.md says only that the pile may settle.
- **Should the note wait before it changes its words?** Cut 150, let it settle, and Tug a fold. As the fold began to slide, the note swapped between "Friction is holding this fold." and "The pull wins, and the fold gives." ten times in 0.4 seconds. That can't be read, and the note is a live region for screen readers.
