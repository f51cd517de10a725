# Reviews

## 2027-01-08, of 16dc009

I drove the built page in Chromium, beside a build from before Unlay. I tried the ticket's eight cases, odd names, damaged and forged links, two tabs, a full or cut-short store, a killed browser, strokes that leave the map, and 30 landscapes whose loops burn all 120 laps. On 564 random landscapes and loops, the page agreed with a separate model of the rules on the ending, the number of steps and the order of the pieces. I found one bug.

### Bug: Build's Undo loses cards that another tab added

**Input.**

1. In tab A, make a blank landscape, write Lift, Swing left, Lay, Swing left, Drive, and run it. Leave the engine in the station.
2. Open the page in tab B, and replace the loop with the ticket's S, whose second card is Unlay.
3. In tab A, press Build, untick Unlay, and press Undo.

**The right answer** is all ten cards of S. README.md says that Undo brings a withdrawn card back "unless the loop has been edited since", and it hasn't been. Refusing the withdrawal with a notice would also do, as README.md promises of an edit that would erase another tab's work.

**What happened.** Unlay is on offer again, but the loop has nine cards and no Unlay, in both tabs and after a reload. There's no notice, and the loop's Undo is disabled in both tabs, so the card is gone for good. If tab A's engine is at the start in step 3, all ten come back.

It shows in two more ways, each with tab A paused after one step:

- A has Lift, Flip, Swing left, Lay, Swing left, Drive, and B removes the Flip. A unticks Flip and presses Undo. B's loop should stand, but the Flip is back in it, with no notice.
- A has offered Unlay on a copy of Open Meadow, and B writes a loop with Unlay. A presses Build's Undo and then Redo. The loop should be B's again, but its Unlay is gone.

### For the owner to decide

README.md names or implies each of these, but they could hurt a user.

- **Links that are opened together get lost.** I opened three links in three new tabs at once, as "Open all" does. In each of six tries, only one or two landscapes were kept. Opened 0.3 seconds apart, all three were. When two tabs make a landscape at the same moment, one is lost too, and its tab says "Another tab has deleted" it.
- **A rollback empties the workshop, and going forward again doesn't refill it.** Make one landscape before Unlay and a blank one after, open the earlier build, and dismiss its notice. Today's build then lists neither, and says nothing. Both are in `shelf.unread`, which nothing on the page can bring back. An earlier build's tab that was already open does no harm: it says that its changes couldn't be saved.
- **Trying out a change can cost a maker their best loop.** Cross a blank landscape with five cards. Put piece 7 aboard and the station at (8, 8), and arrive with Swap, Swing left, Lay. Undo both changes: there's no par, no link and no best loop to bring back.
- **A killed browser loses the latest work.** A landscape that was made two seconds before was gone, with no notice.
- **The key for Step back can erase a condition.** While a card's condition has the focus, R and S do nothing, and A changes it to "always". That's how the browser's own `<select>` works, and Undo mends it.

## 2027-01-08, of 088404c

The code is as it was for the review above, so I looked elsewhere, and drove the site from `stet release` in Chromium. I tried zooming, fingers, dragging cards, double presses, held keys, typing through an input method, Back and Forward, blocked storage, plain HTTP, 16 window sizes and the shorelines of 40 random maps. After 2,244 random presses, keys and drags there had been no panic, and at every sixtieth a new tab opened with the same loop, par and stars. I found three small bugs. Undo mends the first two, if they're noticed, and the third only affects the picture.

### Bug: on a zoomed map, a stroke paints tiles that are out of sight

**Input.** At 1366 by 650, make a blank landscape and paint a house at (16, 8). Pick Choose, and press Zoom in twice, so that row 8 ends at column 13. Pick Water, press (13, 8), and drag east, off the map and across the desk.

**The right answer** is water on (13, 8) alone. README.md says to "press the map", and the rest of the stroke is over the desk. A maker wouldn't expect to paint over work that they can't see.

**What happened.** Columns 14 to 17 became water too, and the house was gone. The map didn't move to show it. Undo brings the house back, but only until the maker reloads or opens another landscape.

- With the Station tool, letting go over the desk put the station on (16, 8), out of sight, and erased the house. Without zoom, letting go there does nothing.
- At 390 by 700, a finger that slid 180 px past the bottom of the zoomed map painted three hidden tiles.

### Bug: a card in hand turns into another card when a second tab edits the loop

**Input.** In tab A, write Lift, Flip, Swap, Lay, Drive on a blank landscape, and click Lay's handle to pick it up. In tab B, remove Lift. Go back to A, and click the first card's handle to put Lay there.

**The right answer** is Lay, Flip, Swap, Drive, since Lay is the card that was picked up. Canceling the move would also do.

**What happened.** Tab A was now holding Drive, and the loop became Drive, Flip, Swap, Lay, with no notice. Picking the card up with Space goes wrong in the same way.

### Bug: a sign with wide letters covers a house when its other side is empty

**Input.** On a blank landscape, paint a house at (17, 7), and name the station 東京ディズニーランド・ステーション, which has 17 characters.

**The right answer** is a sign below the station, where there's only grass. README.md says that it goes "on the side where it hides least".

**What happened.** The sign stayed above, and covered all but a corner of the house. A house at (18, 7) does send it below.

### For the owner to decide

- **The keys for playing can change the landscape.** The review above saw this on a card's condition, and Build's choices do it too. With the focus on Piece 7's shape, R runs nothing: it makes the piece a right curve, and a crossed blank landscape loses its par. On Piece 1's heading, W turns the line west.
- **With a tool in hand, trying to zoom or scroll paints.** A pinch painted three trees. On a phone held sideways, at 844 by 390, the map can fill the window above the controls, with the tools and Undo out of sight. A swipe toward them painted seven tiles and scrolled nothing.
- **Only the last unreadable shelf is kept.** A second one replaces the first in `shelf.unread`, without a word. So a second rollback could destroy the landscapes that the first one set aside.
