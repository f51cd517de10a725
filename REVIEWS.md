# Reviews

## 2027-01-08, of 16dc009

I drove the built page in Chromium, beside a build from before Unlay. I tried the ticket's eight cases, odd names, damaged and forged links, two tabs, a full or cut-short store, a killed browser, strokes that leave the map, and 30 landscapes whose loops burn all 120 laps. On 564 random landscapes and loops, the page agreed with a separate model of the rules on the ending, the number of steps and the order of the pieces. I found one bug.

### Bug: Build's Undo loses cards that another tab added

**Input.**

1. In tab A, make a blank landscape, write Lift, Swing left, Lay, Swing left, Drive, and run it. Leave the engine in the station.
2. Open the page in tab B, and replace the loop with the ticket's S, whose second card is Unlay.
3. In tab A, press Build, untick Unlay, and press Undo.

**The right answer** is all ten cards of S. README.md says that Undo brings a withdrawn card back "unless the loop has been edited since", and it hasn't been. Refusing the withdrawal with a notice would also do, as README.md promises of an edit that would erase another tab's work.

**What happened.** Unlay is on offer again, but the loop has nine cards and no Unlay, in both tabs and after a reload. There's no notice, and the loop's Undo is disabled in both tabs, so the card is gone for good. If tab A's engine is at the start in step 3, all ten come back.

It shows in two more ways, each with tab A paused after one step:

- A has Lift, Flip, Swing left, Lay, Swing left, Drive, and B removes the Flip. A unticks Flip and presses Undo. B's loop should stand, but the Flip is back in it, with no notice.
- A has offered Unlay on a copy of Open Meadow, and B writes a loop with Unlay. A presses Build's Undo and then Redo. The loop should be B's again, but its Unlay is gone.

### For the owner to decide

README.md names or implies each of these, but they could hurt a user.

- **Links that are opened together get lost.** I opened three links in three new tabs at once, as "Open all" does. In each of six tries, only one or two landscapes were kept. Opened 0.3 seconds apart, all three were. When two tabs make a landscape at the same moment, one is lost too, and its tab says "Another tab has deleted" it.
- **A rollback empties the workshop, and going forward again doesn't refill it.** Make one landscape before Unlay and a blank one after, open the earlier build, and dismiss its notice. Today's build then lists neither, and says nothing. Both are in `shelf.unread`, which nothing on the page can bring back. An earlier build's tab that was already open does no harm: it says that its changes couldn't be saved.
- **Trying out a change can cost a maker their best loop.** Cross a blank landscape with five cards. Put piece 7 aboard and the station at (8, 8), and arrive with Swap, Swing left, Lay. Undo both changes: there's no par, no link and no best loop to bring back.
- **A killed browser loses the latest work.** A landscape that was made two seconds before was gone, with no notice.
- **The key for Step back can erase a condition.** While a card's condition has the focus, R and S do nothing, and A changes it to "always". That's how the browser's own `<select>` works, and Undo mends it.
