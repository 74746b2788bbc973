# Reviews

## 2027-01-08, of de7bb1e

I found one bug. Rows, places and corners are as the read-out gives them, and each `#…` is a link to add to the page's address.

### Bug: pressing a chalk mark can choose the gap behind it

**A tile is laid in the wrong gap.** In a fresh browser, open the corner drain, and lay 5, 6, 4 at row 3, place 4 (`#corner-0-0-000000000000000000000000000000000564000-1093209747`). Pick tile 0-2-1, and raise it by 4, so that it reads 4, 6, 5. Press the middle of the outline just to the right of the laid tile. In a window 390 by 800, that's at about (287, 398).

- Right: the tile goes in row 3, place 5. That's the gap that the outline marks, and the floor can then still be finished.
- Seen, by finger and by mouse: it's laid in row 2, place 5, with no warning, and Check my work says "This can't be finished."

**A cross is read out as a gap that can be filled.** In a fresh browser, open the ring, and lay 5, 5, 6 at row 1, place 2 (`#ring-0-0-000556000000655424000000000000000000000000000000000442-2636021798`). With an empty hand, point at the middle of the left cross. In a window 1280 by 800, that's at (303, 351).

- Right: "Row 2, place 2: a gap. Its corners are 5, 2, 4. It's crossed, since no tile can go here.", as the arrow keys give, with every tile dimmed. README.md says that a cross marks a gap where no tile can go, and that pointing at a gap dims the tiles that can't go there.
- Seen: "Row 1, place 1: a gap. Its corners are 6, 5, 4. Tiles that can go here: 0-2-1.", and that tile isn't dimmed. The middle of the cross lies on the floor of that gap, so the wrong one looks crossed.

It isn't rare. Before any move, 100 of the last three's new crates 1 to 199 have a gap whose mark would be centered on another gap. So do 145 of the callback's, 40 of the hotel suite's and 75 of the locker room's.

### For the owner to decide

README.md allows each of these, and I saw each one.

1. **A link can lose a floor that Undo could have brought back.** Lay some tiles, press Start over, and open a link to that job. Nothing is asked, and Undo is empty. New crate doesn't ask then either.
2. **A link can cost a first crate its star, without asking.** Press Hint on the last three, copy the link, and open it in a fresh browser. That crate can never earn a star there, though the link brought no tile. A new crate still can.
3. **The flood can dot far more tiles than it needs to,** once the tape has been moved, and the report still says that they "need to come up". On `#ring-18-0-544545554755765432434645644322312423424102120321332233-2328416764` it dots 10, and 3 would do. The worst that I saw was 22 for 6, in the locker room.
4. **A hint can lift a tile that's fine,** when the check finds it too early to tell. It does on `#locker_room-2-0-000000000000000000000000000000000000000000000000000000000000000000000000000000000000443000000000000000000000000000000000-625507935`, which a longer search can finish.
5. **A link that's cut off at the `#`** opens the page as it was, with no message.
6. **A killed browser lost a move** that was made two seconds before. Two tabs that were scripted to move in the same millisecond lost a move every time, even in different jobs, and none when they were 100 ms apart.
7. **With storage full, a reload forgets a hint,** and the crate can earn a star again. The page does say that it couldn't save.

### What I tried

In the built site, in Chromium, by mouse, emulated touch and keys:

- A pass in all eight jobs, double clicks, Undo after a lift, and hints to a pass after a flood's marks and a reload.
- A link cut at every length, with text added, with the largest crate number, and pasted while How to play was open.
- Two tabs, a swap while another tab moved, Back to a page that had missed a move, and storage that was full, blocked or cleared.
- Floors that take the searches to their limits. No check, hint or verdict held the page up for more than half a second.

In tests that I didn't commit, 400 generated floors all read back from their links, took a flood without a panic, and were led to a pass by hints. On 2,800 failed floors, none had dots if the check could finish it with only the wet tiles up, and no fresh hint lifted a tile once the marked ones were up.

I didn't try another browser, a real phone, the sounds, or a tab that runs an older version.
