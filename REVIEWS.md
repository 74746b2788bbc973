# Reviews

The five bugs below have been fixed. The owner chose to leave the other points as they are.

## 2027-01-08, of de7bb1e

I found one bug. Rows, places and corners are as the read-out gives them, and each `#…` is a link to add to the page's address.

### Bug: pressing a chalk mark can choose the gap behind it

**A tile is laid in the wrong gap.** In a fresh browser, open the corner drain, and lay 5, 6, 4 at row 3, place 4 (`#corner-0-0-000000000000000000000000000000000564000-1093209747`). Pick tile 0-2-1, and raise it by 4, so that it reads 4, 6, 5. Press the middle of the outline just to the right of the laid tile. In a window 390 by 800, that's at about (287, 398).

- Right: the tile goes in row 3, place 5. That's the gap that the outline marks, and the floor can then still be finished.
- Seen, by finger and by mouse: it's laid in row 2, place 5, with no warning, and Check my work says "This can't be finished."

**A cross is read out as a gap that can be filled.** In a fresh browser, open the ring, and lay 5, 5, 6 at row 1, place 2 (`#ring-0-0-000556000000655424000000000000000000000000000000000442-2636021798`). With an empty hand, point at the middle of the left cross. In a window 1280 by 800, that's at (303, 351).

- Right: "Row 2, place 2: a gap. Its corners are 5, 2, 4. It's crossed, since no tile can go here.", as the arrow keys give, with every tile dimmed. README.md says that a cross marks a gap where no tile can go, and that pointing at a gap dims the tiles that can't go there.
- Seen: "Row 1, place 1: a gap. Its corners are 6, 5, 4. Tiles that can go here: 0-2-1.", and that tile isn't dimmed. The middle of the cross lies on the floor of that gap, so the wrong one looks crossed.

It isn't rare. Before any move, 100 of the last three's new crates 1 to 199 have a gap whose mark would be centered on another gap. So do 145 of the callback's, 40 of the hotel suite's and 75 of the locker room's.

### For the owner to decide

README.md allows each of these, and I saw each one.

1. **A link can lose a floor that Undo could have brought back.** Lay some tiles, press Start over, and open a link to that job. Nothing is asked, and Undo is empty. New crate doesn't ask then either.
2. **A link can cost a first crate its star, without asking.** Press Hint on the last three, copy the link, and open it in a fresh browser. That crate can never earn a star there, though the link brought no tile. A new crate still can.
3. **The flood can dot far more tiles than it needs to,** once the tape has been moved, and the report still says that they "need to come up". On `#ring-18-0-544545554755765432434645644322312423424102120321332233-2328416764` it dots 10, and 3 would do. The worst that I saw was 22 for 6, in the locker room.
4. **A hint can lift a tile that's fine,** when the check finds it too early to tell. It does on `#locker_room-2-0-000000000000000000000000000000000000000000000000000000000000000000000000000000000000443000000000000000000000000000000000-625507935`, which a longer search can finish.
5. **A link that's cut off at the `#`** opens the page as it was, with no message.
6. **A killed browser lost a move** that was made two seconds before. Two tabs that were scripted to move in the same millisecond lost a move every time, even in different jobs, and none when they were 100 ms apart.
7. **With storage full, a reload forgets a hint,** and the crate can earn a star again. The page does say that it couldn't save.

### What I tried

In the built site, in Chromium, by mouse, emulated touch and keys:

- A pass in all eight jobs, double clicks, Undo after a lift, and hints to a pass after a flood's marks and a reload.
- A link cut at every length, with text added, with the largest crate number, and pasted while How to play was open.
- Two tabs, a swap while another tab moved, Back to a page that had missed a move, and storage that was full, blocked or cleared.
- Floors that take the searches to their limits. No check, hint or verdict held the page up for more than half a second.

In tests that I didn't commit, 400 generated floors all read back from their links, took a flood without a panic, and were led to a pass by hints. On 2,800 failed floors, none had dots if the check could finish it with only the wet tiles up, and no fresh hint lifted a tile once the marked ones were up.

I didn't try another browser, a real phone, the sounds, or a tab that runs an older version.

## 2027-01-08, of 385dad5

This second review looked where the first didn't, and found four bugs. None loses a floor or gives a wrong verdict. The code hasn't changed since the first, so its bug is still open too.

### Bug: on a small phone on its side, the floor is too small to play

In a window 568 by 320, with touch, open the locker room and press New crate.

- Right: a floor that can be seen and tapped. TICKET.md says that it fits a phone, and the page's own layout tests use this size.
- Seen: the canvas is 26 pixels high, and the drain covers nearly all of the room. The page doesn't scroll. It's 26 in all eight jobs. With a first crate it's 62, and the locker room's heights pile up and hide its tiles.

It's 70 pixels at 640 by 280, and 0 at 568 by 232, which allow for a browser's bars. It's also 0 with a mouse at 427 by 240, which is 1280 by 720 zoomed to 300%. These figures depend a little on the fonts.

### Bug: a new crate can be the one that has had help, and then earns a star

In a fresh browser, finish the cloakroom by hints and flood it, for a tick. Press New crate until it holds two 0-1-1, three 0-1-2, three 0-2-1, two 0-2-2 and 4 spacers, as the first crate did. That took me 22 presses, and `#cloakroom-2-0-000000000000000000000000000000-1577804420` is such a crate. Lay the hinted floor again, and flood it.

- Right: New crate gives some other crate, or this one can't earn a star. README.md says that help stays with a crate for good, and that "a new crate is always one that has had no help".
- Seen: "This crate can still earn a star", and then a star for the very floor that the hints laid. Only the crate's number differs, and the page never shows that outside a link.

Of the cloakroom's new crates 1 to 4,999, 177 are the first crate again, or one in 28, and only 203 are different from each other. None is the first crate in the last three, the callback or the corner drain.

### Bug: a right click doesn't turn a tile that's being dragged from the crate

In a fresh browser, 1280 by 800, drag tile 0-0-1 over row 4, place 4 of the last three, at (520, 621), and keep the left button down. The report says "It can't be laid this way round. Turn it." Right-click twice.

- Right: the tile turns twice, and the report says "Raise it by 1.", as it does when the tile was picked by a click. README.md and How to play both say that a right click turns it, and the wheel does work during the drag.
- Seen: the tile doesn't turn, and the page doesn't cancel the browser's own menu.

### Bug: the crate's tiles stay blank after the browser's graphics restart

Open the page in a Chromium that draws canvases on the GPU, and end its GPU process. I started it with `--use-gl=angle --use-angle=swiftshader --enable-unsafe-swiftshader --ignore-gpu-blocklist --enable-gpu-rasterization --enable-gpu`, and sent DevTools' `Browser.crashGpuProcess`. A player would meet this when a graphics driver resets.

- Right: the floor and the crate are drawn again, since the browser gives every canvas back within seconds.
- Seen: all of them are blank. The floor returns when a tile is picked, but the crate shows only counts, such as "×1", with no shapes or heights. It's still blank after a move, and in the cloakroom. A reload mends it.

### For the owner to decide

I saw each of these.

1. **The read-out doesn't say which tiles a hint has striped.** Press H on the callback. The report says "Lift the striped tiles", and the arrows read all 19 as just "a tile". The report's button does lift them.
2. **A tab from before stars can't save once a newer one has.** README.md says that it drops the stars, but a build of d897b24 left them alone. It said "Your changes couldn't be saved on this device.", with no word of reloading, and its move was gone after a reload.
3. **That notice's Dismiss button is nearly unreadable,** in black on dark blue. It's the same in today's page, when a save fails.
4. **With forced colors on a light theme,** as in Windows' high contrast, the Sound button and the row of spacers can't be seen.

### What I tried

In the released site, in Chromium, by mouse, emulated touch and keys. Apart from the above, all of this was right:

- About 35 window sizes, from 320 by 200 to 1920 by 1000.
- The keyboard's cursor on a lone gap in every cell of every job. Shortcuts on a fresh page, with a capital letter, after the focused button was disabled, and behind a dialog.
- Copy link on plain HTTP, where the link did reach the clipboard, and with the clipboard really refused.
- Links with bad or extra percent signs, accents, a query or a huge number, and one that was pasted while a swap was asking.
- The locker room's flood, and 20 seconds of the jug, with the processor slowed six times. Reduced motion, and a long press.
- That sounds start, stop when the dye does, and are silent when muted. I didn't hear them.

In tests that I didn't commit, every gap on 320 part-laid floors could be tapped somewhere on an upright phone. A hunt for slow checks with the tape in place, where there's no limit, found none over 656 tries in 9,000 crates.

I didn't try another browser, a real phone or a screen reader.
