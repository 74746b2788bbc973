# Every Drop Finds the Drain

This is a puzzle about tiling a shower, which you play in a browser. You turn wedge-shaped tiles and raise them on spacers until their corners meet without a step, and then pour green dye to see whether the floor drains. If it doesn't, the page shows you the puddles and the tiles to lay again. There are eight jobs, and you can order a new crate of tiles for any of them.

It's written in Stet, whose pages are experimental, and it has only been tried in Chromium.

## Your first job

You need Stet, and Node 22.15 or later. Run this, and open the address that it prints:

    stet run --watch

The page opens on "The last three", which has three gaps in its front row. The numbers are heights, and a tile is named by its corners, clockwise from the top as it lies in the crate.

1. Click tile 0-0-1, which is the first in the crate. Press Raise three times, and then Lay it.
2. Click tile 0-2-2. Press Raise once, and then Lay it.
3. Click tile 0-1-2. Press Raise once, and then Lay it.
4. Press Flood the floor. When the dye has run, the report under the floor says "Every drop found the drain. A pass without help earns a star."

| To | Mouse or finger | Key |
|-|-|-|
| Pick a tile | Click it in the crate, or drag it out | N |
| Turn it | Turn, or a right click on the floor or during a drag | R |
| Add or remove a spacer | Raise and Lower, or the wheel | W and S |
| Lay or lift it | Click the floor | The arrows, and Enter |
| Take back a move, or make it again | Undo and Redo | Ctrl+Z and Ctrl+Shift+Z |
| Pour dye in one place | Pour dye, and then press on a tile | D, and Enter |
| Test the whole floor | Flood the floor | F |
| Get help | Hint and Check my work | H and C |
| Carry on in another browser | Copy link, and open it there | Tab to it, and Enter |

## The rules

### Tiles

- Heights are whole numbers. A tile rises by 1 to 3, and can be turned but not flipped.
- Each spacer raises all three of a tile's corners by 1, and they stack up to 6 high. With "Count the spacers for me" on, a held tile takes the stack that fits the gap under it, if there's one for the way that it's turned.
- Tiles have to agree exactly at every corner that they share, even if they touch only there. The drain is a corner at height 0.
- A floor passes only if it's complete, and there's a strictly downhill route to the drain from every part of every tile. So a level gutter fails it, as a dip does.
- Every crate has the tiles and spacers for one floor that passes, which is its *plan*. Any floor that passes will do, even with spacers left over.
- Larger jobs start with a few tiles laid. The taped ones lie as they do in the plan, and can still be lifted.

### Dye

- The room's edges hold dye in, even where no wall is drawn, but it falls into gaps.
- The page outlines each puddle and marks its lip, which is where it would spill. A corner that's just as low, but leads nowhere, isn't part of the lip. A gutter's lip is the end or ends that drain, and the drain itself is never drawn as one.
- The wet tiles are striped, and at least one of them has to change. No taped tile is ever marked, and nothing shows where a tile should go back.
- If a flood fails a complete floor, and laying the wet tiles again can't give a pass, it also dots as few dry tiles as it can find that are enough. The dots stay as long as the stripes do, even if more dye is poured, and the keyboard's read-out tells the two apart.
- The report's button lifts all the marked tiles as one move. After a flood of a complete floor, the hints then lead to a pass without another lift.
- The search for dots stops after 20,000 tries with the wet tiles alone, and 20,000 more with dry ones too. A *try* is a visit to one corner. It can then mark more than are needed, but never too few. That has only been seen on larger floors whose tape is missing or moved.

### Chalk marks

A tile *can go* in a gap if the crate has one, and some turn of it can be laid there with the spacers that are left. A held tile and its spacers count as in the crate.

- A gap where no tile can go has a cross, and the report counts those gaps. With a tile in hand, each gap where it can go is outlined.
- With neither a tile nor the jug in hand, the gap that you point at, tap or reach by keys dims the tiles that can't go there, and the read-out names those that can. A tapped gap stays chosen until the next tap, or until a tile is picked or moved.
- The middle of a mark chooses its own gap, whatever it's drawn over. So does the rest of an outline, unless the held tile is in front of it. The held tile carries its own gap's mark, and if that overlaps another, the nearer middle wins.

### Help and stars

Hint and Check my work are *help*, and nothing else is.

- Hints build on the tiles that you've laid. Their search is limited, so they may lift more than they need to.
- Check my work says whether the floor can be built into any floor that passes, from this crate, without lifting a tile. It puts away a held tile and mops up any dye, and its answer stays until the next move. It's disabled on a complete floor.
- After "This can still be finished", the hints lead to a pass and lift nothing.
- After "This can't be finished", a button undoes the moves back to the latest floor that the check can finish, if Undo reaches one. Each earlier floor gets a search of its own. If those take long, the answer comes first, and the report says that it's looking for a way back.
- The check says "Too early to tell" after 10,000 tries. It has no limit while a job's tape is all in place, and has taken at most 849 tries on 2.3 million such floors with one tile laid at random.
- A pass earns the job a star in place of its tick, for good, unless that crate has had help. The page says whether the crate can still earn one.
- Help stays with a crate for good, in every tab. Crates of one job that hold the same tiles count as one, whatever their spacers, however they're reached, and whenever the help was saved. A crate whose floor was saved before there were stars counts as helped.
- New crate gives tiles that differ from the open crate's, and that have had no help. It tries at most 1,000 crates, since the cloakroom has only about 150 sets of tiles. If it finds none, it gives a helped crate with other tiles than the open one.

### Undo and saving

- Undo reaches back 200 moves, until the job is left or the page is reloaded. It takes back Start over, which therefore doesn't ask first. Swapping a crate can't be undone, so that asks if any tile has been moved.
- The browser remembers each job's floor. Tabs that have the same job open share it, and a move in one clears Undo in the others. If a tab has missed a save, as a frozen one can, its next move is dropped and it shows the newer floor.
- If the browser can't save, the page says so and goes on, and a reload then forgets what wasn't saved, even help. A tab that's running a version from before stars can't save once a newer one has.
- A browser has no lock on its storage, so two tabs that save within a few milliseconds can lose one move. A browser that's killed can lose the last minute.
- Saved ticks, stars and help are believed, so editing or clearing the storage can change them. It can't add a "Passed" stamp.

### Links

- Copy link copies the open job, its crate and the tiles as they lie, and changes nothing. If the browser refuses, the page shows the link to be copied by hand.
- A link opens and saves exactly that floor, whether it loads the page or is pasted into an open tab. The hand and Undo are empty, there's no dye, and other jobs are left alone. The link then leaves the address, so a reload or Back doesn't open it again.
- It asks first if that job's floor isn't as its crate started, and the link's crate or floor differs from it. Moves that only Undo or Redo could bring back don't count. Saying no changes nothing.
- It brings no ticks or stars, so a complete floor still has to be flooded. It does bring any help that its crate had when it was copied, and it never takes help away.
- A link that's cut short or altered gets "That link doesn't work.", and changes nothing. Its checksum catches accidents, and not forgeries. One that has lost everything after the `#` is just the page's address.

### Small windows

In any window of at least 320 by 200, the floor's picture is at least 260 by 160 and fits in the window. The page scrolls up and down if it has to, and never sideways. Below 560 wide, the crate goes under the floor.

## What's proved, and what's only tested

The proofs are mostly about the rules. That the page asks the rules the right question, and shows their answer, is only tested.

| About | Proved | Only tested |
|-|-|-|
| Laying | No floor has a step, or more than its crate held. Turns and spacers change heights as the rules say, and a tile is laid exactly when the rules allow it. Lifting gives back that tile and its spacers, and neither move changes another tile. | The cells, which are proved to be equilateral and clockwise, fit together. |
| Advice | If the crate has the held tile, what's said of it over a gap is right, whether that's to lay, raise, lower or turn it, that spacers are short, or that no turn fits. | It points out the right step. |
| Chalk | A gap is crossed, and a tile can go in a gap, exactly as the rules for laying imply. A player is stuck exactly when nothing can be laid. | Each mark chooses its own gap, and every tile and gap can be pressed, even in the smallest picture. |
| Passing | A floor passes exactly when it's complete, and drains from each corner and the middle of each edge. The verdict is a pass exactly when the flood is over and the floor passes. | Those points stand for the whole tile, so drops that take the steepest slope agree. |
| Crates | Someone who lays the plan, in any order, is never refused, and passes. The taped tiles are part of it. | A crate's number always means the same crate, which saves and links rely on. |
| Puddles | They cover just the places where dye can't get away without rising, or has nowhere lower to go. Their levels, wet tiles and lips are exact. A complete floor has one exactly when it fails. | None is listed twice, joined to another or without a lip. Drops run and end as they should, and a flood shows every puddle. |
| Dots | The tiles that are neither wet nor dotted can be built into a floor that passes. No dotted tile is wet or taped. | Dots appear exactly when they're needed. With the tape in place they're the fewest, leaving out the first crates of the last three and the callback, which are too slow to compare. |
| Hints | A hint lifts nothing if the check would find a floor. While every laid tile is part of the floor that the hints are leading to, a hint lifts nothing, and gives that floor's tile for a gap. | They lead to a pass, and after a flood to the floor behind its marks. A reload forgets that floor, and with the marked tiles up they still lift nothing. |
| The check | It says "can't be finished" only if that's so, and never says "Too early to tell" with all the tape in place. | It decides at all without the tape, and Go back picks the right floor. |
| Stars | A save adds a star exactly when it's a pass on tiles with no help saved. Only a pass adds a tick, and only for the open crate while its floor passes. No save takes away a tick, a star or help, or adds help for another crate. The page tries to save help before it gives any, or opens a link that had some. | Every pass gets saved, help marks the right crate, and the page's words about the star agree. |
| New crate | It chooses as its rule says, out of the crates that it tries. | The page gives it the latest help, and opens its choice. |
| Saving | A save replaces a floor exactly when the tab says that it has seen that floor. Laying a saved floor again from the same crate loses no tile, and adds none. | Tiles are written and read back unchanged, and each tab keeps track of the others. |
| Links | A link reads back as the job, crate, floor and help that it was written from. It only opens after a yes, or after a comparison finds no moves to lose. That comparison misses no moved tile, and finds none on an untouched floor or the link's own. | The comparison uses the latest floor. A damaged link is refused, a link opens once, and copying changes nothing. |

**Some rules are checked on every call instead.** Each plan has to pass, and so does each floor that a hint or the check finds, or else that step panics. It's only tested that they always do. A floor from the search for dots is laid again by the rules, and the plan is used in its place if it fails or moves the tape. A link is only accepted if it's exactly what would be written for its floor.

**The rest of the page is only tested.** That covers what it draws and says, its layout, the mouse, touch and keys, and that a save reaches storage. The tests read back text and sample pixels, fake a refusal to copy, and compare puddles, dots and the check with slow, plain models. Two scripts try a graphics restart, and a right click during a drag, on the built site. Nobody has checked the sounds by ear.

**The proofs have limits.** They share with the code the one-line functions that say what a gap is, give a corner's spot, count tiles and spacers, and find a crate by its number. They say nothing of a call that panics or never ends, or of a room so large that its coordinates overflow. Those about when the page saves or opens a link rely on Stet's experimental model of a page, and leave out the two settings.

## Known faults

- The read-out doesn't say which tiles a hint has striped.
- The Dismiss button on the notice of a failed save is nearly unreadable.
- With forced colors on a light theme, the Sound button and the row of spacers can't be seen.
- A job's helped crates are packed again when it opens or more help is saved, which takes about half a second for 100 of the locker room's.

## Working on the code

    stet test           # runs the tests, which need Chromium
    stet test --scripts # also drives the built site, by the scripts in test/
    stet prove          # proves the claims
    stet release        # writes the site to site/dist

| In site/src | What it has |
|-|-|
| rules/ | These are plain types and functions, with their claims. Start with floor.stet, drainage.stet and work.stet. The three searches are the files named `…_search.stet`. |
| rules/proofs/ | These are the lemmas that the longer proofs need. |
| app.stet | This is the page, with the claims about what it saves. |
| state/ | These are the page's vars, and the functions that change them. |
| picture/ | This draws on the canvas, and finds what's under the pointer. |
| views/ | This is the markup, with the handlers for the pointer and the keys. |

The tests share their steps through player.tests and saves.tests, and their jobs and floors through rules/examples.tests and rules/samples.tests. A spec function or a slow model may look like a copy of the code that it checks, as `count_as_one`, `is_on_rim` and the `plain_…` tests do. Keep them apart from that code, or one slip would change both.

The page uses Stet's look, icons, tabs, dialog, toasts, tooltips, shortcuts and extra/undo. Toasts are only for links, since a message about the floor has to stay for as long as it's true. It leaves out extra/sortable and extra/gestures, since tiles are dragged to a place on a canvas, and nothing is reordered, panned or zoomed.
