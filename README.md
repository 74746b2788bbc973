# Every Drop Finds the Drain

A puzzle about tiling a shower. Turn wedge-shaped tiles and raise them on spacers until their corners meet without a step, and then pour green dye to see whether the floor drains. Where it doesn't, the page outlines each puddle, marks the lip that holds it, and stripes the wet tiles. If a finished floor needs more than those laid again, the flood also puts dots on the dry tiles that have to come up.

There are eight jobs, and you can order a new crate for any of them. Chalk marks show where a tile can go, Check my work says whether the floor can still be finished, and hints build on the tiles that you've laid. A pass without the check or a hint earns a star. The browser remembers your floors, and a link takes one to another browser.

It's written in Stet, whose pages are experimental, and it has only been tried in Chromium.

    stet run --watch    # serves the page, and prints its address
    stet test           # runs the tests, which need Node 22.15 or later, and Chromium
    stet test --scripts # also drives the built site, by the scripts in test/
    stet prove          # proves the claims
    stet release        # writes the site to site/dist

## How to play

| To | Mouse or finger | Key |
|-|-|-|
| Pick a tile | Click it in the crate, or drag it out | N |
| Turn it | Turn, or a right click on the floor or during a drag | R |
| Add or remove a spacer | Raise and Lower, or the wheel | W and S |
| Lay or lift it | Click the floor | The arrows, and Enter |
| Pour dye in one place | Pour dye, and then press on a tile | D, and Enter |
| Test the whole floor | Flood the floor | F |
| See which tiles can go in a gap | Point at it or tap it, with an empty hand | The arrows |
| Ask whether the floor can be finished | Check my work | C |
| Carry on in another browser | Copy link, and open it there | Tab to it, and Enter |

## The rules

- Heights are whole numbers. A tile can be turned but not flipped, and each spacer raises all three of its corners by 1.
- Tiles meet only where their shared corners agree exactly.
- A floor passes only if it's complete, and every tile has a downhill route to the drain.
- Every crate has the tiles and spacers for one such floor. Any floor that passes will do, even with spacers left over.
- With "Count the spacers for me" on, a held tile takes the stack that fits the gap under it, if there's one for the way that it's turned.
- Undo reaches back 200 moves.

When a flood fails a complete floor:

- The wet tiles are striped. If laying only those again can't give a pass, dry tiles are dotted that are enough with them, and as few as can be found. No taped tile is marked, and nothing shows where a tile should go back.
- The report's button lifts both kinds as one move. What's left can be built into a floor that passes, and the hints lead there without another lift.
- The dots stay for as long as the stripes do, even if more dye is poured. The keyboard's read-out says whether a marked tile is wet or dry.
- **The search has a limit** of 20,000 tries with the wet tiles alone, and 20,000 more with dry ones too, where a try is a visit to one corner. If it runs out, it marks the fewest that it has found, which can be more than are needed, but never too few. That has only been seen on larger floors that have no tape, or whose taped tiles were moved.

A puddle from the jug, or on an unfinished floor, only has its wet tiles striped. At least one of them has to change.

### Chalk marks

A tile *can go* in a gap if the crate has one, and some turn of it can be laid there with the spacers that are left. A held tile and its spacers count as in the crate.

- A gap where no tile can go has a chalk cross, and the report counts those gaps.
- With an empty hand, the gap that's pointed at, tapped or reached by the keys dims the tiles that can't go there, and the read-out names those that can. A tapped gap stays chosen until the next tap, or until a tile is picked or moved. A hand that holds the jug isn't empty.
- With a tile in hand, each gap where it can go is outlined.
- Pointing at or pressing the middle of a mark chooses the gap that it marks, whatever it's drawn over. So does the rest of an outline, unless the held tile is in front of it. The held tile carries its own gap's mark, and if that overlaps another, the nearer middle wins.

### Check my work

A floor *can be finished* if it can be built into any floor that passes, from this crate, without lifting a tile. The check puts away a held tile and mops up any dye, and its answer stays until the next move. It's disabled on a complete floor.

- After "This can still be finished", the hints lead to a pass and lift nothing.
- After "This can't be finished", a button goes back to the latest floor that Undo can reach and that the check finds can be finished, as that many presses of Undo would. If there's none, there's no button.
- **The search has a limit** of 10,000 tries, where a try is a visit to one corner. If it runs out, the check says "Too early to tell". While a job's tape is all in place, there's no limit, so it never says that. With one tile laid at random beside the tape, it took at most 849 tries, on 2.3 million floors from 200,000 crates of the last four jobs.
- Each earlier floor gets a search of its own. If those take long, the answer comes first, and the report says that it's looking for a way back until the button is ready.

### Stars

- A pass earns the job a star, in place of its tick, unless Hint or Check my work has been used on that crate. A star is never taken away.
- Help stays with the crate for good, in every tab, and goes with it in a link.
- **Crates of one job that hold the same tiles count as one for help,** whatever their spacers, however they're reached, and whenever the help was saved. To compare them, a job's helped crates are packed again when it opens or more help is saved, which takes about half a second for 100 of the locker room's.
- New crate gives other tiles than the open crate has, and than any that has had help. **It has a limit** of 1,000 crates to try, since a small room has only so many: the cloakroom has about 150 sets of tiles. If it finds none, it gives a helped crate with other tiles than the open one, which says that it can't earn a star.
- A floor that was saved before there were stars counts as helped, and so its crate does.
- Beside Hint and Check my work, the page says whether this crate can still earn a star.

### Links

- Copy link copies a link to the open job, its crate and the tiles as they lie, and changes nothing in the game. If the browser won't copy it, the page shows it to be copied by hand.
- **A link opens exactly the job, crate and floor that it was copied from,** and saves them, whether it loads the page or is pasted into an open tab. A held tile is back in the crate, there's no dye, and Undo starts empty. Other jobs are left alone.
- **A link never replaces tiles that the player has moved without asking.** It asks if that job's floor isn't as its crate started, and the link's crate or floor differs from it. Saying no changes nothing.
- A link opens once. It leaves the address as soon as it's read, so a reload or Back doesn't open it again.
- A link brings no ticks or stars, and a complete floor still has to be flooded.
- Copying or opening a link isn't help. But only a pass without help earns a star, so a crate that had had help when its link was copied counts as helped wherever the link is opened. A link never takes help away.
- A link that's cut short or altered gets "That link doesn't work.", and changes nothing. The floor is all after the `#`, so a link that has lost all of that is just the page's address.

### Small windows

In any window of at least 320 by 200, the floor's picture is at least 260 by 160 and fits in the window. The page scrolls up and down if it has to, and never sideways. Below 560 wide, the crate goes under the floor.

### What SPEC.md leaves open

- The drain is a corner at height 0. Tiles that touch only at a point have to agree there too.
- Downhill means strictly downhill, from every part of a tile. So a level gutter fails a floor, as a dip does, and its lip is the end or ends that drain. The drain itself is never drawn as a lip.
- The room's edges hold dye in, even where no wall is drawn. On an unfinished floor, dye falls into the gaps.
- A puddle's lip is where it would spill. A corner that's just as low, but leads nowhere, isn't part of it.
- A tile rises by 1 to 3, and spacers stack up to 6 high.
- Larger jobs start with a few of the crate's tiles already laid. The taped ones are part of a floor that passes, and they can still be lifted.
- Swapping a crate can't be undone, so it asks first if any tile has been moved. Start over doesn't ask, since Undo takes it back until the job is left or the page is reloaded.
- Tabs that have the same job open share its floor, and a move in one clears Undo in the others. If a tab has missed a save, as a frozen one can, its next move is dropped and it shows the newer floor.

## What's proved

Most of these are about the game's rules. That the page asks the rules the right question, and shows their answer, is only tested.

- **No floor has a step.** Tiles that share a corner, or the middle of an edge, have it at the same height. Every tile is in the room, and a tile that touches the drain meets it at 0.
- **A tile is laid exactly when** its cell is a gap, it makes no step, and the crate still has that tile and its spacers. A floor never holds more than came out of its crate.
- **Lifting** takes up the tile in the chosen cell, and gives it back with its spacers. Neither laying nor lifting changes another tile, or what the crate was packed with.
- **Turning a tile** moves each of its heights on by one corner, **each spacer** raises all three by 1, and no tile is flat.
- **Advice about a held tile is right,** when it's over a gap and the crate has one. If it's said to fit, or to fit once it's raised or lowered by so much, it does. "Turn it" means that it can be laid another way round, and not this way. "No turn will fit it" means that every turn and stack makes a step. Spacers are only said to be short if no turn can be laid with those that are left, or the player is holding more than that.
- **A floor passes exactly when** it's complete, and there's a strictly downhill route to the drain from each corner and the middle of each edge of every tile.
- **Every crate can be finished.** It holds just the tiles and spacers of the floor that it was packed from, which is its plan. Someone who lays the plan, in any order, is never refused, and passes. **The taped tiles** lie as they do in the plan.
- **Laying a saved floor again loses no tile,** and adds none, if it was laid from the same crate. That the crate is the same, and that the tiles are written and read back unchanged, is only tested.
- **Puddles** cover just the places where dye has to rise before it can get away, or has nowhere lower to go. Each fills to the lowest height at which it spills. Its **wet tiles** are just those that it lies on, and its **lip** is just the places on them from which dye at that height gets away without coming back.
- **A complete floor has a puddle exactly when it fails,** in any room that has a crate, whatever its shape and wherever its drain is.
- **The flood's verdict is a pass exactly when** the flood is over and the floor passes.
- **The dotted tiles are enough.** Every tile that's neither wet nor dotted is part of one floor that passes, from the same crate. Someone who lays the rest of that floor, in any order, is never refused, and passes. No dotted tile is wet or taped.
- **A hint lifts nothing** while every laid tile is part of the floor that the hints are leading to, and gives that floor's tile for a gap. That they lead to a floor that passes, and after a flood to the one behind its marks, is only tested.
- **A gap is crossed exactly when** the rules would refuse every tile there, at every turn and on every stack. A tile is listed for a gap, and a gap for a tile, exactly when some way of laying it there wouldn't be refused.
- **The check says "can't be finished" only if** no floor that passes, from this crate, has all the laid tiles. **It says "can still be finished" only if** it has found such a floor, which is checked on every call. It never says "Too early to tell" if the crate came with tape and all of it is in place. Whenever it would find a floor, the next hint lifts nothing.
- **A pass is only saved** for the job and the crate that are open, while their floor passes. No other kind of save adds a tick or takes one away. That every pass does get saved is only tested.
- **A save adds a star exactly when** it's a pass, and no crate of that job with the same tiles has help saved. No save takes away a star or the record of help, or records help for another crate, even just after an update. That the page's words about the star agree is only tested.
- **A new crate has other tiles than the open one, and tiles that have had no help,** if any of the 1,000 that it tries does. Failing that, it has other tiles than the open one, if any does. That the page gives it the latest help, and opens the crate that it chose, is only tested.
- **The page tries to save help first,** before it works out a hint or a check, or opens a link that had help. That this marks the right crate is only tested. If the browser can't save, the page says so and goes on, and a reload then forgets the help.
- **A save replaces a job's floor exactly when** the tab says that it has seen that floor. That each tab keeps track of what it has seen, and follows the others, is only tested.
- **A link's text reads back as just the job, crate, floor and help that it was written from,** for any floor from any job's crate. Text is only accepted if it's exactly what would be written for the floor that it gives, which is checked on every call.
- **A link only opens after a yes, or after the page has looked for moves that it would lose and found none.** Comparing a link with a floor finds every moved tile that it would replace, and finds none on an untouched floor or the link's own. That the page makes this comparison, with the player's latest floor, is only tested. Moves that only Undo or Redo could bring back don't count.

### Where the proofs stop

- They look at a tile's corners and the middles of its edges. That these stand for the whole tile is only tested: on generated floors, drops that follow the steepest slope all reach the drain exactly when the floor passes.
- They share with the code the one-line functions that say what a gap is, that give a corner's spot, that count tiles and spacers, and that find a crate by its job and number. Each cell is proved to be an equilateral triangle whose corners go clockwise, but that the cells fit together is only tested.
- They say nothing of a call that panics or never ends, or of a room so large that its coordinates overflow.
- They don't say what the page draws, which tile or gap a click chooses, or that a save reaches the browser's storage. So the stamp, the stripes, dots and chalk marks, the buttons that lift tiles, and which floor a link copies and shows are only tested.
- The proofs about when the page saves or opens a link rely on Stet's experimental model of a page, and leave out saving the two settings. Saved ticks, stars and help are believed when they're read back, so editing or clearing the browser's storage can change them, though it can't add a stamp.
- A link holds the help that its crate had when it was copied, so it knows nothing of a later hint. Its checksum catches accidents, and not someone who sets out to forge a link.
- A tab that's still running a version from before stars can't save once a newer one has. It says that its changes couldn't be saved, and leaves the stars alone.
- A browser has no lock on its storage, so two tabs that save within a few milliseconds can lose one move, and a browser that's killed can lose the last minute.

## What's checked as it runs

A plan is checked to pass each time that a crate is packed, and so is each floor that the search for hints, or Check my work, finds. That the eight jobs, the maker of new crates and those searches always get past this is only tested.

The search for dry tiles isn't trusted either. A floor that it finds is laid again by the rules, and is only used if it passes and leaves the tape alone. Otherwise the marks lead back to the plan.

## What's only tested

- That no puddle is listed twice, separate puddles aren't joined, and each has a lip. Generated floors are compared with a plain model, in rooms with and without holes and gaps, and with drains in the open and on walls.
- How drops run, how a pour is said to have ended, and that a flood goes on to show every puddle.
- That the dotted tiles are the fewest that will do. On generated floors, a plain model that tries every way to lay the crate agrees on whether any are needed. It also agrees on how many, where the tape is in place, leaving out the first crates of the last three and the callback, which are too slow for it.
- That hints still lift nothing if the page is reloaded after the marked tiles are up. The floor that they were leading to isn't saved, so their own search has to find one.
- Hints. Following them leads from a generated mess to a pass. Their search is limited, so they may lift more tiles than they need to. Which step the advice points out, and saying when a player is stuck.
- That Check my work decides at all once tape has been lifted, or where there's none. On generated floors it gives the same answer as a plain model. Also which floor "Go back" returns to, and that the hints go on to a pass after "This can still be finished".
- What the pointer chooses. On generated floors, with any tile in hand and the picture at its smallest, each chalk mark chooses its own gap, and every tile and gap can be pressed somewhere.
- That a crate's number always means the same crate. Saved floors and links rely on it, so a test pins one crate for each job.
- That a link which is cut short, or has a character lost, added or changed, is refused. That a link opens only once, and that copying changes nothing. The link that's shown to be copied by hand is tested with a faked refusal.
- The heights that are written on the floor, on a held tile, in the crate and on a lip. Tests read back their text and where it goes. That the canvas then paints text is only checked on a few pixels.
- That every canvas is drawn again by itself after the browser's graphics restart, and that a right click turns a tile in any drag. Scripts do both to the built site, in Chromium.
- The rest of the page: its counts and messages, the "Passed" stamp, saving from several tabs, asking before a swap, the layout of the floor, the crate and the report, the mouse, touch and the keyboard. Tests read pixels back for the glaze, spacers, dye, shores, lips, stripes, dots, tape, crosses and outlines.

The sounds haven't been checked by ear.

## Known faults

- The read-out doesn't say which tiles a hint has striped.
- The Dismiss button on the notice of a failed save is nearly unreadable.
- With forced colors on a light theme, the Sound button and the row of spacers can't be seen.

## The code

| In site/src | What it has |
|-|-|
| rules/ | Plain types and functions, and their claims. Start with floor.stet, drainage.stet and work.stet |
| rules/proofs/ | The lemmas that the longer proofs need |
| app.stet | The page, and the claims about what it saves |
| state/ | The page's vars, and the functions that change them |
| picture/ | Drawing on the canvas, and finding what's under the pointer |
| views/ | Markup, and the handlers for the pointer and the keys |

The page uses Stet's look, icons, tabs, dialog, toasts, tooltips, shortcuts and extra/undo. Toasts are only for links, since a message about the floor has to stay for as long as it's true. It leaves out extra/sortable and extra/gestures, since tiles are dragged to a place on a canvas, and nothing is reordered, panned or zoomed.
