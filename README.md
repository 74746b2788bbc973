# Every Drop Finds the Drain

A puzzle about tiling a shower. Turn wedge-shaped tiles and raise them on spacers until their corners meet without a step, and then pour green dye to see whether the floor drains. Where it doesn't, the page outlines each puddle, marks the lip that holds it, and stripes the tiles that need another try.

There are eight jobs, and you can order a new crate for any of them. Hints build on the tiles that you've laid. The browser remembers your floors.

It's written in Stet, whose pages are experimental, and it has only been tried in Chromium.

    stet run --watch    # serves the page, and prints its address
    stet test           # runs the tests, which need Node 22.15 or later, and Chromium
    stet prove          # proves the claims
    stet release        # writes the site to site/dist

## How to play

| To | Mouse or finger | Key |
|-|-|-|
| Pick a tile | Click it in the crate, or drag it out | N |
| Turn it | Turn, or a right click | R |
| Add or remove a spacer | Raise and Lower, or the wheel | W and S |
| Lay or lift it | Click the floor | The arrows, and Enter |
| Pour dye in one place | Pour dye, and then press on a tile | D, and Enter |
| Test the whole floor | Flood the floor | F |

## The rules

- Heights are whole numbers. A tile can be turned but not flipped, and each spacer raises all three of its corners by 1.
- Tiles meet only where their shared corners agree exactly.
- A floor passes only if it's complete, and every tile has a downhill route to the drain.
- Every crate has the tiles and spacers for one such floor. Any floor that passes will do, even with spacers left over.

SPEC.md leaves these open, and they're decided as follows.

- The drain is a corner at height 0. Tiles that touch only at a point have to agree there too.
- Downhill means strictly downhill, from every part of a tile. So a level gutter fails a floor, as a dip does, and its lip is the end or ends that drain.
- The room's edges hold dye in, even where no wall is drawn. On an unfinished floor, dye falls into the gaps.
- A tile rises by 1 to 3, and spacers stack up to 6 high.
- Larger jobs start with a few of the crate's tiles already laid. The taped ones are part of a floor that passes, and they can still be lifted.
- If two tabs work on the same job, the one that saves last is remembered.

## What's proved

- **No floor has a step.** Tiles that share a corner have it at the same height, every tile is in the room, and a tile that touches the drain meets it at 0.
- **A tile is laid exactly when** its cell is a gap, it makes no step, and the crate still has that tile and its spacers. A floor never holds more than came out of its crate, and lifting a tile gives back the tile and its spacers.
- **Turning a tile** moves each of its heights on by one corner, and no tile is flat.
- **A floor passes exactly when** it's complete, and there's a strictly downhill route to the drain from each corner and the middle of each edge of every tile.
- **Every crate is packed from a floor that passes.** That's checked each time that one is packed. That the eight jobs and the maker of new crates always get past the check is only tested. Each floor that the search for hints finds is checked in the same way.

The proofs take the grid's geometry as given: which corners a cell has, and where and how high the middles of its edges are. They also share with the code the one-line functions that say what a gap is, and that count tiles and spacers.

## What's only tested

- That geometry, and those counts. On generated floors, drops that follow the steepest slope all reach the drain exactly when the floor passes.
- Puddles. Their depths are compared with a plain model of a flood, and their lips with examples that were worked by hand.
- Hints. Following them leads from a generated mess to a pass. Their search is limited, so they may lift more tiles than they need to.
- The page itself: its counts and messages, when it shows a pass, saving, the mouse, touch and the keyboard. Tests read pixels back for the glaze, spacers, dye, shores, lips, stripes and tape.

The digits that are drawn on the canvas have only been checked by eye, and the sounds haven't been checked by ear.

## The code

| In site/src | What it has |
|-|-|
| rules/ | Plain types and functions, and all the claims. Start with floor.stet, drainage.stet and work.stet |
| state/ | The page's vars, and the functions that change them |
| picture/ | Drawing on the canvas, and finding what's under the pointer |
| views/ | Markup, and the handlers for the pointer and the keys |

The page uses Stet's look, icons, tabs, dialog, tooltips, shortcuts and extra/undo. It leaves out toasts, since each message has to stay for as long as it's true. It also leaves out extra/sortable and extra/gestures, since tiles are dragged to a place on a canvas, and nothing is reordered, panned or zoomed.
