# Only Seven Rails

A programming puzzle. The railway has one engine and seven pieces of track, so to cross a landscape its crane has to keep lifting pieces from behind and laying them ahead. You write the loop of cards that does it, on twelve landscapes.

    stet run --watch    # serves it at http://127.0.0.1:8080
    stet prove          # proves its claims
    stet test           # runs its tests, some of them in Chromium

It's HTML and SVG, written in Stet. Stet's pages are experimental, and this one has only been tried in Chromium.

## How to play

Pick cards to add them to the loop, drag them into order, and press **Run**. You can pause, step either way, or slide to any moment. The **?** button explains every card and key, and each landscape has a hint.

- **Lift** takes the rearmost piece, **Swing** turns the crane end for end over one side, **Flip** mirrors a curve, **Swap** trades the hook's piece for the one aboard, **Lay** extends the line, and **Drive** moves one piece along it.
- A tree on a tile beside the engine blocks a swing over that side. Track can't go on water, trees, houses or other track.
- On later landscapes a card can have a condition, such as "if dead end".
- A card that can't be played strands the engine. A dotted trail shows its route and a tag names the card, and both stay on the map while you mend the loop.
- Once the line reaches the station, the engine rolls in by itself. Par earns three stars, and up to two cards more earns two.

A loop holds 14 cards. It's stopped if a lap starts exactly as an earlier one did, or after 120 laps. The boom reaches either end of the line, however far that is. Every landscape is open from the start, and your loops and stars are kept in the browser.

## The rules

These are **proved** for every railway and every card, in `site/src/railway.stet` and `cards.stet`. As usual, a proof says nothing about a call that panics.

- **Exactly seven pieces exist.** Each of the numbers 1 to 7 is in exactly one place: on the ground, aboard or on the hook.
- **The crane never lifts a piece from under the wheels.** There's always a piece there, and no card but Drive changes it. Lift works exactly when the hook is empty, the crane points behind and there's a piece behind the engine.
- **The engine advances only when the next piece's end matches in position and heading.** The line never has a gap or a kink, and Drive works exactly when the line goes on.
- A piece is laid only at the head of the line, on ground that bears track, and never on another piece.
- A swing is refused exactly when one of the tiles on its side has a tree.
- A flip never straightens a curve or bends a straight, and a refused card changes nothing.

It's also proved that noting a crossing in the logbook never loses or worsens a record.

These are **only tested**:

- The geometry that those rules are stated in: where each shape's far end is, which tiles are beside it, and what ground a chart puts on each tile.
- That a loose piece joins the line when either of its ends is met.
- The conditions, the order in which cards are played, and how a journey ends.
- That every landscape can be crossed at par. Par is the length of the loop that the hint leads to, and isn't always the shortest. These six cards beat a par of 7, and other pars may be beatable too.
  - The Causeway: Lift, Swing right, Drive unless tree on right, Lay if straight, Swing left, Swap if dead end.
  - The Trestle: Lift unless dead end, Flip, Swing right unless tree on right, Lay unless dead end, Drive unless tree on left, Swing right.
- Everything that's drawn, said and saved. The sounds are only tested not to break a run, and nobody has listened to them.

## The code

It's all in `site/src`. Tests and styles sit beside the file that they're for, and `helpers.tests` has the solutions.

| | Files |
|-|-|
| The rules | `grid`, `track`, `land`, `railway`, `cards`, `journey` |
| The puzzles | `level`, `atlas` |
| Plain values for the page | `program`, `playback`, `trail`, `logbook`, `plane`, `shoreline`, `motion` |
| State | `game`, `keys`, `sound` |
| The map | `landscape`, `scenery`, `stock`, `marks` |
| The rest of the page | `app`, `guide`, `editor`, `controls`, `report`, `manual` |

It uses Stet's look, icons, tabs, dialog, tooltips, shortcuts, extra/sortable, extra/zoomable and extra/undo. It leaves out toasts, since a run's result should stay until the loop changes. A card's condition is the browser's own `<select>` and not a menu or a combobox, since its choices are a few plain words.
