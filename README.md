# Only Seven Rails

Only Seven Rails is a programming puzzle that's played in a browser. The railway has one engine and seven pieces of track, so to cross a landscape its crane has to keep lifting pieces from behind and laying them ahead. You write the loop of cards that does it. There are twelve landscapes to cross, and a workshop where you can make your own and send them to a friend.

To start it, run this command in the project's folder, and open http://127.0.0.1:8080.

    stet run --watch

The page is HTML and SVG, written in Stet. Stet's pages are experimental, and this one has only been tried in Chromium.

## An example

A first visit opens Open Meadow, with an unfinished loop of Lift, Swing left and Lay.

1. Press **Run**. The crane carries one piece to the front and can't go on. The news under the map says "Stranded on lap 2, card 1", since the crane is still pointing ahead.
2. Pick **Swing left** from the cards below the loop, to bring the crane back.
3. Pick **Drive**, so that the engine keeps up with its track.
4. Press **Run** again, and **10×** if you're in a hurry.

You earn three stars, and the news says:

> Arrived at Little Sleeper
>
> 17 tiles on seven rails, with 5 cards. That’s par.

Each landscape has a hint, and the **?** button explains every card and key.

## What's proved

`stet prove` proves these for every input. [The rules](#the-rules) below explain their terms. No proof says that the page never panics, or what happens when it does, and none covers the browser's storage itself.

**For every railway and every card:**

- Exactly seven pieces exist, and each is on the ground, aboard or on the hook. A straight stays a straight, and a curve stays a curve.
- The crane never lifts the piece under the wheels. There's always one there, and only Drive changes it.
- The engine advances only when the next piece's end matches in position and heading. The line never has a gap or a kink.
- A card works exactly when the table of cards says, and makes its own change and no other. A refused card changes nothing, its reason is true, and any tile that it blames is the one at fault. Unlay's reasons come in the order given.
- A condition holds exactly when the game's manual says that it does.
- A loose piece joins the line exactly when the line's head meets either of its ends, and its rails don't move until the crane takes it up.
- On any landscape that can be run, Unlay never touches a loose piece, and a Lay after it always works and leaves the railway exactly as it was.

**For every loop of one card or more:**

- The cards are played from top to bottom, lap after lap, and one is skipped exactly when its condition doesn't hold. The engine is stranded exactly when a card is refused, and nothing is played after that.
- Unless the line starts out at the station, the engine arrives exactly when the line gets there. No card is played after that, and the engine ends up in the station.
- No journey goes past the limit on laps. A loop is stopped for getting nowhere only if it has finished the last lap, or is about to repeat an earlier one.
- Only a sound landscape is run, and its track stays on firm ground, with no piece across another. On an unsound one, the first piece at fault is blamed, for a true reason.
- The trail is each piece that the engine has stood on, in order. It names the refused card, with its lap and its condition, exactly when the engine is stranded.
- A loop never has more than 14 cards, and reordering it neither loses nor repeats one.

**For your progress on the twelve:**

- An arrival never loses, worsens or makes up a record, and a record earns the stars that the rules give. Saving an edit changes no record, no best loop and no other landscape's loop.
- A best loop that's read back has at most 14 cards, all on offer, and crosses its landscape.
- An arrival replaces its own landscape's best loop exactly when there's none or the new one is shorter, and changes no other. So after any loop that a player can write has arrived, the best loop is that one or an earlier one that's as short. That the loop really arrived is checked on every call.

**In the workshop:**

- Painting changes the one tile, unless that's the station's. Moving the station leaves grass behind, and changes no third tile.
- A made landscape has a par and stars exactly when its best loop counts. An arrival becomes the best exactly when it counts on the landscape as saved, and the old best is longer, missing or no longer counts. Changing a landscape keeps its best loop.
- A link is only made for a sound landscape, with a loop of exactly par cards that counts, and it reads back as just that. A link that can be read is accepted exactly when it holds such a pair, and the workshop has room or has already received it.
- A link that's refused or already received changes no landscape. A new one adds a landscape with the sender's par, an empty loop and no best loop. That landscape can't be changed, and no arrival or edit moves its par.
- Making, receiving, changing, crossing or deleting a landscape, or saving its loop, leaves all the others as they were. A tab adds none once it knows of 30.
- A change to a made landscape is accepted exactly when the tab had the latest landscape, and an edit to a loop when it had the latest loop too. Withdrawing a card also takes it out of a loop that the tab hasn't seen.
- A landscape that can't be read neither hides nor changes another, and its text is only copied to a key that was just found to be free.

## What's only tested

`stet test` checks these, some of them in Chromium.

- The proofs take some things as given: which tile lies in each direction, what ground is on it, how a design becomes a map and its track, and the list of cards that each of the twelve offers.
- Each of the twelve starts sound, with the pieces that it should have, and can be crossed at par.
- The limit is 120 laps, and a loop is stopped at its first repeat.
- The page hands the rules what's on the screen, and records an arrival only when there is one. The workshop leaves your progress on the twelve alone. Editing, copying, painting within the frame, playing, the keys, Undo and Redo, and bringing back a best loop work as the rules say.
- A tab notices and follows another's changes. On the twelve, it's proved that an edit is accepted exactly when no change is noticed. For saves at the same moment, the tests merge those of separate browsers. Links were opened together in real tabs only by hand.
- What's saved is found and read back, including what earlier builds saved or sent. Unreadable text is copied aside whenever it needs to be, and the notice says so.
- A link is under 2,000 characters if the site's address is under 500, and one that's damaged or breaks a limit can't be read. Showing a link that the browser won't copy was only tried by hand.
- The page draws and says the right things, and what matters is in view at 1366 by 650 and at 390 by 700, with this Chromium's fonts. The sounds don't break a run, but nobody has listened to them.

## The rules

### Cards

The line is the track that's joined up. Its head is its front end, and a piece that lies apart from it is loose until the head meets one of its ends. Firm ground is grass, a bridge or the station.

| Card | What it does | When it works |
|-|-|-|
| Lift | It takes the rearmost piece onto the hook. | The hook is empty, the crane points behind, and there's a piece behind the engine. |
| Swing left, Swing right | It turns the crane end for end, over that side. | No tree touches that side of the engine's piece, between its two ends. |
| Flip | It mirrors the piece on the hook. | The hook has a piece. |
| Swap | It trades what's on the hook for what's aboard. | One of them has a piece. |
| Lay | It sets the hook's piece at the head of the line. | The hook has a piece, the crane points ahead, and the tile is firm ground with no track. |
| Unlay | It takes the head of the line onto the hook, in the shape that the driver saw. | The hook is empty, the crane points ahead, and there's a piece ahead of the engine. The news names the first of these that fails. |
| Drive | It moves the engine on by one piece. | The line goes on. |

The boom reaches either end of the line, however far that is, and passes over trees to do it. On later landscapes a card can have a condition, such as "if dead end". Lamps show what the crew sees, above the loop or, in one column, below it.

### Playing

- A loop holds up to 14 cards, which you can drag into order. It's stopped if a lap starts exactly as an earlier one did, or after 120 laps.
- A card that can't be played strands the engine. A dotted trail shows its route and a tag names the card. Both stay while you mend the loop, even if you wind back first.
- Once the line reaches the station, the engine rolls in by itself. Par earns three stars, and up to two cards more earns two. On the twelve, par is the length of the loop that the hint leads to, and at least five of them can be crossed with fewer cards.
- Every landscape is open from the start. The browser keeps your loops and your **record** on each of the twelve, which is the fewest cards that you've crossed it with.
- A loop that arrives, in any tab, becomes that landscape's **best loop** if there's none or it's shorter. Whenever the best differs from the loop on the screen, even by a condition, you can bring it back as an ordinary edit. A saved one that doesn't cross counts as none. A record from before best loops were kept may be shorter than the best loop, or have none.
- You can pause, step either way, or slide to any moment, and the current card then scrolls into view, as it does when the engine is stranded. Nothing scrolls during a run, or in one column, at 940 px or less.
- **R** runs or pauses, **S** steps, **A** steps back and **W** rewinds. A held R counts once, while the keys for stepping repeat. They also play while a closed list of choices has the focus, where only the arrows change the choice. An open list is left to the browser, and letters type in the two name fields.

### Making a landscape

**Workshop** lists the landscapes that you've made or received. Once there are 30, another is refused with a notice, and deleting one asks first. A new one is blank, or a copy of any other. A copy keeps the title and the station's name, but no loops, par, stars, brief, hint or fog. Your own landscapes have two desks, **Build** and **Loop**, each with its own Undo and Redo.

- Pick a tool and press the map. **Choose** only chooses a tile, and lets you zoom and pan. Grass, water, bridge, tree and house can be dragged, and a stroke is one step to undo. The station, piece 1 and a loose piece 7 go where the press ends. The station leaves grass behind, and can't be painted over.
- Only what's within the map's frame counts. A stroke paints a tile that's partly in view, and goes on if it leaves and comes back. A press that ends outside moves nothing.
- On the keyboard, the arrows choose a tile, Enter or Space uses the tool, and Shift with an arrow paints on the way. Columns and rows count from 1 at the top left.
- The title and the station's name have 1 to 30 Unicode code points. While a field holds more or none, the last name that fitted stays.
- You also set the pieces' shapes and headings, the engine's piece, where piece 7 starts, and which conditions and cards are offered, with one card at least. A blank landscape offers all eight cards. The twelve never offer Unlay, and their copies and landscapes from before that card only do once a maker adds it.
- A landscape is **sound** when every piece on the ground has a tile of grass or bridge to itself. An unsound one is saved but can't be run, and the news names the first piece at fault. Of two pieces on one tile, that's the later one.
- Any change, even to a name, sends the engine to the start and clears the trail. Withdrawing a card or a condition takes its cards out of the loop, and Undo brings them back unless the loop has been edited since. Any change to the offer ends the loop's own undo steps.
- The station's sign stays on the map, on the side where it hides least. A bridge turns to lie along its piece or across its water.
- Par is the length of your best loop. That loop **counts** only while the landscape is sound, offers all its cards and conditions, and is crossed by it. Otherwise there's no par, no stars, no link and nothing to bring back. Undoing the change restores them, unless another loop has arrived meanwhile and become the best, however long it is.

### Sharing

- **Copy link** gives a link of under 2,000 characters, or shows it if the browser won't copy it. It holds the whole landscape and a loop that crosses it at par. The page never shows that loop, though it isn't encrypted.
- Opening a link adds a **received** landscape, with the sender's par, no stars and an empty loop. It's played like one of the twelve, and can be copied or passed on, but not changed.
- A link to a landscape that's already received opens that one. It's a new one if it differs at all, even in name or par, or if it's one that you made.
- A link is refused with a notice, and nothing saved changes, if it's damaged, breaks a rule above, or has no loop of exactly par cards that crosses.
- Whatever follows a `#` in the address is taken for a link. It then leaves the address bar, so a reload doesn't open it again.

### Several tabs

- A tab follows another's change to the open landscape at once, and a change to the loop as soon as its own engine is at the start. It then forgets the loop's undo steps, and Build's too if the landscape changed. If the landscape is deleted, the tab says so and goes to the first of the twelve.
- An edit to a loop or a landscape that's out of date is refused with a notice, so that it can't erase the other tab's work. Changing the offer, and undoing that, act on the latest loop, whichever tab wrote it.
- Tabs that add a landscape at the same moment each keep their own and stay on it. So there may be more than 30, or one link may be listed twice, and then either can be deleted. A deletion always wins over another tab's save.

### When a save goes wrong

- If something can't be read when the page opens, a notice says so until you dismiss it. The old text is kept in the browser.
- If that's your progress on the twelve, the game starts afresh. An edit ends that line of the notice too, and after any save, even opening another landscape, a reload won't bring it back.
- A landscape that can't be read is left out of the list, takes none of the 30 places, and costs nothing else. The notice counts those that haven't been dismissed, if they can be told apart. A tab that's open when the damage is done goes on with the landscape as it had it.
- If the browser won't take a change in the workshop, the page says so, goes on, and tries again at the workshop's next save.

## Known limits

- A card that you've picked up can turn into another if a second tab removes an earlier card.
- A station's name in wide letters can put its sign over a house.
- With a tool in hand, a pinch or a swipe on the map paints. On a phone held sideways, the map can hide the tools and Undo.
- If two tabs save the same thing within a few milliseconds, the later save wins. A save can also be lost if the browser is full, or is killed within a minute.
- Landscapes that an earlier build set aside as unreadable are kept, but aren't listed again.

## For programmers

The code is in `site/src`, and tests and styles sit beside the file that they're for.

| Part | Files |
|-|-|
| The rules | `grid`, `track`, `land`, `railway`, `cards`, `survey`, `journey` |
| What their claims hold them to | `rulebook` for a card, `timetable` for a journey |
| The puzzles and their progress | `level`, `atlas`, `logbook` |
| The workshop's rules | `design`, `shelf`, `link` |
| Plain values for the page | `program`, `playback`, `trail`, `plane`, `shoreline`, `signboard`, `motion` |
| Saving | `progress` for the logbook, `storeroom` and `bundle` for the shelf, `storage_keys`, `unread` |
| State, each file built on those before it | `puzzle`, `ride`, `loop_desk`, `build_desk`, `game` |
| The map | `landscape`, `scenery`, `stock`, `marks` |
| The workshop's views | `catalog`, `workbench`, `easel`, `post` |
| The rest of the page | `app`, `guide`, `notice`, `editor`, `controls`, `report`, `manual`, `keys`, `sound` |

`helpers.tests` has the solutions and all that the tests share, and `app.tests` has the loops that beat par. `sight.tests` checks what's in view, `unlay.tests` plays that card, `legacy.tests` opens what earlier builds saved, `damage.tests` spoils what's saved, and `race.tests` has tabs save at the same moment.

### What's in the browser

The **logbook** holds progress on the twelve, and the **shelf** holds made and received landscapes. They're saved apart, so that neither can spoil the other.

| Key | What it holds |
|-|-|
| `logbook` | It holds the logbook, and the id of the open landscape. |
| `landscape/ID` | It holds one landscape with its loops. Deleting that leaves an empty `deleted/ID`. |
| `shelf` | It holds all the landscapes that earlier builds saved, where such a build can still use them. They count as one thing when two tabs save at once. |
| `logbook.unread` | It holds an unreadable logbook, which is copied here at the next save. |
| `unread/ID`, `shelf.unread` | Each holds a copy of unreadable text, made when the page opens and before any save that would replace it. Until such a save the text also stays where it is, for a build that can read it. |
| `dismissed/KEY` | It marks that the notice of the copy under KEY was dismissed. |

A copy never replaces another, since the next gets `.2` after its key, and so on. Nothing is restored from a copy, including what an earlier build moved to `shelf.unread` or repeated in `logbook.earlier`. A build that only knows `shelf` doesn't see the newer landscapes. One from before Unlay can't read a `shelf` that has the card, and takes a link that offers it for damaged.

### Stet's parts

The page uses Stet's look, icons, tabs, dialog, tooltips, toasts, shortcuts, extra/sortable, extra/zoomable and extra/undo. It leaves these others:

- A run's result and the notice of unreadable text aren't toasts, since they have to stay, and would cover the tray or the controls.
- Conditions and Build's choices are the browser's own `<select>`, and not menus or comboboxes, since each has a few plain words.
- The list of landscapes isn't extra/data_table, since it has about 30 titles at most and nothing to sort or filter.
- Painting doesn't use extra/gestures, which reports how far a drag has gone, where a stroke needs each tile.
- Build and Loop are segmented buttons and not tabs, since in one column a desk makes no single panel.
- The shelf isn't `storage.records`, which loads after the page has opened, where an edit has to be checked at once against other tabs' saves.
