# Only Seven Rails

A programming puzzle. The railway has one engine and seven pieces of track, so to cross a landscape its crane has to keep lifting pieces from behind and laying them ahead. You write the loop of cards that does it, on twelve landscapes, and then make your own to send to a friend.

    stet run --watch    # serves it at http://127.0.0.1:8080
    stet prove          # proves its claims
    stet test           # runs its tests, some of them in Chromium

It's HTML and SVG, written in Stet. Stet's pages are experimental, and this one has only been tried in Chromium.

## How to play

Pick cards to add them to the loop, drag them into order, and press **Run**. You can pause, step either way, or slide to any moment. The **?** button explains every card and key, and each landscape has a hint. A held **R** counts as one press, while the keys for stepping repeat. **R**, **S**, **A** and **W** also play while a condition or one of Build's choices has the focus, and never change it. The arrows do that, an open list is left to the browser, and letters type in the two name fields.

- **Lift** takes the rearmost piece, **Swing** turns the crane end for end over one side, **Flip** mirrors a curve, **Swap** trades the hook's piece for the one aboard, **Lay** extends the line, and **Drive** moves one piece along it.
- **Unlay** is only for made and received landscapes. It takes the piece at the head of the line onto the hook, in the shape that the driver saw it in, so a Lay puts it back exactly. A loose piece stays where it lies, but one that has joined the line is taken like any other. The hook must be empty, the crane must point ahead, and the engine mustn't be standing on that piece. If more than one of those is wrong, the news names the first.
- A tree on a tile beside the engine blocks a swing over that side, and nothing else: the boom reaches over trees to lift, lay and unlay. Track can't go on water, trees, houses or other track.
- On later landscapes a card can have a condition, such as "if dead end". Lamps show what the crew sees, above the loop or, in one column, below it.
- Whenever the engine is stepped, wound, paused or stranded, the current card scrolls into view. The list is left alone during a run. In one column, at 940 px or less, playing scrolls nothing, since that would move the window.
- A card that can't be played strands the engine. A dotted trail shows its route and a tag names the card, and both stay on the map while you mend the loop, even if you wind back first.
- Once the line reaches the station, the engine rolls in by itself. Par earns three stars, and up to two cards more earns two.

A loop holds 14 cards. It's stopped if a lap starts exactly as an earlier one did, or after 120 laps. The boom reaches either end of the line, however far that is. Every landscape is open from the start, and your loops and stars are kept in the browser.

Each landscape also keeps its **best loop**, conditions included. A loop that arrives, in any tab, becomes the best if there's none yet or it has fewer cards. On a tie the earlier one stays. Whenever the best loop differs from the one on the screen, the editor offers to bring it back, which is an edit like any other. A logbook from before best loops were kept has none until the next arrival, so its record may be shorter than its best loop. A saved best loop that doesn't cross its landscape counts as none.

If another tab changes the loop, this one follows as soon as its engine is at the start, and forgets its undo steps. An edit that's made before then is refused with a notice, so that it can't erase the other tab's work. The browser itself can still lose a save, if two tabs make one within a few milliseconds, or if it's killed within a minute of one.

If the logbook can't be read when the page opens, the game starts afresh, and says so until you dismiss that or make an edit. The next save sets the old text aside in the browser, under the first free key of `logbook.unread`, `logbook.unread.2` and so on. Opening another landscape is a save too, so the notice won't come back on a reload after that.

## The workshop

**Workshop**, at the top of the page, lists the landscapes that you've made or received, apart from the twelve. It starts a new one, blank or as a copy of any other, without its loops, par or stars. They're kept in the browser, with their loops. Once there are 30, another is refused with a notice, and deleting one asks first.

**Making.** A landscape of your own has two desks, **Build** and **Loop**, each with its own Undo and Redo.

- Pick a tool and press the map. With **Choose**, a press only chooses a tile, and the map can be zoomed and panned. Grass, water, bridge, tree and house can be dragged, and a stroke is one step to undo. The station, piece 1 and a loose piece 7 go where the press ends. Only what's within the map's frame counts, however it's zoomed: a stroke paints a tile that's partly in view, and paints again if it leaves and comes back, and a press that ends outside moves nothing. The station leaves grass behind, and can't be painted over.
- On the keyboard, the arrows choose a tile, Enter or Space uses the tool, and Shift with an arrow paints on the way. The chosen tile's column and row are counted from 1 at the top left.
- The title and the station's name have 1 to 30 characters, counted as Unicode code points. While a field holds more or none, the last name that fitted stays.
- The rest of the desk sets each piece's shape, the headings, the engine's piece, where piece 7 starts, and which cards (one at least) and conditions are offered.
- A new blank landscape offers all eight cards. The twelve don't offer Unlay, and neither does a copy of one, or a landscape or link from before there was such a card. A maker can offer it or withdraw it like any other, and a link carries that choice.
- A landscape is **sound** when every piece on the ground has a tile of grass or bridge to itself. An unsound one is saved, but can't be run, and the news names the first piece at fault. Of two pieces on one tile, that's the later one.
- Any change, even to a name, sends the engine to the start and clears the trail. A card that's no longer offered, or whose condition isn't, leaves the loop. Undo brings it back too, unless the loop has been edited since. Both act on the latest loop, whichever tab wrote it and wherever this tab's engine is. The loop's own undo steps are forgotten when the offer changes.
- The station's sign stays on the map, on the side where it hides least, and a bridge turns to lie along its piece or across its water.
- A copy keeps the title and the station's name. It has no brief, hint or fog, since the workshop can't change those.

**Par** is the length of the maker's best loop. That loop counts only while the landscape is sound, offers all its cards and conditions, and is still crossed by it. With no loop that counts, there's no par, no stars, no link and nothing to bring back, and the next arrival becomes the best, however long. Until then, undoing the change restores them all.

**Sharing.** "Copy link" gives a link of under 2,000 characters that holds the whole landscape and a loop that crosses it at par. Opening it adds a **received** landscape, with the sender's par, no stars and an empty loop. Stars and best loops work as on the twelve, and par never moves. It can be copied or passed on, but not changed. The page never shows the sender's loop, though it isn't encrypted. If the browser won't copy the link, it's shown to be copied by hand.

A link to a landscape that's already received opens that one. If it differs at all, even in name or par, it's a new one, and so is your own landscape if you open its link. A link is refused with a notice, and nothing saved changes, if it's damaged, breaks a rule above, or doesn't carry a loop of exactly par cards that crosses. Whatever follows a `#` in the address is taken for a link. Opened or refused, it leaves the address bar, so a reload doesn't open it again.

**Two tabs.** If another tab changes the open landscape, this one follows at once, even during a run, and forgets its undo steps. If that tab deletes it, this one goes to the first landscape and says so. An edit to a landscape that's out of date is refused with a notice.

**Tabs that add a landscape at the same moment each keep their own,** and stay on it. That holds even if they race for the last place, or open the same link. So there may be more than 30, and then no other is added until there are fewer, and a link may be listed twice, and then either can be deleted. A deletion always wins over another tab's save. If two tabs change one landscape within a few milliseconds, the later save wins.

**Saving.** Made and received landscapes are saved apart from the logbook, so that neither can spoil the other. Each has a key of its own, `landscape/ID`, and one that's deleted leaves an empty `deleted/ID`. Those that an earlier build saved stay together under `shelf`, where that build can still use them, so they count as one landscape when two tabs change them at once. An earlier build doesn't see the newer ones, and leaves them alone. If the browser won't take a change, the page says so, goes on with it, and tries again at the workshop's next save.

**A landscape that can't be read** is left out of the list, takes none of the 30 places, and costs no other. When the page opens it says how many there are, until that's dismissed, and a later notice counts only the new ones. If `shelf` is so damaged that its landscapes can't be told apart, the notice has no number. A tab that's open when the damage is done goes on with the landscape as it had it.

Text that can't be read stays where it is, for a build that can read it. It's also copied when the page opens, and before any save that would replace it, to `unread/ID` or `shelf.unread`. A copy never replaces another: the next gets `.2` after its name, and so on. A build from before Unlay can't read a `shelf` that has the card anywhere on it, and takes a link that offers it for damaged. What such a build has moved to `shelf.unread` is kept, but isn't listed.

## Known limits

- A card that you've picked up can turn into another if a second tab removes an earlier card.
- A station's name in wide letters can put its sign over a house.
- With a tool in hand, a pinch or a swipe on the map paints. On a phone held sideways, the map can hide the tools and Undo.
- What an earlier build moved to `shelf.unread` isn't listed again.
- If two tabs save the same thing within a few milliseconds, the later save wins.

## The rules

Two gaps apply throughout. No proof says that the page never panics, or what happens when it does. And the proofs end where the browser's storage begins: a change that they accept can still be lost if the storage is full, if two tabs save the same thing at once, or if the browser is killed.

Below, **firm ground** is grass, a bridge or the station. The **logbook** holds your progress on the twelve, where a **record** is the fewest cards that you've crossed one with. The **shelf** holds made and received landscapes.

These are **proved** for every railway and every card:

- **Exactly seven pieces exist.** Each of the numbers 1 to 7 is in exactly one place: on the ground, aboard or on the hook. Each straight stays a straight, and each curve a curve.
- **The crane never lifts a piece from under the wheels.** There's always a piece there, and no card but Drive changes it. Lift works exactly when the hook is empty, the crane points behind and there's a piece behind the engine.
- **The engine advances only when the next piece's end matches in position and heading.** The line never has a gap or a kink, and Drive works exactly when the line goes on.
- Lay works exactly when the hook has a piece, the crane points ahead, and the tile at the head of the line is on the map and free of water, trees, houses and track.
- Unlay works exactly when the hook is empty, the crane points ahead and there's a piece ahead of the engine. It takes the head of the line in the shape that it had there. If it's refused, the hook is named before the crane, and the crane before the wheels.
- **After an Unlay, a Lay always works, and leaves the railway exactly as it was.** Nor does Unlay touch a loose piece. Both hold when the track is on firm ground with no piece across another, as it is on any landscape that can be run.
- A loose piece joins the line exactly when the line's head meets either of its ends, and its rails don't move until the crane takes it up.
- A swing is refused exactly when one of the tiles on its side has a tree. Those are the tiles that touch the engine's piece on that side, between its two ends.
- A card that's played makes its own change and no other. A refused card changes nothing, its reason is true, and any tile that it blames is the one at fault.
- Each condition holds exactly when the manual says that it does.

These are **proved** for every loop of one card or more, on any landscape:

- The cards are played by those rules, from top to bottom, lap after lap. One is skipped exactly when its condition doesn't hold.
- The engine is stranded exactly when a card is refused, and nothing is played after that.
- If the line doesn't reach the station at the start, the engine arrives exactly when the line gets there. No card is played after that, and the engine ends up standing in the station.
- No journey goes past the limit on laps. A loop is stopped for getting nowhere only if it has finished the last lap, or is about to repeat an earlier one.
- If the track starts on firm ground, with no piece across another, it stays that way.
- The trail's route is each piece that the engine has stood on, in order. It names a card exactly when the engine is stranded, and that's the refused card, with its lap and its condition.

It's also **proved** that a loop never has more than 14 cards, and that reordering it neither loses nor repeats one. An arrival never loses, worsens or makes up a record, and a record earns the stars given above. Editing a loop changes no record, and no loop that's saved for another landscape.

These are **proved** of best loops on the twelve:

- A best loop that's read from the logbook crosses its landscape, and has at most 14 cards.
- An arrival replaces the best loop exactly when there's none or the new one is shorter, whatever the record is. It leaves the other landscapes' best loops alone, and saving an edit changes none.
- After an arrival with up to 14 of the cards on offer, the best loop is either that one, conditions included, or an earlier one that's at least as short.

That a loop really crosses is checked on every call that puts an arrival in the logbook.

These are **proved** of the workshop:

- Only a sound landscape can be run, and it's played by the rules above, from a start on firm ground. On an unsound one, the piece that's blamed is the first at fault, and the reason is true.
- Painting changes the one tile, unless that's the station's. Moving the station leaves grass behind, and changes no third tile.
- A made landscape has a par and stars exactly when its best loop counts: the landscape is sound, offers the loop's cards and conditions, and is crossed by it.
- A loop that arrives becomes the best exactly when it counts on the landscape as saved, and the old best is longer, missing or no longer counts.
- Changing a landscape keeps its best loop. So changing it back restores par, unless another loop has become the best in between.
- What goes into a link is a sound landscape, with a loop of exactly par cards, all on offer, that crosses it. A link reads back as just what went into it.
- A link that can be read is accepted exactly when it holds such a landscape and loop, and the shelf either has room or has already received it.
- A link that's refused, or already received, leaves the shelf as it was. A new one adds a landscape with the sender's par, an empty loop and no best loop.
- A received landscape can't be changed, and no arrival or edit moves its par.
- Making, receiving, changing, crossing or deleting a landscape, or saving its loop, leaves all the others on the shelf as they were. A tab adds none once it knows of 30.
- What a tab makes of a landscape's saved text depends on that text alone, so one that can't be read neither hides nor changes another. Finding each landscape's text in the browser is only tested.
- A text is only set aside under a key that was just found to be free. That every text which needs it is set aside is only tested.
- A change to a made landscape is accepted exactly when the tab had the latest landscape. An edit to a loop on the shelf is accepted exactly when the tab had the latest landscape and the latest loop. Withdrawing a card also takes it out of a loop that the tab hasn't seen. That Undo brings it back is only tested.

These are **only tested**:

- Which tile lies in each direction, and what ground a chart puts on each tile. The proofs take these as given.
- That each landscape starts with the pieces that its entry in the atlas lists, on firm ground, and no piece across another.
- That the limit is 120 laps, and that a loop is stopped at its first repeat.
- On the twelve, listing the cards on offer, and asking whether a loop crosses. The proofs about best loops take these as given too.
- That the page hands the rules the loop and the landscape that are on the screen, and records an arrival only when there is one. Also pausing, winding, undo, removing a card, picking a condition, where a dragged card lands, reading the edited loop back, the logbook's trip through JSON, offering and bringing back the best loop, and which attempt's trail stays on the map.
- Noticing that another tab has changed the loop. It's proved that an edit to the loop is accepted exactly when no such change is noticed.
- That every landscape can be crossed at par. Par is the length of the loop that the hint leads to, and isn't always the shortest. `app.tests` has loops that beat it: 5 cards for The Orchard, 6 for The Causeway, The Trestle and Twin Woods, and 7 for The Long Way Home.
- In the workshop: turning a design into a map and its track, copying one of the twelve, finding the tiles under the pointer and within the frame, Undo and Redo, and following another tab. Also that the page hands the shelf what's on the screen, and leaves the twelve's progress alone.
- Writing landscapes to the browser, tabs that save at the same moment, and the notice of what can't be read. The tests merge the saves of separate browsers, and links were opened together in real tabs only by hand.
- That the twelve and their copies don't offer Unlay, and that a landscape or link from before that card opens as it did. `legacy.tests` has a shelf and a link that the earlier build wrote.
- That a link is under 2,000 characters, given a site's address of under 500, and that one which is damaged, or breaks a limit such as a name's length, can't be read. Showing a link that the browser won't copy was only tried by hand.
- What's in view without scrolling, at 1366 by 650 and at 390 by 700, with this Chromium's fonts, and that the tray's eight labels are whole. Also held keys, the keys while a choice has the focus, and the notice of an unreadable logbook.
- Everything that's drawn, said and kept in the browser, including the trail's dots, its tag and the outline round an obstacle. The sounds are only tested not to break a run, and nobody has listened to them.

## The code

It's all in `site/src`. Tests and styles sit beside the file that they're for, `helpers.tests` has the solutions, `sight.tests` checks what's in view, `unlay.tests` plays that card on the page, `legacy.tests` opens what an earlier build saved, `damage.tests` spoils what's saved, and `race.tests` has tabs save at the same moment.

| | Files |
|-|-|
| The rules | `grid`, `track`, `land`, `railway`, `cards`, `journey` |
| What their claims hold them to | `rulebook` for a card, `timetable` for a journey |
| The puzzles | `level`, `atlas` |
| The workshop's rules | `design`, `survey`, `shelf`, `link` |
| Plain values for the page | `program`, `playback`, `trail`, `logbook`, `plane`, `shoreline`, `signboard`, `motion` |
| State | `game`, `keys`, `sound` |
| Keeping the shelf in the browser | `storeroom`, `unread` |
| The map | `landscape`, `scenery`, `stock`, `marks` |
| The workshop's views | `catalog`, `workbench`, `easel`, `post` |
| The rest of the page | `app`, `guide`, `editor`, `controls`, `report`, `manual` |

It uses Stet's look, icons, tabs, dialog, tooltips, toasts, shortcuts, extra/sortable, extra/zoomable and extra/undo. A run's result isn't a toast, since it should stay until the loop changes. Nor is the notice of an unreadable logbook, which would sit over the tray or the controls for as long as it stayed. A card's condition is the browser's own `<select>` and not a menu or a combobox, since its choices are a few plain words. The same goes for the workbench's choices. The list of landscapes isn't extra/data_table, since it has at most 30 titles to open and nothing to sort or filter. Painting doesn't use extra/gestures, which reports how far a drag has gone, where a stroke needs each tile from the first press on. Build and Loop are the look's segmented buttons and not tabs, since in one column the desk's parts are spread among the others and make no single panel. The shelf isn't `storage.records`, which loads after the page has opened, where an edit has to be checked at once against what other tabs have saved.
