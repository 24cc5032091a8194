# Sailing Toward Older Islands

Sail down a chain of seven volcanic islands, with a view that's half above and half below the water. Each is older than the last, so a smoking peak gives way to reefs, coral rings and at last a drowned summit. When the page opens, it simulates each island's whole life, 10,000 years at a time: the volcano sinks at its own pace, ice ages lower and raise the sea, and coral grows toward the light.

    stet run --watch    # serves it at http://127.0.0.1:8080
    stet test           # its page tests need Chromium
    stet test --scripts # also resets Chromium's graphics under the built site
    stet release        # writes the site to site/dist

It's written in Stet, whose pages are experimental. It has only been tried in Chromium.

## How to sail

- **Sail** with "Sail on", or pick an island on the chart. The chain's age runs by on the way.
- **Circle and dive** by dragging the sea, or with the arrow keys or the buttons. `?` lists the keys.
- **Follow the hints** to 14 finds, such as terraces and lagoons, and "Look closer" to log each one. The log is kept in your browser.
- **Each entry has a cutaway.** "Watch it form" replays it, and pointing at a layer dates it. So do the arrow keys, once Tab has reached the picture. They start at the find's pin, then go a cell at a time, or ten with Shift.
- **"Its past"** winds back the island in front of you, and the others with it, until an atoll is a mountain again. Its stops are 100,000 years apart, or 10,000 on Kindling. From between two, the left and right arrow keys go to the next stop that way, and a replay goes on by the stops once the eruptions are over. Up and down still rise and dive.
- **"Drill a core"**, or `D`, drills on any of an island's 12 sides, up to 6,350 m from its middle. It can't be used under sail or in the past. "Drill here" in the log drills at a find, from anywhere.
- **Read a core** an entry or a moment at a time, beside a curve of the water over it. The log keeps 12. Open one, and "Compare with…" sets another beside it.
- **"See it then"** in a core takes her, from anywhere, to the surface at its island and bearing, at the moment chosen in it. Each of two cores has its own, which can't be used while that core says "Not yet formed".

## The rules

Each island is simulated on 12 *sides*. A side is a line of *columns* of ground, 50 m apart, from the island's middle out to sea. A *moment* is one step of 10,000 years, and can add one layer of coral or sand to a column.

**The proofs cover the simulation and the rules, and not what the page makes of them.** So for every rule below, it's only tested that the words, figures and pictures on the screen are the ones that the rule gave, for the island and moment that you chose, and that the pointer and the keys do what they say. No proof rules out a panic, either. Indexes and sums that the compiler can't prove safe are checked at run time.

### The islands

**Coral grows only in shallow, sunlit water.** Proved: every layer of coral was laid after the eruptions, wholly under water, and no more than 50 m below the sea of its time. Each layer is checked as it's laid, and one that would break the rule is left out. It's also proved that the scenery stands no coral on ground that it draws more than 50 m down. That reefs do grow is only tested.

**Layers always lie in order of age.** Proved: of any two layers in a column, the younger is wholly above the older, neighbors have no gap between them, and the oldest lies right on the rock. The order too is checked as each layer is laid.

**Each island is older than the last, and sinks at its own pace.** That's proved, and so is that no volcano ever rises again, and that each age is a whole number of ice ages. All the islands are proved to share one sea, which is never above today's or more than 120 m below it. The depth of each ice age, the cone's shape, and how fast lava and rain change it are only tested. So is that the chain runs from peak to ring to drowned summit.

### Their names

**An island is named by what the simulation had made of it at that moment.** Proved: the name goes by every column on all 12 sides, with its rock as it stood then and just the layers laid by then. Coral counts as living just when it grew in that very moment.

**An island is called an atoll only when living reef surrounds a lagoon, with no volcano above water.** Proved: it's an "Atoll" just when all of these hold.

- Its eruptions are over, and it isn't a stranded reef.
- None of its volcano is above the sea.
- On every side, open water runs from the middle out to living coral, which stands at least 10 m above the deepest ground on the way. So a shoal in the middle doesn't undo a lagoon.

That the scenery raises no volcano on an atoll is only tested.

**No island is called bare while old reef stands dry on it.** That's proved, and so is the rule for a "Stranded reef". A side is stranded when old coral or lagoon sand stands above the sea there, with no living coral seaward of it. Once its eruptions are over, an island gets the name when six or more sides are stranded, or when any side is and no coral lives anywhere. That goes with or without a peak, and comes before every other name, "Atoll" included. An island that has dry land but no peak, and isn't an atoll, gets the name too.

**Every other name has its rule too, and each is proved.** An island is an "Active volcano" for its first 300,000 years. After that, if it isn't stranded, it gets each of these names just when the table says. A peak is any of the volcano that's above the sea. A side has a lagoon when any of its living coral, not only the highest, stands at least 10 m above some ground nearer the middle.

| Name | Above the sea | Living coral | Also |
|-|-|-|-|
| Bare volcano | A peak | None | |
| Fringing reef | A peak | Some | Fewer than six sides have a lagoon |
| Barrier reef | A peak of 350 m or more | Some | Six or more sides have a lagoon |
| Last peak | A peak under 350 m | Some | Six or more sides have a lagoon |
| Coral bank | Nothing | Some | It isn't an atoll |
| Drowned island | Nothing | None | |

A name goes by its own moment alone, so an island can go back from "Barrier reef" to "Fringing reef". Two Shores is a barrier reef 1.6 million years ago. By 1.5 million years ago its outer reef lies too deep to grow, and coral lives only by the shore, so it's a fringing reef again for a time.

**No island is called a fringing reef while living reef has a lagoon behind it on six or more sides.** That's proved of the simulated layers, for any moment of its life.

**The name, stage, age and figures in the heading always belong to one island at one moment.** Under sail that's the nearest island today, so they all change together. The running age stands apart, under "Sailing for…", as "The chain here is 600,000 years old". It shows only while she sails, and is kept out of the line that a screen reader announces. All of this is only tested.

**No island is said to be out of the light while any of it is in the light.** A "Drowned island" may still be sunlit, so its sentence blames the cold and doesn't speak of darkness. That's only tested, at every moment of all seven islands, and in the story of each find.

### Cutaways

**A cutaway shows exactly the layers that were simulated.** It's a grid of cells, and each shows what's at one height in one column. Every cell is proved to be right, but not every layer gets a cell. These are proved:

- A cell shows a layer just when its column has that layer at that height, laid by the moment shown.
- Any other cell is volcano, sea or air, just as they stood at that moment.
- A layer counts as "Living coral" just when it's coral that grew in the moment shown.
- "Whole island" takes in every column of the find's side and the one opposite, from their highest layer to their lowest.
- "Close up" has the find's column in it, at the height where its ground is today.

Layers are left out in two ways. Rows are 9 m apart in "Whole island" and 1 m apart in "Close up", so a thinner layer can fall between two. And "Close up" stops about 200 m below the find. The Sleeper's "Whole island" shows 28% of the layers in its columns. Its "Close up" shows 14%, which is 78% of those that lie within the picture. To see every layer, drill a core.

That the summit is in the picture, and that the rows of "Whole island" are 9 m apart on all seven islands, is only tested.

**A cutaway's pin always tells what's on top at the find.** Proved, for any view and moment: it stands for the youngest layer laid there by then, however thin, or else for the volcano. It has that color from the key, and the first arrow press or pointing at it reads it. Until she moves off the pin, the reading follows the moment and the view. If the ground was below the picture at that moment, the pin stays at the bottom edge. Its place, color and reading are only tested.

### Cores

**A core has exactly the layers simulated at its spot, however thin, in order of age.** Proved, for every spot: its layers are those of that column, youngest first, and each has the one moment in which it was laid.

**A core accounts for every moment since the eruptions exactly once, and no gap's reason is false for any moment in it.** Each of its entries is a layer, or a gap in which nothing was laid. These are proved:

- Its entries run from today back to the first moment after the eruptions, and each moment is in just one.
- Nothing was laid in any moment of a gap. It's "Dry" just when the ground was above that moment's sea, "Too deep" just when it was more than 50 m below, and otherwise "Sunlit, but nothing grew". Two gaps in a row never have the same reason.
- The water at each moment is measured before that moment's layer: down to the earlier layers, or where there are none, to the rock as that moment's cutaway shows it.
- For any number of years ago, a core gives the entry that has that moment. Otherwise it's "Still erupting" for the island's first 300,000 years, and "Not yet formed" before that.
- The scale of depth has room for all of each core that's shown, and the curve's scale for every moment. Wherever she aims the drill, its slice of the island takes in the ground and the rock there.

It's only tested that two cores are read at the same moment, that "Drill here" is at its find, and that "Drill a core" can't be used under sail or in the past.

A layer that's thinner than a pixel may not show in the picture, but it's marked there when she steps to it. The curve runs from today on the left, and gives the sunlit 50 m over a quarter of its height, so what's above and below that band is squeezed. Its reading is to the meter, or to the centimeter within a meter of the surface or of the 50 m line. Where a layer was laid at that moment, it says that the depth is "before this layer".

**A drag chooses a moment only from where it began.** It belongs to the curve or the picture of a core where it was pressed, until it's let go, and past either end it gives that end. A drag that began anywhere else chooses no moment. The drill's slice follows a drag in the same way. This is only tested.

**The log keeps up to 12 cores, in the order drilled.** Proved: it never has more than 12, or a spot twice. A spot is refused just when it's new and there are 12. A new one goes last, and discarding one leaves the rest in order. Each side is simulated by itself, so the middle counts as a different spot at each bearing. Saving is only tested, as is that a damaged core is dropped alone. Cores are saved apart from the finds, so if their whole list can't be read, the finds still load.

### The voyage

**"See it then" brings her to the core's own island at exactly the moment that she chose.** From another island she sails there, as with "Go there". She sees today on the way, and the island is wound back as she arrives. Setting another course on the way gives that moment up. These are proved:

- Given a core's spot and a moment, she's bound for the surface at that island and bearing, and for just that moment.
- Sailing there, circling, diving and dragging never change that moment.
- The moment takes effect only at that island, once she's no longer under sail, and never at one that she passes.
- From between two stops of "Its past", a step either way goes to the next stop, and never skips one.

The rest is only tested: that she does arrive, that the heading and the picture then show the island as it was at that moment, and that the slider and the replay keep to the stops. So is the button itself, which uses its own core and the marked moment, stops any replay, closes the core and the log, leaves her finds and cores alone, and gives the keys back to the sea.

**The view never shows an island before it formed, or as it was at another moment than the heading's.** That's proved of the moment that's chosen for each island. So is that one which had formed is left out only in the distance, while the moment counts as changing. That lasts until 0.6 seconds after the slider or a replay last moved it, and it's only tested that the islands then return, and that their ground and smoke are drawn for the chosen moment. The chart always shows today, and so does the view under sail.

**The traveler is never shown inside the ground, today or in the past.** If winding an island would leave her in its lagoon or too close to its slope, she's moved out to open water at once. That she keeps out of the simulated ground is only tested, in every frame of many voyages, both random and chosen. Three parts are proved:

- Setting a course brings back today, unless it's by "See it then".
- She's never bound for a lagoon in the past.
- The scenery adds bumps and islets to the ground, and the view is never drawn from inside them. Finding how high they are is only tested.

It's only tested that the hints lead to every find, and that the controls, the chain's age and the moment in "Its past" fit a window from 320 by 400 or 480 by 280 pixels up. In a small window, a core scrolls under its header.

## What's scenery

The model is a toy, and the islands are invented. The view stretches heights, moves the islands closer together and fills in the ground between sides. Valleys, islets, plants and animals are decoration, drawn far larger than life. None of that is in a cutaway.

Dry coral and lagoon sand look like pale limestone or the plants on it, and so do islets. Only bare volcano looks like lava, and the two blend where they meet. That's only tested.

If the browser resets its graphics, every picture comes back by itself, as it was, and she keeps her place, her moment and whatever is open. That's only tested, by restarting Chromium's GPU process under the built site.

The terrain is coarse while you move, by as much as your device needs, and sharpens when you stop. On a slow machine with no GPU, moving ran at about 20 frames a second.

## Limits

- Nothing is simulated beyond 6,350 m from an island's middle, so a young island can end above a deep diver.
- In a short window, such as 844 by 390, Help opens scrolled to its foot.
- With forced colors, the key of a cutaway or a core has no swatches.

## The code

All of it is in site/src, apart from the scripts in test/ that reset the browser's graphics.

| Where | What |
|-|-|
| geology/ | The simulation, and the naming of islands |
| finds/ | What there is to find, its story, and its cutaway and how that's read |
| cores/ | What a core holds, how it's worded and scaled, and which are kept |
| voyage/ | What each order does, and how the traveler moves |
| scene/ | The picture on the 2D canvas. Its terrain is ray cast, as Wasm |
| helm.stet, logbook.stet, drilling.stet | The page's state |
| graphics.stet | Tells whatever keeps a picture that the browser has wiped it |
| app.stet, views/ | The markup |

It uses Stet's look, icons, dialog, tabs, toasts, tooltips, shortcuts and gestures. It leaves extra/zoomable, since the close-up is cut afresh at a finer scale and not enlarged; extra/data_table, since the log's finds and cores are lists of buttons with no columns to sort, and a core is read an entry at a time; and extra/panes, since two cores share one scale and have no divider to move. Drags in a core and on the drill's slice don't use gestures, which holds back a drag's first pixels, when one pixel of a curve can be several moments.
