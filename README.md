# Sailing Toward Older Islands

This web page shows how a volcano becomes an atoll. You play a traveler, who sails down a chain of seven islands with a view that's half above and half below the water. Each island is older than the last, so a smoking peak gives way to reefs, coral rings and at last a drowned summit.

When the page opens, it simulates each island's whole life: the volcano sinks, ice ages lower and raise the sea, and coral grows toward the light. You dive to find what that left behind, and your log pairs each find with a cutaway that shows how it formed.

## Run it

You need Stet, and Node 22.15 or later. Run this in the project's folder:

    stet run --watch

1. Open http://127.0.0.1:8080. You're at Kindling, and the hint begins "Something is hissing: circle left and dive."
2. Press the Left arrow once and the Down arrow twice. In a few seconds you're at "30 m S side", and the hint says "There it is. Look closer."
3. Press F. The log opens at your first find, "Pillow lava", with a cutaway that's captioned "Today · Active volcano".
4. Point at the pin in the cutaway, which reads "Volcanic rock". Then use "Watch it form" to see the volcano rise out of the sea.

These commands check it and ship it:

    stet prove           # proves the claims
    stet test            # runs the tests, which need Chromium
    stet test --scripts  # also resets Chromium's graphics under the built site
    stet release         # writes the site to site/dist

## How to sail

- **Sail** with "Sail on", or pick an island on the chart. Circle and dive by dragging the sea, or with the wheel, the arrow keys or the buttons. `?` lists the keys.
- **Follow the hints** to 14 finds, and use "Look closer" to log each one. The log is kept in your browser.
- **Read a cutaway** by pointing at a layer to date it. The arrow keys do that too, once Tab has reached the picture. They start at the find's pin, and go a cell at a time, or ten with Shift.
- **"Its past"** winds back all the islands together. Its stops are 100,000 years apart, or 10,000 on Kindling. Left and Right move its slider, while Up and Down still rise and dive.
- **"Drill a core"**, or `D`, drills on any side of your island, unless you're under sail or in the past. "Drill here" in the log drills at a find, from anywhere.
- **Read a core** an entry or a moment at a time, beside a curve of the water over it. "Compare with…" sets another beside it, at the same moment.
- **"See it then"** in a core takes you, from anywhere, to its island at the moment that you chose. Each of two cores has its own, which can't be used while that core says "Not yet formed".

## What is proved

Each island is simulated on 12 *sides*. A side is a line of *columns* of ground, 50 m apart, from the island's middle out to sea, and a *spot* is one of those columns. A *moment* is one step of 10,000 years, which can add one layer of coral or sand to a column.

The compiler proves everything in this section, for every input. The proofs cover the simulation and the rules, and not what the page makes of them. They don't rule out a panic, since indexes and sums that can't be proved safe are checked at run time.

### The islands

- **Coral grows only in shallow, sunlit water.** Each layer of it was laid after the eruptions, wholly under water, and no more than 50 m below the sea of its time. The scenery stands no coral on ground that it draws more than 50 m down.
- **Layers always lie in order of age.** In a column, a younger layer is wholly above an older one, neighbors have no gap between them, and the oldest lies right on the rock. Both the light and the order are checked as each layer is laid, and one that would break them is left out.
- **Each island is older than the last, and sinks at its own pace.** No volcano ever rises again, and each age is a whole number of ice ages. All the islands share one sea, which is never above today's or more than 120 m below it.

### Their names

An island is named by what the simulation had made of it at that moment. That goes by every column on all 12 sides, with its rock as it stood then and just the layers laid by then. Here and in a cutaway, coral is *living* just when it grew in that very moment.

- A *peak* is any of the volcano that's above the sea.
- A side has a *lagoon* when any of its living coral stands at least 10 m above some ground nearer the middle.
- A side is *ringed* when open water runs from the middle out to such coral. So a shoal in the middle doesn't undo that.
- A side is *stranded* when old coral or lagoon sand stands above the sea there, with no living coral seaward of it.

The island gets the first name in this table that fits.

| Name | When |
|-|-|
| Active volcano | It's in its first 300,000 years. |
| Stranded reef | Six or more sides are stranded, or any is and no coral lives anywhere. |
| Bare volcano | It has a peak, and no living coral. |
| Fringing reef | It has a peak, and fewer than six sides have a lagoon. |
| Barrier reef | It has a peak of 350 m or more. |
| Last peak | It has a lower peak. |
| Atoll | Every side is ringed. |
| Stranded reef | It has any other dry land. |
| Coral bank | It has any living coral. |
| Drowned island | None of those fits. |

**So an island is called an atoll only when living reef surrounds a lagoon, with no volcano above water.** None is called bare while old reef stands dry on it, or a fringing reef while six or more sides have a lagoon. A name goes by its own moment alone, so it can go back to an earlier one.

### Cutaways

- **A cutaway shows exactly the layers that were simulated.** Each of its cells shows a layer just when its column has that layer at that height, laid by the moment shown. Any other cell is volcano, sea or air, just as they stood then.
- "Whole island" takes in every column of the find's side and the one opposite, from their highest layer to their lowest. "Close up" has the find's column in it, at the height where its ground is today.
- **The pin stands for what's on top at the find,** in any view and at any moment. That's the youngest layer laid there by then, however thin, or else the volcano.

### Cores

- **A core has exactly the layers simulated at its spot,** however thin. They come youngest first, each with the one moment in which it was laid.
- **It accounts for every moment since the eruptions exactly once,** from today back. Each entry is a layer, or a gap in which nothing was laid. For any number of years ago, it gives the entry that has that moment, or else "Still erupting" for the island's first 300,000 years and "Not yet formed" before that.
- **A gap's reason is true of every moment in it.** It's "Dry" just when the ground was above that moment's sea, "Too deep" just when it was more than 50 m below, and otherwise "Sunlit, but nothing grew". Two gaps in a row never have the same reason.
- The water at each moment is measured before that moment's layer, down to the earlier layers, or else to the rock as that moment's cutaway shows it.
- The scale of depth has room for all of each core that's shown, and the curve's scale has room for every moment. Wherever you aim the drill, its slice of the island takes in the ground and the rock there.
- **The log keeps up to 12 cores, in the order drilled,** and never has a spot twice. A spot is refused just when it's new and there are 12, and discarding one leaves the rest in order. The middle counts as a different spot on each side.

### The voyage

- **"See it then" sets a course for the surface at the core's island and bearing, and for exactly the chosen moment.** Sailing there, circling, diving and dragging never change that moment. It takes effect only at that island, once you're no longer under sail, so you see today on the way.
- Setting any other course brings back today, and you're never bound for a lagoon in the past.
- From between two stops of "Its past", a step either way goes to the next stop, and never skips one.
- **The moment that's chosen for drawing each island is the heading's, and is never before that island formed.** One that had formed is left out only in the distance, while the moment is still changing.
- The view is never drawn from inside the bumps and islets that the scenery adds to the ground, given the height that's found for them.

## What is only tested

Nothing in this section is proved. Tests also cover the controls in "How to sail", and that the words, figures and pictures on the screen are the ones that the rules above gave, for the island and moment that you chose.

### The islands and their names

- Reefs do grow, and the chain runs from peak to ring to drowned summit. Tests also check the depth of each ice age, the cone's shape, and how fast lava and rain change it.
- Two Shores is a barrier reef 1.6 million years ago. By 1.5 million years ago its outer reef lies too deep to grow, so it's a fringing reef again for a time.
- **No island is said to be out of the light while any of it is in the light,** at any moment or in any find's story. A "Drowned island" may still be sunlit, so its sentence blames the cold.

### Cutaways and cores

- "Whole island" has the summit in it, and its rows are 9 m apart on all seven islands.
- The pin stands over the find in its color from the key, or at the bottom edge if the ground was below the picture. Pointing at it reads it, and until you move off it, the reading follows the moment and the view.
- A core's curve runs from today on the left. It gives the sunlit 50 m over a quarter of its height, and squeezes what's above and below.
- The curve reads to the meter, or to the centimeter within a meter of the surface or of the 50 m line. Where a layer was laid at that moment, it says that the depth is "before this layer".
- **A drag belongs to the curve, the picture of a core or the drill's slice where it was pressed,** until it's let go. Past either end it gives that end, and a drag that began anywhere else chooses nothing.
- Cores are saved, and a damaged one is dropped alone. They're saved apart from the finds, so if their whole list can't be read, the finds still load.

### The voyage

- The hints lead to every find.
- **The heading's name, stage, age and figures always belong to one island at one moment.** Under sail that's the nearest island today. The running age, as in "The chain here is 600,000 years old", shows only under sail, below "Sailing for…", and a screen reader doesn't announce it.
- "See it then" does bring you there, and the heading and the picture then show that moment. Its button uses its own core, stops any replay, closes the core and the log, leaves your finds and cores alone, and gives the keys back to the sea.
- The slider of "Its past" keeps to its stops, and so does a replay once the eruptions are over.
- The moment counts as changing until 0.6 seconds after the slider or a replay last moved it. The distant islands then return, with their ground and smoke as they were at that moment. The chart always shows today, and so does the view under sail.
- **You're never shown inside the ground, today or in the past.** If winding an island would leave you in its lagoon or too close to its slope, you're moved out to open water at once. Tests check every frame of many voyages, and how high the scenery's bumps are found to be.

### The picture

- The scenery raises no volcano on an atoll. Dry coral, lagoon sand and islets look like pale limestone or the plants on it. Only bare volcano looks like lava, and the two blend where they meet.
- If the browser resets its graphics, every picture comes back by itself, and you keep your place, your moment and whatever is open.
- The controls, the chain's age and the moment in "Its past" fit any window from 320 by 400 or 480 by 280 pixels up. In a small window, a core scrolls under its header.

## Limits

- The model is a toy, and the islands are invented. The view stretches heights, moves the islands closer together and fills in the ground between sides. Valleys, islets, plants and animals are decoration, drawn far larger than life, and none of that is in a cutaway.
- Nothing is simulated beyond 6,350 m from an island's middle. So you can't drill further out, and a young island can end above a deep diver.
- Not every layer gets a cell in a cutaway, so drill a core to see them all. Rows are 9 m apart in "Whole island" and 1 m apart in "Close up", which stops about 200 m below the find. The Sleeper's "Whole island" shows 28% of the layers in its columns. Its "Close up" shows 14%, which is 78% of those that lie within the picture.
- A layer that's thinner than a pixel may not show in the picture of a core, but it's marked there when you step to it.
- The terrain is coarse while you move, by as much as your device needs, and sharpens when you stop. On a slow machine with no GPU, moving ran at about 20 frames a second.
- In a short window, such as 844 by 390, Help opens scrolled to its foot.
- With forced colors, the key of a cutaway or a core has no swatches.
- Stet's pages are experimental, and this one has only been tried in Chromium.

## The code

The code is in site/src. Its comments call the traveler "she".

| Where | What it holds |
|-|-|
| geology/ | The simulation, and the naming of islands |
| finds/ | What there is to find, the way to it and its story |
| cutaway/ | A cutaway's cells, and how they're painted and read |
| cores/ | What a core holds, how it's worded and scaled, and which are kept |
| voyage/ | What each order does, and how the traveler moves |
| scene/ | The picture on the 2D canvas, whose terrain is ray cast as Wasm |
| helm.stet, logbook.stet, drilling.stet | The page's state |
| graphics.stet | The signal that the browser has wiped its canvases |
| app.stet, views/ | The markup |

The tests of x.stet are in x.tests. Those that span several views are in layout.tests, views/dragging.tests and views/see_it_then.tests, and the page tests share the helpers in browsing.tests. The scripts that reset the browser's graphics are in test/, at the project's top.

The page uses Stet's look, icons, dialog, tabs, toasts, tooltips, shortcuts and gestures. It leaves out these parts:

- It needs no extra/zoomable, since the close-up is cut afresh at a finer scale and not enlarged.
- It needs no extra/data_table, since the log's lists have no columns to sort, and a core is read an entry at a time.
- It needs no extra/panes, since two cores share one scale and have no divider to move.
- Drags in a core and on the drill's slice don't use gestures, which holds back a drag's first pixels, when one pixel of a curve can be several moments.
