# Sailing Toward Older Islands

Sail down a chain of seven volcanic islands, with a view that's half above and half below the water. Each is older than the last, so a smoking peak gives way to reefs, coral rings and at last a drowned summit. When the page opens, it simulates each island's whole life, 10,000 years at a time: the volcano sinks at its own pace, ice ages lower and raise the sea, and coral grows toward the light.

    stet run --watch    # serves it at http://127.0.0.1:8080
    stet test           # its page tests need Chromium
    stet release        # writes the site to site/dist

It's written in Stet, whose pages are experimental. It has only been tried in Chromium.

## How to sail

- **Sail** with "Sail on", or pick an island on the chart.
- **Circle and dive** by dragging the sea, or with the arrow keys or the buttons. `?` lists the keys.
- **Follow the hints** to 14 finds, such as terraces and lagoons, and "Look closer" to log each one. The log is kept in your browser.
- **Each entry has a cutaway.** "Watch it form" replays it, and pointing at a layer dates it.
- **"Its past"** winds back the island in front of you, until an atoll is a mountain again.

## The rules

**Coral grows only in shallow, sunlit water.** Proved: every layer of coral was laid wholly under water, and no more than 50 m below that step's waterline. Working out the waterline, from the sinking and the ice ages, is only tested, and so is the fact that reefs do grow.

**Layers always lie in order of age.** Proved: of any two layers in a column, the younger is wholly above the older, and neighbors have no gap between them.

**An island is called an atoll only when living reef surrounds a lagoon, with no volcano above water.** An island is simulated along 12 spokes. Proved, for any moment of its life: it's named an atoll just when its eruptions are over, it isn't a stranded reef, none of its rock is above the sea, and on every spoke open water runs from the middle out to coral that grew in that very step and stands at least 10 m above the deepest ground that this water crosses. So a shoal in the middle doesn't undo a lagoon. Looking up how high the rock stood at a step is only tested.

**No island is called bare while old reef stands dry on it.** A side is stranded when old coral or lagoon sand stands above the sea there, with no living coral seaward of it. Once its eruptions are over, an island is a "Stranded reef" when six or more sides are stranded, or when any side is and no coral lives anywhere. That goes with or without a peak, and comes before every other name, "Atoll" included. The only other island that would get the name is one that has dry land but no peak, and isn't an atoll. That rule is proved for any survey of an island, and so is that no simulated layer stands above the sea on a "Bare volcano". Otherwise, reading a survey's heights and its old coral and sand from the layers is only tested.

**No island is said to be out of the light while any of it is in the light.** A "Drowned island" may still be sunlit, so its sentence blames the cold and doesn't speak of darkness. That's only tested, at every moment of all seven islands.

**A cutaway shows exactly the layers that were simulated.** Proved: a cell of the cutaway holds a layer just when its column has that layer at that height, laid by the moment shown. Choosing the columns and heights, filling in rock, sea and air, and turning cells into pixels are only tested. A cell is 9 m high, or 1 m close up, so a thinner layer can fall between two rows.

**The traveler is never shown inside the ground, today or in the past.** When an island is wound to another moment and she's in its lagoon, or too close to its new slope, she's moved out to open water at once. That she keeps out of the simulated ground is only tested, with random orders and windings at every island. The view adds bumps and islets to that ground, and her lens rides over them. Proved: the terrain is never drawn from a point below the drawn ground. Looking up that ground's height is only tested.

It's also proved that each island is older than the last, and that no two have the same pace of sinking.

The rest is only tested: that the page shows the name that the rule gave, that the chain runs from peak to ring to drowned summit, the figures in the log, and that the hints lead to every find.

## What's scenery

The model is a toy, and the islands are invented. The view stretches heights, moves the islands closer together and fills in the ground between spokes. Valleys, islets, plants and animals are decoration, drawn far larger than life. None of that is in a cutaway.

The terrain is coarse while you move, by as much as your device needs, and sharpens when you stop. On a slow machine with no GPU, moving ran at about 20 frames a second.

## The code

All of it is in site/src.

| Where | What |
|-|-|
| geology/ | The simulation, and the naming of islands |
| finds/ | What there is to find, its story and its cutaway |
| voyage/ | How the traveler moves |
| scene/ | The picture on the 2D canvas. Its terrain is ray cast, as Wasm |
| helm.stet, logbook.stet | The page's state |
| app.stet, views/ | The markup |

It uses Stet's look, icons, dialog, tabs, tooltips, shortcuts and gestures. It leaves extra/zoomable, since the close-up is cut afresh at a finer scale and not enlarged; extra/data_table, since the log's contents are a list of buttons with no columns to sort; and toasts, since a find opens the log itself.
