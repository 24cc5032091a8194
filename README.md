# Sailing Toward Older Islands

Sail down a chain of seven volcanic islands, with a view that's half above and half below the water. Each is older than the last, so a smoking peak gives way to reefs, coral rings and at last a drowned summit. When the page opens, it simulates each island's whole life, 10,000 years at a time: the volcano sinks at its own pace, ice ages lower and raise the sea, and coral grows toward the light.

    stet run --watch    # serves it at http://127.0.0.1:8080
    stet test           # its page tests need Chromium
    stet release        # writes the site to site/dist

It's written in Stet, whose pages are experimental. It has only been tried in Chromium.

## How to sail

- **Sail** with "Sail on", or pick an island on the chart. The chain's age runs by on the way.
- **Circle and dive** by dragging the sea, or with the arrow keys or the buttons. `?` lists the keys.
- **Follow the hints** to 14 finds, such as terraces and lagoons, and "Look closer" to log each one. The log is kept in your browser.
- **Each entry has a cutaway.** "Watch it form" replays it, and pointing at a layer dates it. So do the arrow keys, once Tab has reached the picture. They start at the find, and go ten cells at a time with Shift.
- **"Its past"** winds back the island in front of you, until an atoll is a mountain again. Its stops are 100,000 years apart, or 10,000 on Kindling. From between two, the left and right arrow keys go to the next stop that way, and a replay goes on by the stops once the eruptions are over. Up and down still rise and dive.
- **"Drill a core"**, or `D`, drills on any of an island's 12 sides, up to 6,350 m from its middle. It can't be used under sail or in the past. "Drill here" in the log drills at a find, from anywhere.
- **Read a core** an entry or a moment at a time, beside a curve of the water over it. The log keeps 12. Open one, and "Compare with…" sets another beside it.
- **"See it then"** in a core takes her, from anywhere, to the surface at its island and bearing, at the moment chosen in it. Each of two cores has its own, which can't be used while that core says "Not yet formed".

## The rules

**Coral grows only in shallow, sunlit water.** Proved: every layer of coral was laid after the eruptions, wholly under water, and no more than 50 m below that step's waterline. That's because each layer is checked as it's laid, and one that would break the rule is left out. It's also proved that the scenery stands no coral on ground that it draws more than 50 m down. The waterline is proved to be how far the volcano has sunk, less the drop of the sea at that time. A volcano sinks by its own settling and pace, and never rises. The sea is never above today's or more than 120 m below it. The depth of each ice age within those limits is only tested, and so is the fact that reefs do grow.

**Layers always lie in order of age.** Proved: of any two layers in a column, the younger is wholly above the older, neighbors have no gap between them, and the oldest lies right on the rock. The order too is checked as each layer is laid.

**An island is named by its survey,** which sounds every column along 12 spokes. Proved, for any moment of its life: a sounding's rock is as high as the simulation left it at that step. Its ground is the top of the youngest layer laid by then, or else that rock. It's covered by bare rock, sand or coral accordingly, and coral is living just when it grew in that very step. The cone's shape and how fast lava and rain change it are only tested.

**An island is called an atoll only when living reef surrounds a lagoon, with no volcano above water.** Proved: it's named an atoll just when its eruptions are over, it isn't a stranded reef, none of its rock is above the sea, and on every spoke open water runs from the middle out to living coral that stands at least 10 m above the deepest ground that this water crosses. So a shoal in the middle doesn't undo a lagoon.

**No island is called bare while old reef stands dry on it.** A side is stranded when old coral or lagoon sand stands above the sea there, with no living coral seaward of it. Once its eruptions are over, an island is a "Stranded reef" when six or more sides are stranded, or when any side is and no coral lives anywhere. That goes with or without a peak, and comes before every other name, "Atoll" included. The only other island that would get the name is one that has dry land but no peak, and isn't an atoll. That rule is proved, and so is that no simulated layer stands above the sea on a "Bare volcano".

**Every other name has its rule too.** An island is an "Active volcano" for its first 300,000 years. After that, if it isn't stranded, it's proved to get each of these names just when the table says. A peak is any rock above the sea. A side has a lagoon when any of its living coral stands at least 10 m above some ground nearer the middle. It needn't be the side's highest.

| Name | Above the sea | Living coral | Also |
|-|-|-|-|
| Bare volcano | A peak | None | |
| Fringing reef | A peak | Some | Fewer than six sides have a lagoon |
| Barrier reef | A peak of 350 m or more | Some | Six or more sides have a lagoon |
| Last peak | A peak under 350 m | Some | Six or more sides have a lagoon |
| Coral bank | Nothing | Some | It isn't an atoll |
| Drowned island | Nothing | None | |

A name goes by its own moment alone, so an island can go back from "Barrier reef" to "Fringing reef". Two Shores is a barrier reef 1.6 million years ago. By 1.5 million years ago its outer reef lies too deep to grow, and coral lives only by the shore, so it's a fringing reef again for a time.

**No island is called a fringing reef while living reef has a lagoon behind it on six or more sides.** That's proved of the simulated layers, for any moment of its life.

**The name, stage, age and figures in the heading always belong to one island at one moment.** Under sail that's the nearest island today, so they all change together. The running age stands apart, under "Sailing for…", as "The chain here is 600,000 years old". It shows only while she sails, and is kept out of the line that a screen reader announces. All of this is only tested, the heading by comparing it with the simulation in each frame of random voyages and windings.

**No island is said to be out of the light while any of it is in the light.** A "Drowned island" may still be sunlit, so its sentence blames the cold and doesn't speak of darkness. That's only tested, at every moment of all seven islands, and in the story of each find.

**A cutaway shows exactly the layers that were simulated.** These are proved:

- A cell holds a layer just when its column has that layer at that height, laid by the moment shown.
- Any other cell is rock up to where the rock stood then, sea up to that step's waterline, and air above. So it agrees with the survey that names the caption.
- "Whole island" takes in every column of the find's spoke and the one opposite, and cuts off none of their layers. "Close up" has the find's column in it, at the height where its ground is today.
- A layer gets the ink for "Living coral" just when it's coral that grew in the step shown.

Turning inks into pixels is only tested, by reading every pixel back by the key, for each find at three moments. So is that the page shows the moment that you chose, that the summit is in the frame, that the shading is as its note says, that the keys read what the pointer does, and that a cell is 9 m high on all seven islands. It's 1 m close up.

That's a limit on what a cutaway shows: a layer that's thinner than a row can fall between two rows, and on an old island many do. The Sleeper's "Whole island" shows 28% of the layers in its columns, and its "Close up" 78%.

**A core has exactly the layers simulated at its spot, however thin, in order of age.** Proved, for every spot: its layers are those of that column, youngest first, and each has the one moment in which it was laid.

**A core accounts for every moment since the eruptions exactly once, and no gap's reason is false for any moment in it.** These are proved:

- Its entries run from today back to the first moment after the eruptions, and each moment is in just one.
- Nothing was laid in any moment of a gap. It's "Dry" just when the ground was above that moment's sea, "Too deep" just when it was more than 50 m below, and otherwise "Sunlit, but nothing grew". Two gaps in a row never have the same reason.
- The water at each moment is measured to the top of the layers from earlier moments. Where there are none, it's measured to the rock as the cutaway shows it at that moment, after that moment's rain.
- For any number of years ago, a core gives the entry that has that moment. Otherwise it's "Still erupting" for the island's first 300,000 years, and "Not yet formed" before that.
- The scale of depth takes in the ground and the rock of each core that's shown, and the curve's scale takes in every moment. The slice has the ground and the rock in its frame wherever she aims.

What the page makes of a core is only tested: its words, counts and figures, its pictures, what the pointer and the keys choose, and that two cores are read at the same moment. So is that "Drill here" is at its find, and that "Drill a core" can't be used under sail or in the past.

A layer that's thinner than a pixel may not show in the picture, but it's marked there when she steps to it. The curve runs from today on the left, and gives the sunlit 50 m over a quarter of its height, so what's above and below that band is squeezed. Its reading is to the meter, or to the centimeter within a meter of the surface or of the 50 m line. Where a layer was laid at that moment, it says that the depth is "before this layer".

**"See it then" brings her to the core's own island at exactly the moment that she chose.** From another island she sails there, as with "Go there". She sees today on the way, and the island is wound back as she arrives. Setting another course on the way gives that moment up. These are proved:

- It sets her course for the surface at that island and bearing, and for just the moment that it's given.
- Whenever she isn't under sail, the nearest island is the one that her course is for, and it's wound back to just that moment. No island that she passes is wound back.
- Sailing there, circling, diving and dragging never change the moment.

That she does arrive is only tested, from random states to random sides and moments of all seven islands. So is all that the page does: that the button hands on its own core and the moment that's marked, stops any replay, closes the core and the log, leaves her finds and cores alone, and gives the keys back to the sea. The rule for the next stop of "Its past" is proved never to skip one, but that the slider and the replay follow it is only tested.

**The log keeps up to 12 cores, in the order drilled.** Proved of its list: it never has more than 12, or a spot twice. A spot is refused just when it's new and there are 12. A new one goes last, and discarding one leaves the rest in order. Each side is simulated by itself, so the middle counts as a different spot at each bearing. Saving is only tested, as is that a damaged core is dropped alone. Cores are saved apart from the finds, so if their whole list can't be read, the finds still load.

**The traveler is never shown inside the ground, today or in the past.** When an island is wound to another moment and she's in its lagoon, or too close to its new slope, she's moved out to open water at once. That she keeps out of the simulated ground is only tested. The tests run the helm's own rules, and measure her against all seven islands after each frame: with random orders, drags and windings, from every find to every other, round each lagoon, and away from islands that are wound back. Proved: setting a course brings back today, unless it's by "See it then", and she's never bound for a lagoon in the past. The view adds bumps and islets to the ground, and her lens rides over them. Proved: the terrain is never drawn from a point below the drawn ground. Looking up that ground's height is only tested.

It's also proved that each island is older than the last, that each age is a whole number of ice ages, and that no two have the same pace of sinking.

The rest is only tested: that the page shows the name that the rule gave, that the chain runs from peak to ring to drowned summit, that the scenery raises no volcano on an atoll, the figures in the log, that each order and sideways drag moves her as it says, that the hints lead to every find, and that the controls, the chain's age and the moment in "Its past" fit a window from 320 by 400 or 480 by 280 pixels up. In a small window, a core scrolls under its header.

A proof is about calls that return, so none rules out a panic. Indexes and sums that the compiler can't prove safe are checked at run time.

## What's scenery

The model is a toy, and the islands are invented. The view stretches heights, moves the islands closer together and fills in the ground between spokes. Valleys, islets, plants and animals are decoration, drawn far larger than life. None of that is in a cutaway.

The terrain is coarse while you move, by as much as your device needs, and sharpens when you stop. On a slow machine with no GPU, moving ran at about 20 frames a second.

## The code

All of it is in site/src.

| Where | What |
|-|-|
| geology/ | The simulation, and the naming of islands |
| finds/ | What there is to find, its story, and its cutaway and how that's read |
| cores/ | What a core holds, how it's worded and scaled, and which are kept |
| voyage/ | What each order does, and how the traveler moves |
| scene/ | The picture on the 2D canvas. Its terrain is ray cast, as Wasm |
| helm.stet, logbook.stet, drilling.stet | The page's state |
| app.stet, views/ | The markup |

It uses Stet's look, icons, dialog, tabs, toasts, tooltips, shortcuts and gestures. It leaves extra/zoomable, since the close-up is cut afresh at a finer scale and not enlarged; extra/data_table, since the log's finds and cores are lists of buttons with no columns to sort, and a core is read an entry at a time; and extra/panes, since two cores share one scale and have no divider to move.
