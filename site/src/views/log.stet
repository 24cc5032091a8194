// The traveler's log, which has an entry for each find, and keeps her cores.
import icons { Icon }
import widgets/dialog
import ./cutaway { Cutaway }

import ../cores/rack { most_cores }
import ../cores/wording { name_of }
import ../drilling
import ../finds/sites { Site }
import ../finds/story { story }
import ../geology/chain { volcanoes }
import ../helm
import ../logbook
import ../words { compass_point, meters }

pub view Log() {
  <dialog.Sheet
    side={:right}
    class="log paper"
    aria-label="The traveler's log"
    on.close={logbook.close()}
  >
    <header id="log-top">
      <h2>"The traveler's log"</h2>
      <button class="icon ghost" aria-label="Close the log" on.click={logbook.close()}>
        <Icon name={icons.x}/>
      </button>
    </header>
    if logbook.entry is some(site) {
      <Entry site={site} key={site.id}/>
    } else {
      <p class="story">
        if drilling.kept.is_empty() { "The pages are blank." } else { "You have no finds yet." }
        " Circle an island and dive, and look closer at what you find."
      </p>
    }
    <Contents/>
    <Cores/>
    if not logbook.found.is_empty() or not drilling.kept.is_empty() {
      <button class="ghost small" on.click={await ask_to_start_over()}>"Start a new log"</button>
    }
  </dialog.Sheet>
}

fn ask_to_start_over() {
  if await dialog.confirm(
    "Erase every find and every core, and start again?",
    accept: "Erase",
    is_destructive: true,
  ) {
    logbook.start_over()
  }
}

view Entry(site: Site) {
  live compass = compass_point(F64(site.spot.bearing()))

  <article>
    <h3>{site.feature.title}</h3>
    <p class="whereabouts">
      <span>"{volcanoes[site.spot.island].name}, {@compass} side, {meters(site.depth)} down"</span>
      <button class="link" on.click={logbook.return_to(site)}>"Go there"</button>
      <button class="link" on.click={drilling.drill_at(site.spot)}>"Drill here"</button>
    </p>
    <p class="story">{story(site, helm.islands[site.spot.island])}</p>
    <Cutaway spot={site.spot}/>
  </article>
}

view Contents() {
  <ol class="contents" aria-label="Finds">
    for island, volcano in volcanoes key island {
      <li>
        <span class="island">{volcano.name}</span>
        for site in logbook.sites.filter(it => it.spot.island == island) {
          if logbook.found.has(site) {
            <button
              class="small"
              aria-label="{site.feature.title} at {volcano.name}"
              aria-pressed={logbook.entry == site}
              on.click={
                logbook.turn_to(site)
                Window.scroll_into_view("log-top")
              }
            >
              {site.feature.title}
            </button>
          } else {
            <span class="unfound" role="img" aria-label="Not found yet">"?"</span>
          }
        }
      </li>
    }
  </ol>
}

view Cores() {
  <section class="cores" aria-label="Cores" tabindex="-1">
    <h2>"Cores {drilling.kept.size}/{most_cores}"</h2>
    <p>
      "The cores that you drill are kept here. Open one to read it, or to compare it with another."
    </p>
    <ol>
      for spot in drilling.kept key name_of(spot) {
        <li>
          <button class="link" on.click={drilling.open(spot)}>{name_of(spot)}</button>

          // The second half of a double click would land on the next core's button.
          <button
            class="ghost small"
            aria-label="Discard {name_of(spot)}"
            on.click={if event.click_count <= 1 { drilling.discard(spot) }}
          >
            "Discard"
          </button>
        </li>
      }
    </ol>
  </section>
}
