// Leads the traveler to each find, and marks it when it comes in sight.
import icons { Icon }

import ../finds/search { directions }
import ../finds/sites { Site }
import ../geology/chain { volcanoes }
import ../geology/strata { meter }
import ../helm
import ../logbook
import ../scene/camera { Camera, point_at, stretched }
import ../words { years }
import ./sea

pub view Hint() {
  live words = advice()

  <div class="hint glass" class.under-sail={helm.is_sailing}>
    <p role="status">{@words}</p>

    // This is outside the status, or a screen reader would announce each change of it.
    if helm.is_sailing {
      <p class="chain-age">"The chain here is " <span>"{years(helm.chain_age)} old"</span></p>
    }
  </div>
}

fn advice() -> Text {
  if helm.is_sailing {
    return "Sailing for {volcanoes[helm.voyage.course.island].name}…"
  }

  if helm.steps_ago > 0 { return "This is how it was. Come back to today to explore." }
  if logbook.in_sight is some(site) and not logbook.found.has(site) {
    return "There it is. Look closer."
  }

  if logbook.next_site is some(site) {
    how = if logbook.found.is_empty() { " Drag the sea, or use the arrows." } else { "" }
    return "{site.feature.lure}: {directions(site, helm.voyage.pose).join(" and ")}.{how}"
  }

  missing = logbook.sites.filter(site => not logbook.found.has(site))
  oldest = missing.last() else return "Your log is full. You've followed an island's whole life."
  if oldest.spot.island > helm.nearest { return "You've logged all there is here. Sail on." }
  "There's more to find back at {volcanoes[oldest.spot.island].name}."
}

pub view Marker(site: Site) {
  live is_found = logbook.found.has(site)
  live place = place_of(site, sea.camera)

  <button
    class="marker sunny"
    class.new={not @is_found}
    style.left="{@place.0}px"
    style.top="{@place.1}px"
    on.click={logbook.look_closer()}
  >
    if @is_found {
      <Icon name={icons.book_open}/> {site.feature.title}
    } else {
      <Icon name={icons.search}/> "Look closer"
    }
  </button>
}

// This is over the site, unless that would put it off the screen or under the instruments.
fn place_of(site: Site, camera: Camera) -> (F64, F64) {
  (spot, height) = (site.spot, stretched(-F64(site.depth) / F64(meter)))
  point = point_at(F64(spot.island), F64(spot.bearing()), F64(spot.distance()), height)
  at = camera.below.project(point) else return (camera.width / 2.0, camera.height / 2.0)
  (at.x.clamp(110.0, camera.width - 110.0), at.y.clamp(camera.height * 0.4, camera.height - 220.0))
}
