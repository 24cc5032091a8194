// What the traveler has found, which is kept in the browser, and what she might find next.
import json { Json }
import storage

import ./drilling
import ./finds/search { directions, viewpoint }
import ./finds/sites { Site, sites_of }
import ./geology/chain { island_count }
import ./geology/spot { Spot }
import ./helm

data Saved { found: List<Text> = [] }
Saved is Json

live saved = storage.slot("log", Saved {})

pub live sites = all_sites()
pub live found = @sites.filter(site => @saved.value.found.has(site.id))
live sites_here = @sites.filter(site => site.spot.island == helm.nearest)

// She's led to an island's sites from the shallowest down.
pub live next_site = @sites_here.filter(site => not @found.has(site)).min_by(site => site.depth)

pub live in_sight = @sites_here.first_where(
  site => not helm.is_sailing
    and helm.steps_ago == 0
    and directions(site, helm.voyage.pose).is_empty()
)

pub var is_open = false
var chosen = ""

// The entry that the log is open at.
pub live entry = @found.first_where(site => site.id == @chosen) else @found.last()

fn all_sites() -> List<Site> {
  var all = List<Site>()
  for island in 0..island_count { all.append(sites_of(island, helm.surveys[island])) }
  all
}

// She swims up to whatever is in sight, and writes it in the log if it's new.
pub fn look_closer() {
  site = @in_sight else return
  @saved.change(log => if not log.found.has(site.id) { log.found.push(site.id) })
  helm.steer(viewpoint(site))
  turn_to(site)
  open()
}

pub fn turn_to(site: Site) { @chosen = site.id }

pub fn open() { @is_open = true }

pub fn close() { @is_open = false }

pub fn return_to(site: Site) {
  helm.steer(viewpoint(site))
  close()
}

pub fn see_then(spot: Spot, steps_ago: Int) {
  helm.see_then(spot, steps_ago)
  drilling.close()
  close()

  // The focus might otherwise go back to "Its past", where the arrow keys would lose her moment.
  Window.focus("sea")
}

pub fn start_over() {
  @saved.set(Saved {})
  drilling.discard_all()
  helm.sail_to(0)
  close()
}
