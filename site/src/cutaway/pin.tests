import ../finds/sites { sites_of }
import ../geology/chain { each_island, volcanoes }
import ./cells { Zoom, frame_for, row_count }

test "at every moment, each find's pin is whole in the picture, and never under its ground" {
  set_time_limit(120s)
  number = each_island()
  island = Island(volcanoes[number])
  for site in sites_of(number, island.today()) {
    for zoom in Zoom.all {
      for step in 0..=island.volcano.age {
        pin = pin_for(site.spot, island, frame_for(site.spot, island, zoom, step), step)
        expect head_radius <= pin.head().1 and pin.tip <= picture_height
        expect head_radius <= pin.x <= picture_width - head_radius
        expect pin.foot.row == row_count - 1 or pin.tip < F64(pin.foot.row)
      }
    }
  }
}
