// Which tab is open, and which band is being worked on.
import ../rules/highlight { Highlight, last_band_of }
import ../rules/design { Band, BandId, Fill, Slot }
import ./player
import ./studio

pub table Tab | title: Str {
  start       | "Start"
  bands       | "Bands"
  dyes        | "Dyes"
  guide       | "Guide"
}

pub var tab = Tab.start

var last_highlight = last_band_of(studio.design)

// That band may have been removed or undone since. Then another takes its place, for good.
live highlight = @last_highlight.following(studio.design)

task keep_highlight {
  restart on studio.design

  @last_highlight = @highlight
}

pub live place = studio.design.bands.find_where(it => it.id == @highlight.id)
  else panic("the highlight is in the list")

pub live band = studio.design.bands[@place]

var chosen_slot = Slot.first

// A ribbon has only its first fill.
pub live slot = if @band.cut == :ribbon { Slot.first } else { @chosen_slot }
pub live fill = @band.fill(@slot)

pub fn open(next: Tab) { @tab = next }

pub fn choose(id: BandId, slot_in_band: Slot = :first) {
  @last_highlight = Highlight { id, is_hers: true, among: studio.design.bands }
  @chosen_slot = slot_in_band
}

// The other bands are dimmed while this runs, to show which one was chosen.
pub action point_out(id: BandId, slot_in_band: Slot) {
  restart if running

  choose(id, slot_in_band: slot_in_band)
  open(:bands)
  player.show_finished_egg()
  await sleep(700ms)
}

pub fn replace_band(next: Band) { studio.replace_design(studio.design.with_band(next)) }

pub fn slide_band(next: Band) { studio.slide_to(studio.design.with_band(next)) }

pub fn change_fill(make_change: fn(edit Fill)) {
  var next = copy @band
  make_change(edit next.fill(@slot))
  replace_band(next)
}

// The new band goes below the chosen one, unless that would push it out of the middle of the egg.
pub fn add_band() {
  is_middle = studio.design.is_mirrored and @place == studio.design.bands.size - 1
  near = @band.first
  first = Fill { motif: :teeth, ground: near.main, main: near.ground, accent: near.accent }
  new_band = Band { height: 6, first, second: Fill { ..near, motif: :dot } }

  var next = copy studio.design
  id = next.add_band(if is_middle { @place } else { @place + 1 }, new_band) else return
  studio.replace_design(next)
  choose(id)
}

pub fn remove_band() {
  (id, above) = (@band.id, studio.design.bands[max(@place - 1, 0)].id)
  var next = copy studio.design
  next.remove_band(id)
  studio.replace_design(next)
  choose(if above == id { studio.design.bands[0].id } else { above })
}
