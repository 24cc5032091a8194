// A core, or two side by side, to be read an entry or a moment at a time.
import icons { Icon }
import widgets/dialog
import ./curve { Curve }
import ./key { Key }
import ./shafts { Shafts }
import ./stepper { Stepper }

import ../cores/core { Core, drill }
import ../cores/wording { details_of, extent, kind_of, name_of, summary, water_at }
import ../cutaway/shading { band_note }
import ../drilling
import ../geology/spot { Spot }
import ../helm
import ../logbook
import ../words { moment }

pub view CoreDialog(spot: Spot) {
  var chosen = 0
  var other_name = ""

  live others = drilling.kept.filter(it => it != spot)
  live spots = [spot] + @others.filter(it => name_of(it) == @other_name)
  live cores = @spots.map(it => drill(helm.islands, it))

  // Both cores are read at this one moment. If it was chosen in an older core that has since been
  // put away, she's left at the oldest moment that's still there.
  live steps_ago = min(@chosen, @cores.map(core => max(0, core.water.size - 1)).max() else 0)

  <dialog.Dialog class="core paper leaf" aria-label="A core" on.close={drilling.close()}>
    <header>
      <h2>
        if @cores.size == 1 { "A core" } else { "Two cores" }
      </h2>
      if not @others.is_empty() {
        <select aria-label="Compare with" value={edit @other_name}>
          <option value="">
            if @cores.size == 1 { "Compare with…" } else { "Stop comparing" }
          </option>
          for other in @others key name_of(other) {
            <option value={name_of(other)}>{name_of(other)}</option>
          }
        </select>
      }
      <button class="icon ghost" aria-label="Close the core" on.click={drilling.close()}>
        <Icon name={icons.x}/>
      </button>
    </header>
    <div class="bench" class.pair={@cores.size == 2}>
      <Shafts cores={@cores} steps_ago={@steps_ago} on.choose={@chosen = value}/>
      for core in @cores key name_of(core.spot) {
        <Reader core={core} steps_ago={@steps_ago} on.choose={@chosen = value}/>
      }
    </div>
    <Key note="{band_note()} The curve stretches the sunlit 50 m."/>
  </dialog.Dialog>
}

view Reader(core: Core, steps_ago: Int, on.choose: Int) {
  <section class="reader" aria-label={name_of(core.spot)}>
    <div>
      <h3>{name_of(core.spot)}</h3>
      <p class="summary">{summary(core)}</p>
      <p class="extent">{extent(core)}</p>
    </div>
    <Moments core={core} steps_ago={steps_ago} on.choose={on.choose(value)}/>
    <Entries core={core} steps_ago={steps_ago} on.choose={on.choose(value)}/>
  </section>
}

view Moments(core: Core, steps_ago: Int, on.choose: Int) {
  <div class="moments">
    if core.water.is_empty() {
      <p class="blank">"It has no entries, since the volcano is still erupting."</p>
    } else {
      <Curve core={core} steps_ago={steps_ago} on.choose={on.choose(value)}/>
      <Stepper
        label="Moment"
        less="Later moment"
        more="Earlier moment"
        chosen={steps_ago}
        last={core.water.size - 1}
        words={moment(steps_ago)}
        on.choose={on.choose(value)}
      />
    }
    <p class="water" role="status">
      <strong>{moment(steps_ago)}</strong>
      if water_at(core, steps_ago) is some(reading) { " " <span>{reading}</span> }
    </p>
    <button
      class="see-then"
      disabled={core.record_at(steps_ago) == :unformed}
      on.click={logbook.see_then(core.spot, steps_ago)}
    >
      <Icon name={icons.history}/> "See it then"
    </button>
  </div>
}

view Entries(core: Core, steps_ago: Int, on.choose: Int) {
  live record = core.record_at(steps_ago)
  live position = if @record is :entry(at) { at } else { core.entries.size }

  <div class="entries">
    if not core.entries.is_empty() {
      <Stepper
        label="Entry"
        less="Younger entry"
        more="Older entry"
        chosen={@position}
        last={core.entries.size - 1}
        words="{min(@position + 1, core.entries.size)} of {core.entries.size}"
        on.choose={on.choose(core.entries[value].youngest)}
      />
    }
    <p class="entry" role="status">
      match @record {
        :entry(at) => {
          <strong>{kind_of(core.entries[at], core)}</strong>" "
          <small>"Entry {at + 1} of {core.entries.size}"</small>" "
          <span>{details_of(core.entries[at])}</span>
        }
        :erupting => <strong>"Still erupting"</strong>
        :unformed => <strong>"Not yet formed"</strong>
      }
    </p>
  </div>
}
