// A voyage down a chain of volcanic islands, each older than the last.
import icons { Icon }
import site
import widgets/dialog
import widgets/shortcuts { Command }
import widgets/toasts
import widgets/tooltips
import ./views/past { Past }

import ./drilling
import ./helm
import ./logbook
import ./views/chart { Chart }
import ./views/core { CoreDialog }
import ./views/instruments { Heading, Helm }
import ./views/log
import ./views/lookout { Hint, Marker }
import ./views/rig { Rig }
import ./views/sea { Sea }
import ./voyage/passage { Order }

const config = site.Config { wasm: ["site/src/scene/landscape"] }

type Shortcut = order(Order) | look_closer | drill | open_log | help

const commands = Order.all.map(order => Command {
  id: Shortcut.order(order),
  label: order.label,
  keys: order.keys,
})
  + [
    Command { id: Shortcut.look_closer, label: "Look closer at a find", keys: "f" },
    Command { id: Shortcut.drill, label: "Drill a core", keys: "d" },
    Command { id: Shortcut.open_log, label: "Open the log", keys: "l" },
    Command { id: Shortcut.help, label: "Help", keys: "?" },
  ]

var shows_help = false

fn run(shortcut: Shortcut) {
  match shortcut {
    :order(order) => helm.obey(order)
    :look_closer => logbook.look_closer()
    :drill => drilling.begin_aiming()
    :open_log => logbook.open()
    :help => @shows_help = true
  }
}

view Page() {
  var listener = shortcuts.Listener()

  <main
    class="voyage light"
    on.keydown={if @listener.press(event, commands) is some(shortcut) { run(shortcut) }}
  >
    <Sea/>
    <div class="instruments">
      <Heading/>
      <Tools/>
      if logbook.in_sight is some(sighted) { <Marker site={sighted}/> }
      <Hint/>
      <Past/>
      <Chart/>
      <Helm/>
    </div>
    if logbook.is_open { <log.Log/> }
    if drilling.aim is some(aim) { <Rig aim={aim}/> }
    if drilling.opened is some(spot) { <CoreDialog spot={spot}/> }
    if @shows_help { <Help/> }
    <dialog.ConfirmDialog/>
    <toasts.ToastList/>
    <tooltips.Tooltips/>
  </main>
}

view Tools() {
  <div class="tools">
    <button
      class="glass drill"
      aria-label="Drill a core"
      disabled={not drilling.can_aim}
      on.click={drilling.begin_aiming()}
    >
      <Icon name={icons.drill}/> <span>"Drill a core"</span>
    </button>
    <button class="glass open-log" on.click={logbook.open()}>
      <Icon name={icons.book_open}/> "Log {logbook.found.size}/{logbook.sites.size}"
    </button>
    <button class="glass icon" aria-label="Help" on.click={@shows_help = true}>"?"</button>
  </div>
}

view Help() {
  <dialog.Dialog aria-label="How to sail" on.close={@shows_help = false}>
    <h2>"How to sail"</h2>
    <p>
      "Each island is older than the last. Drag sideways to circle one, "
      "and drag up or scroll to dive. Follow the hints to fill your log."
    </p>
    <shortcuts.Sheet commands={commands}/>
    <button class="primary" on.click={@shows_help = false}>"Back to the sea"</button>
  </dialog.Dialog>
}
