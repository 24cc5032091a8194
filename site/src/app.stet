// A voyage down a chain of volcanic islands, each older than the last.
import site
import widgets/shortcuts
import widgets/tooltips

import ./helm { Order }
import ./views/chart { Chart }
import ./views/instruments { Heading, Helm }
import ./views/sea { Sea }

const config = site.Config { wasm: ["site/src/scene/landscape"] }

const commands =
  Order.all.map(order => shortcuts.Command { id: order, label: order.label, keys: order.keys })

view Page() {
  var listener = shortcuts.Listener()

  <main
    class="voyage light"
    on.keydown={if @listener.press(event, commands) is some(order) { helm.obey(order) }}
  >
    <Sea/>
    <div class="instruments">
      <Heading/>
      <Chart/>
      <Helm/>
    </div>
    <tooltips.Tooltips/>
  </main>
}
