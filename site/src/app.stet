import widgets/toasts
import ./packet_view { PacketView }
import ./queue_view { QueueView }
import ./commands
import ./graphics
import ./tank_view { TankView }
import ./tools_view { ToolsView }

view Page() {
  <main
    class="bathroom light"
    on.keydown={commands.press(event)}
    on.mount={graphics.count_resets()}
  >
    <h1 class="sr-only">"Hardy Household Varieties"</h1>
    <QueueView/>
    <PacketView/>
    <div class="shelf">
      <TankView/>
      <ToolsView/>
    </div>
    <toasts.ToastList/>
  </main>
}
