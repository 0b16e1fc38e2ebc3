import ./packet_view { PacketView }
import ./queue_view { QueueView }
import ./shower

view Page() {
  <main class="bathroom light" on.keydown.escape={shower.abandon()}>
    <h1 class="sr-only">"Hardy Household Varieties"</h1>
    <QueueView/>
    <PacketView/>
  </main>
}
