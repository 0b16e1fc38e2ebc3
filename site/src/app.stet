import ./packet_view { PacketView }
import ./queue_view { QueueView }

view Page() {
  <main class="bathroom light">
    <h1 class="sr-only">"Hardy Household Varieties"</h1>
    <QueueView/>
    <PacketView/>
  </main>
}
