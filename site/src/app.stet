import ./packet_view { PacketView }

view Page() {
  <main class="bathroom light">
    <h1 class="sr-only">"Hardy Household Varieties"</h1>
    <PacketView/>
  </main>
}
