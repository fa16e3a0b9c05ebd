import ./views/crater_map { CraterMap }

view Page() {
  <main class="flow narrow"><CraterMap/></main>
}
