// Small pieces that several panels use.
import ../colors { color_of, initial_of }
import ../rules/ledger { Developer }

pub view Badge(developer: Developer) {
  <span class="initial" style.background-color={color_of(developer)} aria-hidden="true">
    {initial_of(developer)}
  </span>
}
