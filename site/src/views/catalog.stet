// The pieces to pick from, each with how many are in the issue and what the next would cost.
import icons { Icon }
import ../desk
import ../job { Quantity }
import ../kinds { Family, Kind }
import ../room
import ../wording { dollars, space_taken }
import ./refusals { count_label, refuse }

pub view Catalog() {
  <div class="catalog">
    for family in Family.all {
      <section data-family={family}>
        <h2>{family.label}</h2>
        <ul>
          for kind in desk.kinds.filter(kind => kind.family() == family) key kind.label() {
            <Entry kind={kind}/>
          }
        </ul>
      </section>
    }
  </div>
}

view Entry(kind: Kind) {
  live count: Quantity = desk.lineup.count(kind)
  live category = if kind is :own(design) { some(design.purpose.category()) } else { none }
  live outlook = desk.outlook(kind)

  fn set_count(entered: Quantity?) {
    if entered is some(wanted) and wanted <= room.largest_count(desk.lineup, kind) {
      desk.with_kind(kind.label(), (lineup, it) => lineup.set_count(it, wanted))
    } else {
      refuse(count_label(kind))
    }
  }

  <li>
    <span class="glyph" data-share={kind.size()} data-type={@category}></span>
    <div class="words">
      <strong>{kind.label()}</strong>
      if @category is some(category) { <small>{category.label}</small> }
      <small>{space_taken(kind)}</small>
      <small class="outlook" class.free={@outlook is :free(_)}>
        match @outlook {
          :free(more) => "{more} more for free"
          :costs(extra) => "Next adds {dollars(extra)}"
          :unprintable => "No more can be printed"
        }
      </small>
      if kind.is_puzzle() {
        <label class="tick">
          <input
            type="checkbox"
            aria-label="Use for filling: {kind.label()}"
            checked={desk.lineup.catalog.is_ticked(kind)}
            on.change={desk.with_kind(kind.label(), (lineup, it) => lineup.set_tick(it, checked))}
          />
          "Use for filling"
        </label>
      }
    </div>
    <div class="stepper">
      <button
        class="icon small ghost"
        aria-label="Remove {kind.label()}"
        disabled={@count == 0}
        on.click={desk.with_kind(kind.label(), (lineup, it) => lineup.remove_last(it))}
      >
        <Icon name={icons.minus}/>
      </button>
      <input
        class="count"
        inputmode="numeric"
        aria-label={count_label(kind)}
        value={some(@count)}
        on.change={set_count(value)}
      />
      <button
        class="icon small"
        aria-label="Add {kind.label()}"
        disabled={@outlook is :unprintable}
        on.click={desk.with_kind(kind.label(), (lineup, it) => lineup.add(it))}
      >
        <Icon name={icons.plus}/>
      </button>
    </div>
  </li>
}
