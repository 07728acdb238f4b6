// The pieces to pick from, each with how many are in the issue and what the next would cost.
import icons { Icon }
import ../desk
import ../job { Quantity }
import ../kinds { Family, Kind, built_in }
import ../room
import ../wording { dollars, space_taken }
import ./refusals { count_label, refuse }

pub view Catalog() {
  <div class="catalog">
    for family in Family.all.filter(family => family != :own) {
      <section data-family={family}>
        <h2>{family.label}</h2>
        <ul>
          for kind in built_in.filter(kind => kind.family() == family) key kind.label() {
            <Entry kind={kind}/>
          }
        </ul>
      </section>
    }
  </div>
}

view Entry(kind: Kind) {
  live count: Quantity = desk.lineup.count(kind)
  live outlook = desk.outlook(kind)

  fn set_count(entered: Quantity?) {
    if entered is some(wanted) and wanted <= room.largest_count(desk.lineup, kind) {
      desk.change(it => it.lineup.set_count(kind, wanted))
    } else {
      refuse(count_label(kind))
    }
  }

  <li>
    <span class="glyph" data-share={kind.size()}></span>
    <div class="words">
      <strong>{kind.label()}</strong>
      <small>{space_taken(kind)}</small>
      <small class="outlook" class.free={@outlook is :free(_)}>
        match @outlook {
          :free(more) => "{more} more for free"
          :costs(extra) => "Next adds {dollars(extra)}"
          :unprintable => "No more can be printed"
        }
      </small>
    </div>
    <div class="stepper">
      <button
        class="icon small ghost"
        aria-label="Remove {kind.label()}"
        disabled={@count == 0}
        on.click={desk.change(it => it.lineup.remove_last(kind))}
      >
        <Icon name={icons.minus}/>
      </button>
      <input
        class="count"
        inputmode="numeric"
        aria-label={count_label(kind)}
        value={some(@count)}
        on.change={set_count(value)}
      />
      <button
        class="icon small"
        aria-label="Add {kind.label()}"
        disabled={@outlook is :unprintable}
        on.click={desk.add(kind)}
      >
        <Icon name={icons.plus}/>
      </button>
    </div>
  </li>
}
