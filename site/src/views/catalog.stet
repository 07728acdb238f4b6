// The pieces to pick from, each with how many are in the issue and what the next would cost.
import icons { Icon }
import ../catalog { max_designs }
import ../desk
import ../field { Field }
import ../issue { Seen }
import ../job { Quantity }
import ../kinds { Design, Family, Kind }
import ../room
import ../wording { dollars, reason, space_taken }
import ./designer { Designer }
import ./typing { Typing, refuse_and_end_entry }

pub view Catalog() {
  var is_creating = false
  var changing: Seen? = none

  <div class="catalog">
    for family in Family.all {
      <section data-family={family} tabindex="-1">
        <h2>{family.label}</h2>
        <ul>
          // A row is known by its place, so that it keeps the focus when its kind is renamed.
          for at, kind in desk.kinds.filter(kind => kind.family() == family) key at {
            <Entry kind={kind} on.redesign={@changing = desk.seen(value)}/>
          }
          if family == :own { <NewKind on.create={@is_creating = true}/> }
        </ul>
      </section>
    }
  </div>
  if @is_creating {
    <Designer existing={none} on.close={@is_creating = false}/>
  }
  if @changing is some(seen) {
    <Designer existing={seen} on.close={@changing = none}/>
  }
}

view NewKind(on.create) {
  live defined = desk.lineup.catalog.designs.size

  <li>
    <small class="words">
      if @defined == max_designs {
        {reason(:catalog_full)}
      } else {
        "Define a puzzle, an advertisement or an editorial piece of your own."
      }
    </small>
    <button class="small" disabled={@defined == max_designs} on.click={on.create()}>
      <Icon name={icons.plus}/>"New kind"
    </button>
  </li>
}

view Entry(kind: Kind, on.redesign: Design) {
  live count: Quantity = desk.lineup.count(kind)
  live category = if kind is :own(design) { some(design.purpose.category()) } else { none }
  live outlook = desk.outlook(kind)
  live field = Field.count(kind.label())
  live label = @field.label_in(desk.issue).text()

  fn set_count(entered: Quantity?) {
    if entered is some(wanted) and wanted <= room.largest_count(desk.lineup, kind) {
      desk.with_kind(kind.label(), (lineup, it) => lineup.set_count(it, wanted))
    } else {
      refuse_and_end_entry(@field)
    }
  }

  <li>
    <span class="glyph" data-share={kind.size()} data-type={@category}></span>
    <div class="words">
      <strong>{kind.label()}</strong>
      if kind is :own(design) {
        <small>
          "{design.purpose.category().label} · "
          <button class="link" aria-label="Edit {design.name}" on.click={on.redesign(design)}>
            "Edit"
          </button>
        </small>
      }
      <small>{space_taken(kind)}</small>
      <small class="outlook" class.free={@outlook is :free(_)}>
        match @outlook {
          :free(more) => "{more} more for free"
          :costs(extra) => "Next adds {dollars(extra)}"
          :unprintable => "No more can be printed"
        }
      </small>
      if kind.is_puzzle() {
        <label class="tick">
          <input
            type="checkbox"
            aria-label="Use for filling: {kind.label()}"
            checked={desk.lineup.catalog.is_ticked(kind)}
            on.change={desk.with_kind(kind.label(), (lineup, it) => lineup.set_tick(it, checked))}
          />
          "Use for filling"
        </label>
      }
    </div>
    <div class="stepper">
      <button
        class="icon small ghost"
        aria-label="Remove {kind.label()}"
        disabled={@count == 0}
        on.click={desk.with_kind(kind.label(), (lineup, it) => lineup.remove_last(it))}
      >
        <Icon name={icons.minus}/>
      </button>
      <Typing key={kind.label()} field={@field}>
        <input
          class="count"
          inputmode="numeric"
          aria-label={@label}
          value={some(@count)}
          on.change={set_count(value)}
        />
      </Typing>
      <button
        class="icon small"
        aria-label="Add {kind.label()}"
        disabled={@outlook is :unprintable}
        on.click={desk.with_kind(kind.label(), (lineup, it) => lineup.add(it))}
      >
        <Icon name={icons.plus}/>
      </button>
    </div>
  </li>
}
