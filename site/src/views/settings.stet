// The fields for the order, and for what the printer, the post office and the setters charge.
import ../desk { change_job }
import ../field { Field }
import ../job { Fold, Inks, Trim }
import ../setting { Number, Setting }
import ./typing { Typing }

const printing: List<Setting> = [
  :plate, :paper_per_kg, :press, :stapling, :max_stapled_pages, :gluing, :spoilage,
]

const postage: List<Setting> = [
  :first_price, :first_grams, :wrapper_grams, :step_price, :step_grams,
]

pub view Settings() {
  <p class="hint">
    "These start as made-up figures, so put in your own. The bill follows as you leave each field."
  </p>
  <div class="settings">
    <OrderFields/>
    <section>
      <h3>"Batches that the printer offers"</h3>
      for fold in Fold.all { <OfferFields fold={fold}/> }
    </section>
    <section>
      <h3>"Printing and binding"</h3>
      for setting in printing key setting { <SettingField setting={setting}/> }
    </section>
    <section>
      <h3>"Postage for one copy"</h3>
      for setting in postage key setting { <SettingField setting={setting}/> }
    </section>
    <FeeFields/>
  </div>
}

view OrderFields() {
  live order = desk.job.order

  <section>
    <h3>"Your order"</h3>
    <Typing field={:title}>
      <label>
        {Field.title.label_in(desk.issue).name}
        <input
          maxlength="40"
          value={desk.title}
          on.change={desk.change(it => it.title = value.trim())}
        />
      </label>
    </Typing>
    <SettingField setting={:posted_copies}/>
    <SettingField setting={:shop_copies}/>
    <label>
      "Page size"
      <select value={@order.trim} on.change={change_job(it => it.order.trim = value)}>
        for trim in Trim.all {
          <option value={trim.name}>"{trim.label}, {trim.width} × {trim.height} mm"</option>
        }
      </select>
    </label>
    <SettingField setting={:grammage}/>
    <label>
      "Inks"
      <select value={@order.inks} on.change={change_job(it => it.order.inks = value)}>
        for inks in Inks.all { <option value={inks.name}>{inks.label}</option> }
      </select>
    </label>
    <SettingField setting={:ad_page_price}/>
  </section>
}

view OfferFields(fold: Fold) {
  <div class="offer" role="group" aria-label="Batch of {fold.pages} pages" data-fold={fold}>
    <label>
      <input
        type="checkbox"
        checked={desk.job.printer.offer(fold).is_offered}
        on.change={change_job(it => it.printer.offer(fold).is_offered = checked)}
      />
      "{fold.pages}-page batch"
    </label>
    <SettingField setting={:setup_sheets(fold)}/>
    <SettingField setting={:folding(fold)}/>
  </div>
}

view FeeFields() {
  <section>
    <h3>"Setters' fees"</h3>
    <p class="hint">
      "A puzzle with a fee is never listed as free, or used to fill the spare room."
    </p>
    for kind in desk.kinds.filter(kind => kind.is_puzzle()) key kind.label() {
      <Labeled field={:fee(kind.label())}>
        <input
          inputmode="decimal"
          value={desk.lineup.catalog.fee(kind)}
          on.change={desk.set_fee(kind.label(), value)}
        />
      </Labeled>
    }
  </section>
}

// An input reads its text as the type of its value, so a handler never hears of anything else.
view SettingField(setting: Setting) {
  live number = setting.row_in(desk.issue).number

  fn set(entered: Number) { desk.change(it => setting.set_in(edit it, entered)) }

  <Labeled field={:setting(setting)}>
    match @number {
      :quantity(it) => <input inputmode="numeric" value={it} on.change={set(:quantity(value))}/>
      :grammage(it) => <input inputmode="numeric" value={it} on.change={set(:grammage(value))}/>
      :grams(it) => <input inputmode="numeric" value={it} on.change={set(:grams(value))}/>
      :step_grams(it) => <input inputmode="numeric" value={it} on.change={set(:step_grams(value))}/>
      :price(it) => <input inputmode="decimal" value={it} on.change={set(:price(value))}/>
      :fine_price(it) => <input inputmode="decimal" value={it} on.change={set(:fine_price(value))}/>
      :percent(it) => <input inputmode="decimal" value={it} on.change={set(:percent(value))}/>
    }
  </Labeled>
}

view Labeled(field: Field, children: view()) {
  live label = field.label_in(desk.issue)

  <Typing field={field}>
    <label>
      "{@label.name} "
      <span class="input">
        children()
        <span class="unit">{@label.unit}</span>
      </span>
      if not @label.batch.is_empty() { <span class="sr-only">{@label.batch}</span> }
    </label>
  </Typing>
}
