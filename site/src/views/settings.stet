// The fields for the order, and for what the printer, the post office and the setters charge. Each
// figure's type says what may be entered, so a handler never hears of anything else.
import ../desk { change_job }
import ../figures { FieldId, Figure }
import ../job { Fold, Inks, Trim }
import ../kinds { Kind }
import ./typing { Typing }

pub view Settings() {
  <p class="hint">
    "These start as made-up figures, so put in your own. The bill follows as you leave each field."
  </p>
  <div class="settings">
    <OrderFields/>
    <section>
      <h3>"Batches that the printer offers"</h3>
      for fold in Fold.all { <OfferFields fold={fold}/> }
    </section>
    <PrinterFields/>
    <PostFields/>
    <FeeFields/>
  </div>
}

view OrderFields() {
  live order = desk.job.order

  <section>
    <h3>"Your order"</h3>
    <Typing field={FieldId { figure: :title }}>
      <label>
        "Title"
        <input
          maxlength="40"
          value={desk.title}
          on.change={desk.change(it => it.title = value.trim())}
        />
      </label>
    </Typing>
    <Field figure={:posted_copies}>
      <input
        inputmode="numeric"
        value={@order.posted_copies}
        on.change={change_job(it => it.order.posted_copies = value)}
      />
    </Field>
    <Field figure={:shop_copies}>
      <input
        inputmode="numeric"
        value={@order.shop_copies}
        on.change={change_job(it => it.order.shop_copies = value)}
      />
    </Field>
    <label>
      "Page size"
      <select value={@order.trim} on.change={change_job(it => it.order.trim = value)}>
        for trim in Trim.all {
          <option value={trim.name}>"{trim.label}, {trim.width} × {trim.height} mm"</option>
        }
      </select>
    </label>
    <Field figure={:grammage}>
      <input
        inputmode="numeric"
        value={@order.grammage}
        on.change={change_job(it => it.order.grammage = value)}
      />
    </Field>
    <label>
      "Inks"
      <select value={@order.inks} on.change={change_job(it => it.order.inks = value)}>
        for inks in Inks.all { <option value={inks.name}>{inks.label}</option> }
      </select>
    </label>
    <Field figure={:ad_page_price}>
      <input
        inputmode="decimal"
        value={desk.ad_page_price}
        on.change={desk.change(it => it.ad_page_price = value)}
      />
    </Field>
  </section>
}

view OfferFields(fold: Fold) {
  live offer = desk.job.printer.offer(fold)

  <div class="offer" role="group" aria-label="Batch of {fold.pages} pages" data-fold={fold}>
    <label>
      <input
        type="checkbox"
        checked={@offer.is_offered}
        on.change={change_job(it => it.printer.offer(fold).is_offered = checked)}
      />
      "{fold.pages}-page batch"
    </label>
    <Field figure={:setup_sheets} fold={fold}>
      <input
        inputmode="numeric"
        value={@offer.setup_sheets}
        on.change={change_job(it => it.printer.offer(fold).setup_sheets = value)}
      />
    </Field>
    <Field figure={:folding} fold={fold}>
      <input
        inputmode="decimal"
        value={@offer.folding}
        on.change={change_job(it => it.printer.offer(fold).folding = value)}
      />
    </Field>
  </div>
}

view PrinterFields() {
  live printer = desk.job.printer

  <section>
    <h3>"Printing and binding"</h3>
    <Field figure={:plate}>
      <input
        inputmode="decimal"
        value={@printer.plate}
        on.change={change_job(it => it.printer.plate = value)}
      />
    </Field>
    <Field figure={:paper_per_kg}>
      <input
        inputmode="decimal"
        value={@printer.paper_per_kg}
        on.change={change_job(it => it.printer.paper_per_kg = value)}
      />
    </Field>
    <Field figure={:press}>
      <input
        inputmode="decimal"
        value={@printer.press}
        on.change={change_job(it => it.printer.press = value)}
      />
    </Field>
    <Field figure={:stapling}>
      <input
        inputmode="decimal"
        value={@printer.stapling}
        on.change={change_job(it => it.printer.stapling = value)}
      />
    </Field>
    <Field figure={:max_stapled_pages}>
      <input
        inputmode="numeric"
        value={@printer.max_stapled_pages}
        on.change={change_job(it => it.printer.max_stapled_pages = value)}
      />
    </Field>
    <Field figure={:gluing}>
      <input
        inputmode="decimal"
        value={@printer.gluing}
        on.change={change_job(it => it.printer.gluing = value)}
      />
    </Field>
    <Field figure={:spoilage}>
      <input
        inputmode="decimal"
        value={@printer.spoilage}
        on.change={change_job(it => it.printer.spoilage = value)}
      />
    </Field>
  </section>
}

view PostFields() {
  live post = desk.job.post

  <section>
    <h3>"Postage for one copy"</h3>
    <Field figure={:first_price}>
      <input
        inputmode="decimal"
        value={@post.first_price}
        on.change={change_job(it => it.post.first_price = value)}
      />
    </Field>
    <Field figure={:first_grams}>
      <input
        inputmode="numeric"
        value={@post.first_grams}
        on.change={change_job(it => it.post.first_grams = value)}
      />
    </Field>
    <Field figure={:wrapper_grams}>
      <input
        inputmode="numeric"
        value={@post.wrapper_grams}
        on.change={change_job(it => it.post.wrapper_grams = value)}
      />
    </Field>
    <Field figure={:step_price}>
      <input
        inputmode="decimal"
        value={@post.step_price}
        on.change={change_job(it => it.post.step_price = value)}
      />
    </Field>
    <Field figure={:step_grams}>
      <input
        inputmode="numeric"
        value={@post.step_grams}
        on.change={change_job(it => it.post.step_grams = value)}
      />
    </Field>
  </section>
}

view FeeFields() {
  <section>
    <h3>"Setters' fees"</h3>
    <p class="hint">
      "A puzzle with a fee is never listed as free, or used to fill the spare room."
    </p>
    for kind in desk.kinds.filter(kind => kind.is_puzzle()) key kind.label() {
      <Field figure={:fee} kind={kind}>
        <input
          inputmode="decimal"
          value={desk.lineup.catalog.fee(kind)}
          on.change={desk.set_fee(kind.label(), value)}
        />
      </Field>
    }
  </section>
}

view Field(figure: Figure, fold: Fold? = none, kind: Kind? = none, children: view()) {
  live name = kind.map(it => "{it.label()} ") else ""
  live batch = fold.map(it => " ({it.pages}-page batch)") else ""

  <Typing field={FieldId { figure, fold, name: kind?.label() }}>
    <label>
      "{@name}{figure.label} "
      <span class="input">
        children()
        <span class="unit">{figure.unit}</span>
      </span>
      if fold is not none { <span class="sr-only">{@batch}</span> }
    </label>
  </Typing>
}
