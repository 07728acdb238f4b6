// The fields for the order, and for what the printer and the post office charge. Each figure's type
// says what may be entered, so a handler never hears of anything else.
import ../desk { change_job }
import ../job { Fold, Inks, Trim }

pub view Settings() {
  <p class="hint">
    "These start as made-up figures, so put in your own. The bill follows as you leave each field."
  </p>
  <div class="settings">
    <OrderFields/>
    <section>
      <h3>"Batches that the printer offers"</h3>
      for fold in Fold.all { <OfferFields fold={fold}/> }
    </section>
    <PrinterFields/>
    <PostFields/>
  </div>
}

view OrderFields() {
  live order = desk.job.order

  <section>
    <h3>"Your order"</h3>
    <label>
      "Title"
      <input
        maxlength="40"
        value={desk.title}
        on.change={desk.change(it => it.title = value.trim())}
      />
    </label>
    <Field label="Copies to post">
      <input
        inputmode="numeric"
        value={@order.posted_copies}
        on.change={change_job(it => it.order.posted_copies = value)}
      />
    </Field>
    <Field label="Copies for shops">
      <input
        inputmode="numeric"
        value={@order.shop_copies}
        on.change={change_job(it => it.order.shop_copies = value)}
      />
    </Field>
    <label>
      "Page size"
      <select value={@order.trim} on.change={change_job(it => it.order.trim = value)}>
        for trim in Trim.all {
          <option value={trim.name}>"{trim.label}, {trim.width} × {trim.height} mm"</option>
        }
      </select>
    </label>
    <Field label="Paper weight" unit="g/m²">
      <input
        inputmode="numeric"
        value={@order.grammage}
        on.change={change_job(it => it.order.grammage = value)}
      />
    </Field>
    <label>
      "Inks"
      <select value={@order.inks} on.change={change_job(it => it.order.inks = value)}>
        for inks in Inks.all { <option value={inks.name}>{inks.label}</option> }
      </select>
    </label>
    <Field label="Advertisers pay you" unit="$ a page">
      <input
        inputmode="decimal"
        value={desk.ad_page_price}
        on.change={desk.change(it => it.ad_page_price = value)}
      />
    </Field>
  </section>
}

view OfferFields(fold: Fold) {
  live offer = desk.job.printer.offer(fold)

  <div class="offer" role="group" aria-label="Batch of {fold.pages} pages" data-fold={fold}>
    <label>
      <input
        type="checkbox"
        checked={@offer.is_offered}
        on.change={change_job(it => it.printer.offer(fold).is_offered = checked)}
      />
      "{fold.pages}-page batch"
    </label>
    <Field label="Spoiled in setup" unit="sheets">
      <input
        inputmode="numeric"
        value={@offer.setup_sheets}
        on.change={change_job(it => it.printer.offer(fold).setup_sheets = value)}
      />
    </Field>
    <Field label="Folding" unit="$ per 1,000">
      <input
        inputmode="decimal"
        value={@offer.folding}
        on.change={change_job(it => it.printer.offer(fold).folding = value)}
      />
    </Field>
  </div>
}

view PrinterFields() {
  live printer = desk.job.printer

  <section>
    <h3>"Printing and binding"</h3>
    <Field label="Plates" unit="$ each">
      <input
        inputmode="decimal"
        value={@printer.plate}
        on.change={change_job(it => it.printer.plate = value)}
      />
    </Field>
    <Field label="Paper" unit="$ a kg">
      <input
        inputmode="decimal"
        value={@printer.paper_per_kg}
        on.change={change_job(it => it.printer.paper_per_kg = value)}
      />
    </Field>
    <Field label="Presswork" unit="$ per 1,000">
      <input
        inputmode="decimal"
        value={@printer.press}
        on.change={change_job(it => it.printer.press = value)}
      />
    </Field>
    <Field label="Stapling" unit="$ per 1,000">
      <input
        inputmode="decimal"
        value={@printer.stapling}
        on.change={change_job(it => it.printer.stapling = value)}
      />
    </Field>
    <Field label="Staples hold up to" unit="pages">
      <input
        inputmode="numeric"
        value={@printer.max_stapled_pages}
        on.change={change_job(it => it.printer.max_stapled_pages = value)}
      />
    </Field>
    <Field label="Gluing, if thicker" unit="$ per 1,000">
      <input
        inputmode="decimal"
        value={@printer.gluing}
        on.change={change_job(it => it.printer.gluing = value)}
      />
    </Field>
    <Field label="Spoiled while running" unit="%">
      <input
        inputmode="numeric"
        value={@printer.spoilage}
        on.change={change_job(it => it.printer.spoilage = value)}
      />
    </Field>
  </section>
}

view PostFields() {
  live post = desk.job.post

  <section>
    <h3>"Postage for one copy"</h3>
    <Field label="Basic postage" unit="$">
      <input
        inputmode="decimal"
        value={@post.first_price}
        on.change={change_job(it => it.post.first_price = value)}
      />
    </Field>
    <Field label="That covers up to" unit="g">
      <input
        inputmode="numeric"
        value={@post.first_grams}
        on.change={change_job(it => it.post.first_grams = value)}
      />
    </Field>
    <Field label="The wrapper weighs" unit="g">
      <input
        inputmode="numeric"
        value={@post.wrapper_grams}
        on.change={change_job(it => it.post.wrapper_grams = value)}
      />
    </Field>
    <Field label="Each further step" unit="$">
      <input
        inputmode="decimal"
        value={@post.step_price}
        on.change={change_job(it => it.post.step_price = value)}
      />
    </Field>
    <Field label="A step covers" unit="g">
      <input
        inputmode="numeric"
        value={@post.step_grams}
        on.change={change_job(it => it.post.step_grams = value)}
      />
    </Field>
  </section>
}

view Field(label: Str, unit: Str = "", children: view()) {
  <label>
    "{label} "
    <span class="input">
      children()
      <span class="unit">{unit}</span>
    </span>
  </label>
}
