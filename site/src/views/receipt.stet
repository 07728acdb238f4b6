// The itemized bill, and what else would fit without changing it.
import ../bill { Bill, lines }
import ../desk
import ../wording { charge_detail, dollars, page_count }

pub view Receipt(bill: Bill) {
  live copies = desk.job.order.copies()
  live total = bill.total()
  live lists_own_kind = desk.spare_room is :free(lots, _) and lots.any(lot => lot.kind is :own(_))

  <section class="receipt" class.crowded={bill.fees > 0 or @lists_own_kind} id="bill">
    <hgroup>
      <h2>"The bill"</h2>
      <p>
        if not desk.title.is_blank() { "{desk.title} · " }
        {page_count(bill.quote.pages())}
      </p>
    </hgroup>
    <dl class="charges">
      for line in lines(bill) {
        <div>
          <dt>
            "{line.charge.label} " <small>{charge_detail(line.charge, bill, desk.job)}</small>
          </dt>
          <dd>{dollars(line.amount)}</dd>
        </div>
      }
    </dl>
    <dl class="totals">
      <div class="total"><dt>"Total"</dt><dd aria-live="polite">{dollars(@total)}</dd></div>
      if @copies > 0 {
        <div><dt>"Average per copy"</dt><dd>{dollars(@total.div(@copies, :half_up))}</dd></div>
      }
    </dl>
    if desk.ad_income > 0 {
      <p class="income">
        "Advertisers pay you {dollars(desk.ad_income)}, "
        if desk.ad_income < @total {
          "which leaves {dollars(@total - desk.ad_income)} for sales to cover."
        } else {
          "which covers the bill with {dollars(desk.ad_income - @total)} left."
        }
      </p>
    }
    <FreeRoom/>
  </section>
}

view FreeRoom() {
  <div class="room" class.full={desk.spare_room is not :free(_, _)} tabindex="-1">
    <h3>"At no extra cost"</h3>
    match desk.spare_room {
      :free(lots, others_fit_at_a_fee) => {
        <p>"There's room for any one of these lots, answers included."</p>
        <ul>
          for lot in lots { <li><b>{lot.count}</b> " × {lot.kind.label()}"</li> }
        </ul>
        if lots.any(lot => desk.lineup.catalog.is_ticked(lot.kind)) {
          <button class="primary" on.click={desk.fill()}>"Fill the spare room"</button>
        } else {
          <p class="unticked">
            "Only unticked puzzles fit"
            if others_fit_at_a_fee { " for free" }
            ". To fill the spare room, tick “Use for filling” on one of these."
          </p>
        }
      }
      :only_at_a_fee => <p>"Only puzzles with a fee fit in these pages with their answers."</p>
      :nothing => <p>"No other puzzle fits in these pages with its answer."</p>
    }
  </div>
}
