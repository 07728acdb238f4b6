// Tells the publisher what a field allows, when it has refused a number.
import notices { Notices }
import widgets/toasts
import ../desk
import ../figures { Figure }
import ../kinds { Kind }
import ../room
import ../tariff { max_pages }

pub fn count_label(kind: Kind) -> Text { "{kind.label()} count" }

// Finds the field whose label begins the text, since a notice has nothing else to say which it is.
fn allowed_in(text: Str) -> Text? {
  // Fees come first and then the longest count, since a kind can be named "Giant maze count".
  if desk.kinds.any(kind => text.starts_with("{kind.label()} {Figure.fee.caption()}:")) {
    return Figure.fee.allowed
  }

  counted = desk.kinds.filter(kind => text.starts_with(count_label(kind)))
  if counted.max_by(kind => kind.label().size) is some(kind) {
    most = room.largest_count(desk.lineup, kind)
    return "Enter a whole number from 0 to {most}. More won't fit in {max_pages} pages, the most that the printer binds."
  }

  Figure.all.first_where(figure => text.starts_with(figure.caption()))?.allowed
}

// Stet refuses text that doesn't fit a field's type. Its reason is kept if that helps, as when
// 1,385 could be two numbers. Notices about anything else are left for Stet to draw.
pub view Refusals() {
  <Notices class="refusals">
    view show(notice) {
      if notice.kind == :invalid and allowed_in(notice.text) is some(allowed) {
        reason = notice.text.replace(" This isn't valid.", "")
        <div class="alert warning">
          <p>"{reason} {allowed}"</p>
          <notices.Buttons notice={notice}/>
        </div>
      }
    }
  </Notices>
}

// Stet has no notice for a field that's left blank, or for a count that's too large to bind.
pub fn refuse(label: Str) {
  allowed = allowed_in("{label}:") else panic("every number field has limits")
  toasts.show("{label}: {allowed}", kind: :warning)
}
