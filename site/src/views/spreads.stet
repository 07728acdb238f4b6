// The whole magazine, as pairs of facing pages.
import ../flatplan { Flatplan, Role }
import ./miniature { Miniature }

pub view Spreads(plan: Flatplan) {
  <p class="hint">
    "Point at a puzzle to find its answer, or open it for a closer look. Green space is paid for, but empty."
  </p>
  <div class="spreads">
    for left in 0..=plan.roles.size by 2 {
      <div class="spread">
        for number in max(left, 1)..=min(left + 1, plan.roles.size) {
          <figure class.right={number > left} data-page={number} data-role={plan.roles[number - 1]}>
            <Miniature plan={plan} number={number}/>
            <figcaption><b>{number}</b> " {caption(plan.roles[number - 1])}"</figcaption>
          </figure>
        }
      </div>
    }
  </div>
}

table caption(role: Role) -> Str {
  :front_cover => "Cover"
  :contents    => "Contents"
  :body        => ""
  :spare       => "Spare"
  :answers     => "Answers"
  :back_cover  => "Back"
}
