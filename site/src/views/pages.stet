// The whole magazine, as pairs of facing pages.
import ../flatplan { Flatplan, Role }
import ./miniature { Miniature }

pub view Pages(plan: Flatplan) {
  <p class="hint">
    "Point at a puzzle to find its answer, or open it for a closer look. Green space is paid for, but empty."
  </p>
  <div class="pages">
    // A page is known by its place in its section, so the answers move without being drawn again.
    for at, role in plan.roles key (role, plan.roles[..at].count(earlier => earlier == role)) {
      number = at + 1
      <figure class.right={number % 2 == 1} data-page={number} data-role={name(role)}>
        <Miniature plan={plan} number={number}/>
        <figcaption><b>{number}</b> " {caption(role)}"</figcaption>
      </figure>
    }
  </div>
}

table caption(role: Role) -> Str {
  :front_cover => "Cover"
  :contents    => "Contents"
  :body        => ""
  :spare       => "Spare"
  :answers(_)  => "Answers"
  :back_cover  => "Back"
}

table name(role: Role) -> Str {
  :front_cover => "front_cover"
  :contents    => "contents"
  :body        => "body"
  :spare       => "spare"
  :answers(_)  => "answers"
  :back_cover  => "back_cover"
}
