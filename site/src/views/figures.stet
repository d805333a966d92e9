// Each figure is drawn at the origin, facing right.
import ../rules/cow { CowId }

pub view CowFigure(cow: CowId, is_flagged: Bool) {
  <g class="figure" class.red={cow % 7 == 3}>
    <path class="tail" d="M -19 0 q -4 {cow % 5 - 2} -5 {cow % 3 * 5 - 5}"/>
    <rect class="hide" x="-20" y="-9" width="32" height="18" rx="8.5"/>

    // Her number sets her markings, so she looks the same wherever she's drawn.
    <ellipse class="patch" cx={cow % 4 - 13} cy={cow % 5 - 2} rx={4 + cow % 3} ry="5.5"/>
    <ellipse class="patch" cx={cow % 5 - 1} cy={cow % 2 * 7 - 3} rx={6 - cow % 3} ry="4.5"/>
    <ellipse class="patch" cx="13.5" rx="2" ry="8.5"/>
    <ellipse class="muzzle" cx="21" rx="3" ry="3.6"/>
    <ellipse class="patch" cx="15.5" rx="5.5" ry="4.8"/>
    <path class="blaze" d="M 15 0 H 20"/>
    if is_flagged {
      <rect class="flag" x="-8" y="-10" width="9" height="20" rx="2"/>
    }
  </g>
}

pub view FarmerFigure() {
  <path class="clogs" d="M 2 -5 H 10 M 2 5 H 7"/>
  <ellipse class="overalls" rx="7" ry="14"/>
  <ellipse class="cap" cx="2" rx="8" ry="6.5"/>
}
