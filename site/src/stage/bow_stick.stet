// Draws the bow, square to the blade, with its hair on the smooth edge.
import ../rules/blade { Blade, link_at }
import ../rules/bow { Bow }
import ./picture { coordinates }

pub view BowStick(blade: Blade, bow: Bow) {
  live link = link_at(bow.place)
  live step = blade.points[@link + 1] - blade.points[@link]
  live contact = blade.point_at(bow.place)

  <g class="bow" class.drawn={bow.is_drawn}>
    <g transform="translate({coordinates(@contact)}) rotate({@step.angle().to_degrees()})">
      <g class="stroke">
        <path class="hair" d="M 0 -150 V 138"/>
        <path class="stick" d="M 0 -150 Q 10 -148 13 -136 Q 4 -10 15 160"/>
        <rect class="frog" x="-2" y="126" width="16" height="22" rx="3"/>
      </g>
    </g>
    <circle class="contact" cx={@contact.x} cy={@contact.y} r="10"/>
  </g>
}
