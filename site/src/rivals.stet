// Who smothers whom, and how much of the pool each one holds.
import math { tau }
import ./art/crust { colors_of }
import ./art/point { Point }
import ./looking_ahead
import ./rules/species { Species }
import ./time_lapse

pub view Rivals() {
  live pool = looking_ahead.glimpse?.pool else time_lapse.shown.pool
  live total = Species.all.sum(species => @pool.cover(species))

  <section class="rivals" aria-label="The three rivals">
    <Circle/>
    <ul>
      for species in Species.all {
        cover = @pool.cover(species)
        <li style.color={colors_of(species).body}>
          <span>
            <b>{species.label}</b><small>" smothers {species.prey().label.lower_ascii()}"</small>
          </span>
          <span class="cover">{cover}<span class="sr-only">" of the patches"</span></span>
          <span class="bar"><span style.width="{100 * cover / max(@total, 1)}%"></span></span>
        </li>
      }
    </ul>
  </section>
}

view Circle() {
  <svg viewBox="-48 -50 96 92" aria-hidden="true">
    for i, species in Species.all key i {
      colors = colors_of(species)
      spot = Point.polar((F64(i) / 3.0 - 0.25) * tau, 33.0)
      <circle cx={spot.x} cy={spot.y} r="13" fill={colors.body} stroke={colors.light}/>
      <path
        d="M 18 -27.7 A 33 33 0 0 1 32.9 -2.5 m -6 -6 l 6 6 l 5 -7"
        transform="rotate({i * 120})"
        fill="none"
        stroke={colors.body}
      />
    }
  </svg>
}
